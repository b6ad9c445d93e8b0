// Whole reports from the real command, byte for byte, for one flood warning and what follows it.
import server/scenarios { CommandResult, run_command, write_file }
import ./main as program

fn stamp(hour: Int) -> Text { "2027-01-06T{hour.zero_pad(2)}:00:00-08:00" }

const north_bank = "<area><areaDesc>The north bank</areaDesc><circle>38.6,-121.5 5</circle></area>"

fn info(
  event: Str,
  severity: Str,
  effective: Int? = none,
  expires: Int = 18,
  areas: Str = north_bank,
) -> Text {
  """
    <info><category>Met</category><event>{event}</event><urgency>Immediate</urgency>
    <severity>{severity}</severity><certainty>Observed</certainty>
    {effective.map(hour => "<effective>{stamp(hour)}</effective>") else ""}
    <expires>{stamp(expires)}</expires>{areas}</info>
    """
}

// Anything but an alert names the county's flood-1.
fn document(kind: Str, identifier: Str, sender: Str, sent: Int, infos: Str = "") -> Text {
  named = "<references>county@example.org,flood-1,{stamp(6)}</references>"
  """
    <alert xmlns="urn:oasis:names:tc:emergency:cap:1.2">
    <identifier>{identifier}</identifier><sender>{sender}@example.org</sender>
    <sent>{stamp(sent)}</sent><status>Actual</status><msgType>{kind}</msgType><scope>Public</scope>
    {if kind == "Alert" { "" } else { named }}{infos}</alert>
    """
}

fn flood_alert(infos: Str) -> Text { document("Alert", "flood-1", "county", 6, infos) }

const warning = flood_alert(info("Flood Warning", "Severe"))

const emergency =
  document("Update", "flood-2", "county", 8, info("Flood Emergency", "Extreme", effective: 12))

const gym_and_church = "Riverside Gym,38.6,-121.5\nHilltop Church,38.9,-121.0\n"

// The documents are saved as a.xml, b.xml and c.xml, and are given both forward and backward.
fn expect_report(
  documents: [Text],
  hour: Int,
  exit_code: u8,
  stdout: Str,
  shelters: Str = gym_and_church,
) {
  scenarios.run(program.main, autostart: false, () => {
    files = ["a.xml", "b.xml", "c.xml"].first_items(documents.size).map(file => "{file}")
    for i, file in files { write_file(file, documents[i]) }
    write_file("shelters.csv", shelters)
    for order in [files, files.reversed()] {
      expect run_command("--at {stamp(hour)} --shelters shelters.csv {order.join(" ")}")
        == CommandResult { exit_code, stdout: "{stdout}\n" }
    }
  })
}

test "a warning may still apply until its update takes effect" with scenarios {
  expect_report([warning, emergency], hour: 10, exit_code: 1, stdout: """
    Shelters at 2027-01-06T10:00:00-08:00: 0 ALERT, 1 REVIEW, 1 CLEAR

    REVIEW  Riverside Gym
      May still apply: Flood Warning (flood-1 from county@example.org, sent 2027-01-06T06:00:00-08:00), as its update hasn't fully taken effect.

    CLEAR   Hilltop Church
      No active alerts.

    Valid messages
      a.xml: Alert flood-1 from county@example.org, sent 2027-01-06T06:00:00-08:00
        Replaced by flood-2 from county@example.org, sent 2027-01-06T08:00:00-08:00.
      b.xml: Update flood-2 from county@example.org, sent 2027-01-06T08:00:00-08:00
        Takes effect at 2027-01-06T12:00:00-08:00.
    """)
}

test "an update settles an ending at the moment that it takes effect" with scenarios {
  expect_report([warning, emergency], hour: 12, exit_code: 0, stdout: """
    Shelters at 2027-01-06T12:00:00-08:00: 1 ALERT, 0 REVIEW, 1 CLEAR

    ALERT   Riverside Gym
      [Extreme] Flood Emergency, until 2027-01-06T18:00:00-08:00
        Area: The north bank
        Urgency: Immediate. Certainty: Observed.
        Message: flood-2 from county@example.org, sent 2027-01-06T08:00:00-08:00

    CLEAR   Hilltop Church
      No active alerts.

    Valid messages
      a.xml: Alert flood-1 from county@example.org, sent 2027-01-06T06:00:00-08:00
        Replaced by flood-2 from county@example.org, sent 2027-01-06T08:00:00-08:00.
      b.xml: Update flood-2 from county@example.org, sent 2027-01-06T08:00:00-08:00
        In force.
    """)
}
