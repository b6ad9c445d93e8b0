// Whole reports from the real command, byte for byte, for one flood warning and what follows it.
import server/scenarios { CommandResult, run_command, write_file }
import ./main as program

fn stamp(hour: Int) -> Text { "2027-01-06T{hour.zero_pad(2)}:00:00-08:00" }

const north_bank = "<area><areaDesc>The north bank</areaDesc><circle>38.6,-121.5 5</circle></area>"

fn info(
  event: Str,
  severity: Str,
  effective: Int? = none,
  expires: Int = 18,
  areas: Str = north_bank,
) -> Text {
  """
    <info><category>Met</category><event>{event}</event><urgency>Immediate</urgency>
    <severity>{severity}</severity><certainty>Observed</certainty>
    {effective.map(hour => "<effective>{stamp(hour)}</effective>") else ""}
    <expires>{stamp(expires)}</expires>{areas}</info>
    """
}

// Anything but an alert names the county's flood-1.
fn document(kind: Str, identifier: Str, sender: Str, sent: Int, infos: Str = "") -> Text {
  named = "<references>county@example.org,flood-1,{stamp(6)}</references>"
  """
    <alert xmlns="urn:oasis:names:tc:emergency:cap:1.2">
    <identifier>{identifier}</identifier><sender>{sender}@example.org</sender>
    <sent>{stamp(sent)}</sent><status>Actual</status><msgType>{kind}</msgType><scope>Public</scope>
    {if kind == "Alert" { "" } else { named }}{infos}</alert>
    """
}

fn flood_alert(infos: Str) -> Text { document("Alert", "flood-1", "county", 6, infos) }

const warning = flood_alert(info("Flood Warning", "Severe"))

const emergency =
  document("Update", "flood-2", "county", 8, info("Flood Emergency", "Extreme", effective: 12))

const gym_and_church = "Riverside Gym,38.6,-121.5\nHilltop Church,38.9,-121.0\n"

// The documents are saved as a.xml, b.xml and c.xml, and are given both forward and backward.
fn expect_report(
  documents: [Text],
  hour: Int,
  exit_code: u8,
  stdout: Str,
  shelters: Str = gym_and_church,
) {
  scenarios.run(program.main, autostart: false, () => {
    files = ["a.xml", "b.xml", "c.xml"].first_items(documents.size).map(file => "{file}")
    for i, file in files { write_file(file, documents[i]) }
    write_file("shelters.csv", shelters)
    for order in [files, files.reversed()] {
      expect run_command("--at {stamp(hour)} --shelters shelters.csv {order.join(" ")}")
        == CommandResult { exit_code, stdout: "{stdout}\n" }
    }
  })
}

test "a warning may still apply until its update takes effect" with scenarios {
  expect_report([warning, emergency], hour: 10, exit_code: 1, stdout: """
    Shelters at 2027-01-06T10:00:00-08:00: 0 ALERT, 1 REVIEW, 1 CLEAR

    REVIEW  Riverside Gym
      May still apply: Flood Warning (flood-1 from county@example.org, sent 2027-01-06T06:00:00-08:00), as its update hasn't fully taken effect.

    CLEAR   Hilltop Church
      No active alerts.

    Valid messages
      a.xml: Alert flood-1 from county@example.org, sent 2027-01-06T06:00:00-08:00
        Replaced by flood-2 from county@example.org, sent 2027-01-06T08:00:00-08:00.
      b.xml: Update flood-2 from county@example.org, sent 2027-01-06T08:00:00-08:00
        Takes effect at 2027-01-06T12:00:00-08:00.
    """)
}

test "an update settles an ending at the moment that it takes effect" with scenarios {
  expect_report([warning, emergency], hour: 12, exit_code: 0, stdout: """
    Shelters at 2027-01-06T12:00:00-08:00: 1 ALERT, 0 REVIEW, 1 CLEAR

    ALERT   Riverside Gym
      [Extreme] Flood Emergency, until 2027-01-06T18:00:00-08:00
        Area: The north bank
        Urgency: Immediate. Certainty: Observed.
        Message: flood-2 from county@example.org, sent 2027-01-06T08:00:00-08:00

    CLEAR   Hilltop Church
      No active alerts.

    Valid messages
      a.xml: Alert flood-1 from county@example.org, sent 2027-01-06T06:00:00-08:00
        Replaced by flood-2 from county@example.org, sent 2027-01-06T08:00:00-08:00.
      b.xml: Update flood-2 from county@example.org, sent 2027-01-06T08:00:00-08:00
        In force.
    """)
}

const city_cancel = document("Cancel", "stop-1", "city", 8)
const county_cancel = document("Cancel", "flood-3", "county", 9)

test "neither another sender nor an exercise settles an ending" with scenarios {
  drill = county_cancel.replace("Actual", "Exercise")
  expect_report([warning, city_cancel, drill], hour: 10, exit_code: 1, stdout: """
    Shelters at 2027-01-06T10:00:00-08:00: 0 ALERT, 1 REVIEW, 1 CLEAR

    REVIEW  Riverside Gym
      May still apply: Flood Warning (flood-1 from county@example.org, sent 2027-01-06T06:00:00-08:00), as only another sender ended it.

    CLEAR   Hilltop Church
      No active alerts.

    Valid messages
      a.xml: Alert flood-1 from county@example.org, sent 2027-01-06T06:00:00-08:00
        Cancelled by stop-1 from city@example.org, sent 2027-01-06T08:00:00-08:00.
      b.xml: Cancel stop-1 from city@example.org, sent 2027-01-06T08:00:00-08:00
        Applied.
      c.xml: Cancel flood-3 from county@example.org, sent 2027-01-06T09:00:00-08:00
        Ignored, as its status is Exercise.
    """)
}

test "its own sender settles an ending that another began" with scenarios {
  expect_report([warning, city_cancel, county_cancel], hour: 10, exit_code: 0, stdout: """
    Shelters at 2027-01-06T10:00:00-08:00: 0 ALERT, 0 REVIEW, 2 CLEAR

    CLEAR   Riverside Gym
      No active alerts.

    CLEAR   Hilltop Church
      No active alerts.

    Valid messages
      a.xml: Alert flood-1 from county@example.org, sent 2027-01-06T06:00:00-08:00
        Cancelled by stop-1 from city@example.org, sent 2027-01-06T08:00:00-08:00.
      b.xml: Cancel stop-1 from city@example.org, sent 2027-01-06T08:00:00-08:00
        Applied.
      c.xml: Cancel flood-3 from county@example.org, sent 2027-01-06T09:00:00-08:00
        Applied.
    """)
}

test "a warning that another sender updated comes after the alerts" with scenarios {
  advisory = document("Update", "advice-1", "city", 8, info("Flood Advisory", "Minor"))
  expect_report([warning, advisory], hour: 10, exit_code: 1, stdout: """
    Shelters at 2027-01-06T10:00:00-08:00: 1 ALERT, 0 REVIEW, 1 CLEAR

    ALERT   Riverside Gym
      [Minor] Flood Advisory, until 2027-01-06T18:00:00-08:00
        Area: The north bank
        Urgency: Immediate. Certainty: Observed.
        Message: advice-1 from city@example.org, sent 2027-01-06T08:00:00-08:00
      May still apply: Flood Warning (flood-1 from county@example.org, sent 2027-01-06T06:00:00-08:00), as only another sender ended it.

    CLEAR   Hilltop Church
      No active alerts.

    Valid messages
      a.xml: Alert flood-1 from county@example.org, sent 2027-01-06T06:00:00-08:00
        Replaced by advice-1 from city@example.org, sent 2027-01-06T08:00:00-08:00.
      b.xml: Update advice-1 from city@example.org, sent 2027-01-06T08:00:00-08:00
        In force.
    """)
}

test "no shelter is clear if what may still apply can't be placed" with scenarios {
  geocode = "<geocode><valueName>SAME</valueName><value>006113</value></geocode>"
  areas = "{north_bank}<area><areaDesc>Yolo County</areaDesc>{geocode}</area>"
  vague = flood_alert(info("Flood Warning", "Severe", areas: areas))
  expect_report([vague, city_cancel], hour: 10, exit_code: 1, stdout: """
    Shelters at 2027-01-06T10:00:00-08:00: 0 ALERT, 2 REVIEW, 0 CLEAR

    REVIEW  Riverside Gym
      May still apply: Flood Warning (flood-1 from county@example.org, sent 2027-01-06T06:00:00-08:00), as only another sender ended it.
      No alert is known to cover it, but see "Needs review".

    REVIEW  Hilltop Church
      No alert is known to cover it, but see "Needs review".

    Needs review (each of these may apply to any shelter)
      May still apply: Flood Warning (flood-1 from county@example.org, sent 2027-01-06T06:00:00-08:00), as only another sender ended it.

    Valid messages
      a.xml: Alert flood-1 from county@example.org, sent 2027-01-06T06:00:00-08:00
        Cancelled by stop-1 from city@example.org, sent 2027-01-06T08:00:00-08:00.
      b.xml: Cancel stop-1 from city@example.org, sent 2027-01-06T08:00:00-08:00
        Applied.
    """)
}

test "an unsettled info changes nothing if it has expired or covers no shelter" with scenarios {
  coast = "<area><areaDesc>The coast</areaDesc><circle>38.0,-123.0 5</circle></area>"
  expired = info("Flood Warning", "Severe", expires: 10)
  harmless = flood_alert(expired + info("Coastal Flood Warning", "Severe", areas: coast))
  expect_report([harmless, city_cancel], hour: 10, exit_code: 0, stdout: """
    Shelters at 2027-01-06T10:00:00-08:00: 0 ALERT, 0 REVIEW, 2 CLEAR

    CLEAR   Riverside Gym
      No active alerts.

    CLEAR   Hilltop Church
      No active alerts.

    Valid messages
      a.xml: Alert flood-1 from county@example.org, sent 2027-01-06T06:00:00-08:00
        Cancelled by stop-1 from city@example.org, sent 2027-01-06T08:00:00-08:00.
      b.xml: Cancel stop-1 from city@example.org, sent 2027-01-06T08:00:00-08:00
        Applied.
    """)
}

test "shelters with one name are told apart by their coordinates, as written" with scenarios {
  list =
    "name,latitude,longitude\nGym,38.60, -121.5\nHilltop Church,38.9,-121.0\nGym,38.2,-121.90\n"
  expect_report(
    [warning],
    hour: 10,
    exit_code: 0,
    stdout: """
      Shelters at 2027-01-06T10:00:00-08:00: 1 ALERT, 0 REVIEW, 2 CLEAR

      ALERT   Gym (38.60, -121.5)
        [Severe] Flood Warning, until 2027-01-06T18:00:00-08:00
          Area: The north bank
          Urgency: Immediate. Certainty: Observed.
          Message: flood-1 from county@example.org, sent 2027-01-06T06:00:00-08:00

      CLEAR   Hilltop Church
        No active alerts.

      CLEAR   Gym (38.2, -121.90)
        No active alerts.

      Valid messages
        a.xml: Alert flood-1 from county@example.org, sent 2027-01-06T06:00:00-08:00
          In force.
      """,
    shelters: list,
  )
}
