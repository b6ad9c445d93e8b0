// Whole reports from the real command, byte for byte, for warnings that shapes alone don't place.
import server/scenarios { CommandResult, run_command, write_file }
import ./main as program

fn stamp(hour: Int) -> Text { "2027-01-06T{hour.zero_pad(2)}:00:00-08:00" }

fn document(kind: Str, identifier: Str, sender: Str, sent: Int, rest: Str) -> Text {
  """
    <alert xmlns="urn:oasis:names:tc:emergency:cap:1.2">
    <identifier>{identifier}</identifier><sender>{sender}@example.org</sender>
    <sent>{stamp(sent)}</sent><status>Actual</status><msgType>{kind}</msgType><scope>Public</scope>
    {rest}</alert>
    """
}

fn alert(identifier: Str, infos: Str) -> Text { document("Alert", identifier, "county", 7, infos) }

fn cancel(sender: Str, named: Str) -> Text {
  references = "<references>county@example.org,{named},{stamp(7)}</references>"
  document("Cancel", "{sender}-1", sender, 8, references)
}

fn info(event: Str, description: Str, places: Str) -> Text {
  """
    <info><category>Met</category><event>{event}</event><urgency>Immediate</urgency>
    <severity>Severe</severity><certainty>Observed</certainty><expires>{stamp(18)}</expires>
    <area><areaDesc>{description}</areaDesc>{places}</area></info>
    """
}

fn code(scheme: Str, value: Str) -> Text {
  "<geocode><valueName>{scheme}</valueName><value>{value}</value></geocode>"
}

const north_bank = "<polygon>38.5,-121.6 38.7,-121.6 38.7,-121.4 38.5,-121.4 38.5,-121.6</polygon>"
  + code("UGC", "CAC113")
  + code("SAME", "006113")

const flood = alert("flood-1", info("Flash Flood", "The north bank", north_bank))

const header = "name,latitude,longitude,SAME,UGC\n"
const gym = "Riverside Gym,38.6,-121.5,006113,CAC113 CAZ017\n"
const fairground = "Fairground,38.68,-121.77,006113,CAC113 CAZ017\n"
const church = "Hilltop Church,38.9,-121.07,006061,CAC061 CAZ067\n"

// Each message is a file's name and its text. They're given both forward and backward.
fn expect_result(
  shelters: Str,
  messages: [(Text, Text)],
  expected: CommandResult,
  elsewhere: Str? = none,
) {
  scenarios.run(program.main, autostart: false, () => {
    var options = "--at {stamp(10)} --shelters shelters.csv"
    if elsewhere is some(rows) {
      write_file("elsewhere.csv", rows)
      options.add(" --elsewhere elsewhere.csv")
    }

    write_file("shelters.csv", shelters)
    for (file, text) in messages { write_file(file, text) }
    files = messages.map(message => message.0)
    for order in [files, files.reversed()] {
      expect run_command("{options} {order.join(" ")}") == expected
    }
  })
}

fn report(exit_code: u8, stdout: Str) -> CommandResult {
  CommandResult { exit_code, stdout: "{stdout}\n" }
}

fn refusal(message: Str) -> CommandResult {
  CommandResult { exit_code: 2, stderr: "shelter-alerts: {message}\n" }
}

test "a row of the wrong width leaves no report" with scenarios {
  expected = refusal("shelters.csv:3: expected name,latitude,longitude,SAME,UGC")
  expect_result("{header}{gym}Fairground,38.68,-121.77,006113\n", [("flood.xml", flood)], expected)
}

const yolo_wind: List<(Text, Text)> = [
  ("wind.xml", alert("wind", info("Wind", "County", code("SAME", "006113")))),
]

fn expect_refusal(rows: Str, message: Str) {
  expect_result(
    "name,latitude,longitude,SAME\n{rows}",
    yolo_wind,
    refusal("shelters.csv:{message}"),
  )
}

const not_a_code =
  "isn't a code, which has only ASCII letters and digits, or - _ . : after the first"

test "a cell that doesn't hold codes leaves no report" with scenarios {
  (cell, value) = each(
    (`"006113, 006000"`, "006113,"),
    ("006113;006000", "006113;006000"),
    ("006*", "006*"),
    ("N/A", "N/A"),
  )
  expect_refusal(
    "Hall,38.56,-121.50,006113\nGym,38.55,-121.50,{cell}\n",
    "3: \"{value}\" in the column SAME {not_a_code}",
  )
}

test "nor do ditto marks, which pair up as one cell" with scenarios {
  expect_refusal(
    "Gym,38.55,-121.50,006113\nHall,38.56,-121.50,\"\nSchool,38.57,-121.50,\"\n",
    "3: \"School,38.57,-121.50,\" in the column SAME {not_a_code}",
  )
}

test "nor does a code that has lost its leading zeros" with scenarios {
  expect_refusal(
    "Gym,38.55,-121.50,6113\nHall,38.56,-121.50,006000 006113\n",
    `2: "6113" in the column SAME is "006113" with leading zeros dropped`,
  )
}

test "a county-wide warning covers the shelters that it names, and a drill doesn't" with scenarios {
  wind = info("High Wind", "Yolo County", code("same", "006113") + code("UGC", "CAZ017"))
  fire = info("Wildfire", "Placer County", code("SAME", "006061") + code("SAME", "006017"))
  messages: List<(Text, Text)> = [
    ("wind.xml", alert("wind-1", wind)),
    ("drill.xml", alert("drill-1", fire).replace("Actual", "Exercise")),
  ]

  expect_result("{header}{gym}{fairground}{church}", messages, report(0, """
    Shelters at 2027-01-06T10:00:00-08:00: 2 ALERT, 0 REVIEW, 1 CLEAR

    ALERT   Riverside Gym
      [Severe] High Wind, until 2027-01-06T18:00:00-08:00
        Area: Yolo County (by geocode)
        Urgency: Immediate. Certainty: Observed.
        Message: wind-1 from county@example.org, sent 2027-01-06T07:00:00-08:00

    ALERT   Fairground
      [Severe] High Wind, until 2027-01-06T18:00:00-08:00
        Area: Yolo County (by geocode)
        Urgency: Immediate. Certainty: Observed.
        Message: wind-1 from county@example.org, sent 2027-01-06T07:00:00-08:00

    CLEAR   Hilltop Church
      No active alerts.

    Valid messages
      drill.xml: Alert drill-1 from county@example.org, sent 2027-01-06T07:00:00-08:00
        Ignored, as its status is Exercise.
      wind.xml: Alert wind-1 from county@example.org, sent 2027-01-06T07:00:00-08:00
        In force.
    """))
}

test "an area with shapes covers only what they cover, but may apply beyond them" with scenarios {
  list = """
    {header}{gym}{fairground}{church}Library,39.1,-121.6,,
    Depot,39.2,-121.0,006057,
    Boathouse,38.55,-121.55,,
    Grange,38.8,-122.0,,CAC113
    """
  expect_result(list, [("flood.xml", flood)], report(1, """
    Shelters at 2027-01-06T10:00:00-08:00: 2 ALERT, 4 REVIEW, 1 CLEAR

    ALERT   Riverside Gym
      [Severe] Flash Flood, until 2027-01-06T18:00:00-08:00
        Area: The north bank
        Urgency: Immediate. Certainty: Observed.
        Message: flood-1 from county@example.org, sent 2027-01-06T07:00:00-08:00

    REVIEW  Fairground
      May apply: Flash Flood (flood-1 from county@example.org, sent 2027-01-06T07:00:00-08:00), as its geocodes name this shelter, though its shapes don't cover it.

    CLEAR   Hilltop Church
      No active alerts.

    REVIEW  Library
      May apply: Flash Flood (flood-1 from county@example.org, sent 2027-01-06T07:00:00-08:00), as this shelter has no SAME code.

    REVIEW  Depot
      May apply: Flash Flood (flood-1 from county@example.org, sent 2027-01-06T07:00:00-08:00), as this shelter has no UGC code.

    ALERT   Boathouse
      [Severe] Flash Flood, until 2027-01-06T18:00:00-08:00
        Area: The north bank
        Urgency: Immediate. Certainty: Observed.
        Message: flood-1 from county@example.org, sent 2027-01-06T07:00:00-08:00

    REVIEW  Grange
      May apply: Flash Flood (flood-1 from county@example.org, sent 2027-01-06T07:00:00-08:00), as its geocodes name this shelter, though its shapes don't cover it.

    Valid messages
      flood.xml: Alert flood-1 from county@example.org, sent 2027-01-06T07:00:00-08:00
        In force.
    """))
}

test "an ended warning may still apply wherever it would cover or may apply" with scenarios {
  list = "{header}{gym}{fairground}{church}Depot,39.2,-121.0,,CAC057\n"
  messages: List<(Text, Text)> = [
    ("dam.xml", alert("dam-1", info("Dam Failure", "Yolo County", code("SAME", "006113")))),
    ("cancel.xml", cancel("city", "dam-1")),
    ("flood.xml", flood),
  ]

  expect_result(list, messages, report(1, """
    Shelters at 2027-01-06T10:00:00-08:00: 1 ALERT, 2 REVIEW, 1 CLEAR

    ALERT   Riverside Gym
      [Severe] Flash Flood, until 2027-01-06T18:00:00-08:00
        Area: The north bank
        Urgency: Immediate. Certainty: Observed.
        Message: flood-1 from county@example.org, sent 2027-01-06T07:00:00-08:00
      May still apply: Dam Failure (dam-1 from county@example.org, sent 2027-01-06T07:00:00-08:00), as only another sender ended it.

    REVIEW  Fairground
      May apply: Flash Flood (flood-1 from county@example.org, sent 2027-01-06T07:00:00-08:00), as its geocodes name this shelter, though its shapes don't cover it.
      May still apply: Dam Failure (dam-1 from county@example.org, sent 2027-01-06T07:00:00-08:00), as only another sender ended it.

    CLEAR   Hilltop Church
      No active alerts.

    REVIEW  Depot
      May apply: Flash Flood (flood-1 from county@example.org, sent 2027-01-06T07:00:00-08:00), as this shelter has no SAME code.
      May still apply: Dam Failure (dam-1 from county@example.org, sent 2027-01-06T07:00:00-08:00), as only another sender ended it.

    Valid messages
      cancel.xml: Cancel city-1 from city@example.org, sent 2027-01-06T08:00:00-08:00
        Applied.
      dam.xml: Alert dam-1 from county@example.org, sent 2027-01-06T07:00:00-08:00
        Cancelled by city-1 from city@example.org, sent 2027-01-06T08:00:00-08:00.
      flood.xml: Alert flood-1 from county@example.org, sent 2027-01-06T07:00:00-08:00
        In force.
    """))
}

const sierra =
  code("SAME", "032031") + code("SAME", "006061") + code("SAME", "006017") + code("UGC", "NVZ002")

const snow = alert("snow-1", info("Winter Storm", "The Sierra", sierra))

test "an area's unknown geocodes need review, and its others still count" with scenarios {
  expected = report(1, """
    Shelters at 2027-01-06T10:00:00-08:00: 1 ALERT, 1 REVIEW, 0 CLEAR

    REVIEW  Riverside Gym
      No alert is known to cover it, but see "Needs review".

    ALERT   Hilltop Church
      [Severe] Winter Storm, until 2027-01-06T18:00:00-08:00
        Area: The Sierra (by geocode)
        Urgency: Immediate. Certainty: Observed.
        Message: snow-1 from county@example.org, sent 2027-01-06T07:00:00-08:00
      Other alerts may apply: see "Needs review".

    Needs review (each of these may apply to any shelter)
      [Severe] Winter Storm, until 2027-01-06T18:00:00-08:00
        Area "The Sierra" has only geocodes (SAME 032031, SAME 006017).
        Urgency: Immediate. Certainty: Observed.
        Message: snow-1 from county@example.org, sent 2027-01-06T07:00:00-08:00

    Valid messages
      snow.xml: Alert snow-1 from county@example.org, sent 2027-01-06T07:00:00-08:00
        In force.
    """)
  elsewhere = "SAME,6017\nUGC,NVZ002\nUGC,032*\n"
  expect_result("{header}{gym}{church}", [("snow.xml", snow)], expected, elsewhere)
}

test "codes that are given as elsewhere need no review" with scenarios {
  expected = report(0, """
    Shelters at 2027-01-06T10:00:00-08:00: 1 ALERT, 0 REVIEW, 1 CLEAR

    CLEAR   Riverside Gym
      No active alerts.

    ALERT   Hilltop Church
      [Severe] Winter Storm, until 2027-01-06T18:00:00-08:00
        Area: The Sierra (by geocode)
        Urgency: Immediate. Certainty: Observed.
        Message: snow-1 from county@example.org, sent 2027-01-06T07:00:00-08:00

    Valid messages
      snow.xml: Alert snow-1 from county@example.org, sent 2027-01-06T07:00:00-08:00
        In force.
    """)
  elsewhere = "SAME,032*\nsame, 006*\nUGC,NVZ002*\n"
  expect_result("{header}{gym}{church}", [("snow.xml", snow)], expected, elsewhere)
}

test "a * doesn't vouch for a geocode that holds several codes" with scenarios {
  dust = info("Dust", "County", code("SAME", "032001") + code("Zone", "North Lake"))
  wind = info("Wind", "County", code("SAME", "032001 006113"))
  shelters = """
    name,latitude,longitude,SAME,Zone
    Gym,38.55,-121.50,006113,US-CA NSW_FW001 a.b:c 6113
    """
  expected = report(1, """
    Shelters at 2027-01-06T10:00:00-08:00: 0 ALERT, 1 REVIEW, 0 CLEAR

    REVIEW  Gym
      No alert is known to cover it, but see "Needs review".

    Needs review (each of these may apply to any shelter)
      [Severe] Wind, until 2027-01-06T18:00:00-08:00
        Area "County" has only geocodes (SAME 032001 006113).
        Urgency: Immediate. Certainty: Observed.
        Message: wind from county@example.org, sent 2027-01-06T07:00:00-08:00

    Valid messages
      dust.xml: Alert dust from county@example.org, sent 2027-01-06T07:00:00-08:00
        In force.
      wind.xml: Alert wind from county@example.org, sent 2027-01-06T07:00:00-08:00
        In force.
    """)
  messages: List<(Text, Text)> = [
    ("dust.xml", alert("dust", dust)),
    ("wind.xml", alert("wind", wind)),
  ]
  expect_result(shelters, messages, expected, "SAME,032*\nZone,North Lake\n")
}

test "a scheme that the list lacks can't be given as elsewhere" with scenarios {
  expected = refusal(`elsewhere.csv:2: the shelter list has no scheme "FIPS6"`)
  expect_result("{header}{gym}", [("flood.xml", flood)], expected, "SAME,032*\nFIPS6,*\n")
}

test "a geocode whose value is blank needs review, even if every code is elsewhere" with scenarios {
  blank = code("SAME", each("", " ", "\n\u{A0}"))
  messages: List<(Text, Text)> = [
    ("wind.xml", alert("wind-1", info("High Wind", "Yolo County", blank))),
  ]

  expected = report(1, """
    Shelters at 2027-01-06T10:00:00-08:00: 0 ALERT, 2 REVIEW, 0 CLEAR

    REVIEW  Riverside Gym
      No alert is known to cover it, but see "Needs review".

    REVIEW  Hilltop Church
      No alert is known to cover it, but see "Needs review".

    Needs review (each of these may apply to any shelter)
      [Severe] High Wind, until 2027-01-06T18:00:00-08:00
        Area "Yolo County" has only geocodes (SAME ).
        Urgency: Immediate. Certainty: Observed.
        Message: wind-1 from county@example.org, sent 2027-01-06T07:00:00-08:00

    Valid messages
      wind.xml: Alert wind-1 from county@example.org, sent 2027-01-06T07:00:00-08:00
        In force.
    """)
  expect_result("{header}{gym}{church}", messages, expected, elsewhere: each("SAME,*\n", ""))
}
