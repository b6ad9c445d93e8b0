// Whole reports from the real command, byte for byte, for warnings that differ in their details.
import server/scenarios { CommandResult, run_command, write_file }
import ./main as program

fn stamp(hour: Int) -> Text { "2027-01-06T{hour.zero_pad(2)}:00:00-08:00" }

fn elements(name: Str, words: Str) -> Text {
  words.words().map(word => "<{name}>{word}</{name}>").join("")
}

const north_bank = "<area><areaDesc>North bank</areaDesc><circle>38.55,-121.50 5</circle></area>"

fn info(
  event: Str,
  language: Str = "",
  categories: Str = "Met",
  responses: Str = "",
  expires: Str = stamp(18),
  instruction: Str = "",
  onset: Str = "",
  description: Str = "",
  areas: Str = north_bank,
) -> Text {
  """
    <info>{elements("language", language)}{elements("category", categories)}<event>{event}</event>
    {elements("responseType", responses)}<urgency>Immediate</urgency><severity>Severe</severity>
    <certainty>Observed</certainty>{elements("onset", onset)}{elements("expires", expires)}
    <description>{description}</description>{elements("instruction", instruction)}{areas}</info>
    """
}

// A file's name and its text.
fn alert(identifier: Str, infos: [Text], scope: Str = "<scope>Public</scope>") -> (Text, Text) {
  text = """
    <alert xmlns="urn:oasis:names:tc:emergency:cap:1.2">
    <identifier>{identifier}</identifier><sender>county@example.org</sender><sent>{stamp(8)}</sent>
    <status>Actual</status><msgType>Alert</msgType>{scope}{infos.join("")}</alert>
    """
  ("{identifier}.xml", text)
}

// The messages are given both forward and backward.
fn expect_report(
  options: Str,
  messages: [(Text, Text)],
  exit_code: u8,
  stdout: Str,
  shelters: Str = "Gym,38.55,-121.50\n",
) {
  scenarios.run(program.main, autostart: false, () => {
    write_file("shelters.csv", shelters)
    for (file, text) in messages { write_file(file, text) }
    files = messages.map(message => message.0)
    for order in [files, files.reversed()] {
      expect run_command("--at {stamp(10)} --shelters shelters.csv {options} {order.join(" ")}")
        == CommandResult { exit_code, stdout: "{stdout}\n" }
    }
  })
}

const hills = "<area><areaDesc>Hills</areaDesc></area>"

test "warnings that differ only in onset or description are all listed" with scenarios {
  messages: List<(Text, Text)> = [
    alert("flood", [
      info("Flood", onset: stamp(15), description: "River B"),
      info("Flood", onset: stamp(11), description: "River A"),
    ]),
    ("smoke-1.xml", alert("smoke", [info("Smoke", responses: "Monitor", description: "Stay")]).1),
    ("smoke-2.xml", alert("smoke", [info("Smoke", responses: "Monitor", description: "Leave")]).1),
    alert("wind", [
      info(
        "Wind",
        onset: "2027-01-06T20:00:00-00:00",
        description: "Gusts of\n  90 km/h",
        areas: hills,
      ),
    ]),
  ]

  expect_report("", messages, 1, """
    Shelters at 2027-01-06T10:00:00-08:00: 1 ALERT, 0 REVIEW, 0 CLEAR

    ALERT   Gym
      [Severe] Flood, until 2027-01-06T18:00:00-08:00
        Area: North bank
        Urgency: Immediate. Certainty: Observed.
        Onset: 2027-01-06T11:00:00-08:00
        Description: River A
        Message: flood from county@example.org, sent 2027-01-06T08:00:00-08:00
      [Severe] Flood, until 2027-01-06T18:00:00-08:00
        Area: North bank
        Urgency: Immediate. Certainty: Observed.
        Onset: 2027-01-06T15:00:00-08:00
        Description: River B
        Message: flood from county@example.org, sent 2027-01-06T08:00:00-08:00
      [Severe] Smoke, until 2027-01-06T18:00:00-08:00
        Area: North bank
        Urgency: Immediate. Certainty: Observed.
        Description: Leave
        Response: Monitor
        Message: smoke from county@example.org, sent 2027-01-06T08:00:00-08:00
      [Severe] Smoke, until 2027-01-06T18:00:00-08:00
        Area: North bank
        Urgency: Immediate. Certainty: Observed.
        Description: Stay
        Response: Monitor
        Message: smoke from county@example.org, sent 2027-01-06T08:00:00-08:00
      Other alerts may apply: see "Needs review".

    Needs review (each of these may apply to any shelter)
      [Severe] Wind, until 2027-01-06T18:00:00-08:00
        Area "Hills" has no polygon or circle.
        Urgency: Immediate. Certainty: Observed.
        Onset: 2027-01-06T12:00:00-08:00
        Description: Gusts of 90 km/h
        Message: wind from county@example.org, sent 2027-01-06T08:00:00-08:00

    Valid messages
      flood.xml: Alert flood from county@example.org, sent 2027-01-06T08:00:00-08:00
        In force.
      smoke-1.xml: Alert smoke from county@example.org, sent 2027-01-06T08:00:00-08:00
        In force.
        A different message has the same sender, identifier and time. Both count.
      smoke-2.xml: Alert smoke from county@example.org, sent 2027-01-06T08:00:00-08:00
        In force.
        A different message has the same sender, identifier and time. Both count.
      wind.xml: Alert wind from county@example.org, sent 2027-01-06T08:00:00-08:00
        In force.
    """)
}

test "what may apply, or may still apply, is marked if it isn't public" with scenarios {
  county = """
    <area><areaDesc>County</areaDesc>
    <geocode><valueName>SAME</valueName><value>006113</value></geocode></area>
    """
  stop = """
    <alert xmlns="urn:oasis:names:tc:emergency:cap:1.2">
    <identifier>stop</identifier><sender>state@example.org</sender><sent>{stamp(9)}</sent>
    <status>Actual</status><msgType>Cancel</msgType><scope>Public</scope>
    <references>county@example.org,threat,{stamp(8)}</references></alert>
    """
  restricted = "<scope>Restricted</scope><restriction>Police only</restriction>"
  private = "<scope>Private</scope><addresses>wardens</addresses>"
  messages: List<(Text, Text)> = [
    ("stop.xml", stop),
    alert("threat", [info("Threat", areas: north_bank + hills)], restricted),
    alert("wind", [info("Wind", areas: county)], private),
  ]

  shelters = "name,latitude,longitude,SAME\nGym,38.55,-121.50,\nHall,38.75,-121.10,006113\n"
  expected = """
    Shelters at 2027-01-06T10:00:00-08:00: 1 ALERT, 1 REVIEW, 0 CLEAR

    REVIEW  Gym
      May apply: Wind (wind from county@example.org, sent 2027-01-06T08:00:00-08:00), as this shelter has no SAME code. Not for the public: Private.
      May still apply: Threat (threat from county@example.org, sent 2027-01-06T08:00:00-08:00), as only another sender ended it. Not for the public: Restricted.
      No alert is known to cover it, but see "Needs review".

    ALERT   Hall
      [Severe] Wind, until 2027-01-06T18:00:00-08:00
        Area: County (by geocode)
        Urgency: Immediate. Certainty: Observed.
        Not for the public: Private
        Message: wind from county@example.org, sent 2027-01-06T08:00:00-08:00
      Other alerts may apply: see "Needs review".

    Needs review (each of these may apply to any shelter)
      May still apply: Threat (threat from county@example.org, sent 2027-01-06T08:00:00-08:00), as only another sender ended it. Not for the public: Restricted.

    Valid messages
      stop.xml: Cancel stop from state@example.org, sent 2027-01-06T09:00:00-08:00
        Applied.
      threat.xml: Alert threat from county@example.org, sent 2027-01-06T08:00:00-08:00
        Cancelled by stop from state@example.org, sent 2027-01-06T09:00:00-08:00.
      wind.xml: Alert wind from county@example.org, sent 2027-01-06T08:00:00-08:00
        In force.
    """
  expect_report("", messages, 1, expected, shelters)
}
