// Warnings that shapes alone don't place, and the shelters that their geocodes reach.
import server/scenarios
import ./helpers { File, area, geocode, info, message, polygon, reference, report, run, yolo_code }

// An alert for one area.
fn alert(identifier: Str, event: Str, description: Str, places: Str) -> Text {
  message("Alert", identifier, "07:00", [info(event, area(description, places))])
}

const box = polygon("38.5,-121.6 38.7,-121.6 38.7,-121.4 38.5,-121.4 38.5,-121.6")

const flood =
  alert("flood-1", "Flash Flood", "The north bank", box + geocode("UGC", "CAC113") + yolo_code)

const header = "name,latitude,longitude,SAME,UGC\n"
const gym = "Riverside Gym,38.6,-121.5,006113,CAC113 CAZ017\n"
const fairground = "Fairground,38.68,-121.77,006113,CAC113 CAZ017\n"
const church = "Hilltop Church,38.9,-121.07,006061,CAC061 CAZ067\n"

test "a county-wide warning covers the shelters that it names, and a drill doesn't" with scenarios {
  yolo = geocode("same", "006113") + geocode("UGC", "CAZ017")
  placer = geocode("SAME", "006061") + geocode("SAME", "006017")
  files: List<File> = [
    ("wind.xml", alert("wind-1", "High Wind", "Yolo County", yolo)),
    (
      "drill.xml",
      alert("drill-1", "Wildfire", "Placer County", placer).replace("Actual", "Exercise"),
    ),
  ]

  expect run(files, "{header}{gym}{fairground}{church}") == report(0, """
    Shelters at 2027-01-06T10:00:00-08:00: 2 ALERT, 0 REVIEW, 1 CLEAR

    ALERT   Riverside Gym
      [Severe] High Wind, until 2027-01-06T18:00:00-08:00
        Area: Yolo County (by geocode)
        Urgency: Immediate. Certainty: Observed.
        Message: wind-1 from county@example.org, sent 2027-01-06T07:00:00-08:00

    ALERT   Fairground
      [Severe] High Wind, until 2027-01-06T18:00:00-08:00
        Area: Yolo County (by geocode)
        Urgency: Immediate. Certainty: Observed.
        Message: wind-1 from county@example.org, sent 2027-01-06T07:00:00-08:00

    CLEAR   Hilltop Church
      No active alerts.

    Valid messages
      drill.xml: Alert drill-1 from county@example.org, sent 2027-01-06T07:00:00-08:00
        Ignored, as its status is Exercise.
      wind.xml: Alert wind-1 from county@example.org, sent 2027-01-06T07:00:00-08:00
        In force.
    """)
}

test "an area with shapes covers only what they cover, but may apply beyond them" with scenarios {
  shelters = """
    {header}{gym}{fairground}{church}Library,39.1,-121.6,,
    Depot,39.2,-121.0,006057,
    Boathouse,38.55,-121.55,,
    Grange,38.8,-122.0,,CAC113
    """
  expect run([("flood.xml", flood)], shelters) == report(1, """
    Shelters at 2027-01-06T10:00:00-08:00: 2 ALERT, 4 REVIEW, 1 CLEAR

    ALERT   Riverside Gym
      [Severe] Flash Flood, until 2027-01-06T18:00:00-08:00
        Area: The north bank
        Urgency: Immediate. Certainty: Observed.
        Message: flood-1 from county@example.org, sent 2027-01-06T07:00:00-08:00

    REVIEW  Fairground
      May apply: Flash Flood (flood-1 from county@example.org, sent 2027-01-06T07:00:00-08:00), as its geocodes name this shelter, though its shapes don't cover it.

    CLEAR   Hilltop Church
      No active alerts.

    REVIEW  Library
      May apply: Flash Flood (flood-1 from county@example.org, sent 2027-01-06T07:00:00-08:00), as this shelter has no SAME code.

    REVIEW  Depot
      May apply: Flash Flood (flood-1 from county@example.org, sent 2027-01-06T07:00:00-08:00), as this shelter has no UGC code.

    ALERT   Boathouse
      [Severe] Flash Flood, until 2027-01-06T18:00:00-08:00
        Area: The north bank
        Urgency: Immediate. Certainty: Observed.
        Message: flood-1 from county@example.org, sent 2027-01-06T07:00:00-08:00

    REVIEW  Grange
      May apply: Flash Flood (flood-1 from county@example.org, sent 2027-01-06T07:00:00-08:00), as its geocodes name this shelter, though its shapes don't cover it.

    Valid messages
      flood.xml: Alert flood-1 from county@example.org, sent 2027-01-06T07:00:00-08:00
        In force.
    """)
}

test "an ended warning may still apply wherever it would cover or may apply" with scenarios {
  shelters = "{header}{gym}{fairground}{church}Depot,39.2,-121.0,,CAC057\n"
  cancel =
    message("Cancel", "city-1", "08:00", references: reference("dam-1", "07:00"), sender: "city")
  files: List<File> = [
    ("dam.xml", alert("dam-1", "Dam Failure", "Yolo County", yolo_code)),
    ("cancel.xml", cancel),
    ("flood.xml", flood),
  ]

  expect run(files, shelters) == report(1, """
    Shelters at 2027-01-06T10:00:00-08:00: 1 ALERT, 2 REVIEW, 1 CLEAR

    ALERT   Riverside Gym
      [Severe] Flash Flood, until 2027-01-06T18:00:00-08:00
        Area: The north bank
        Urgency: Immediate. Certainty: Observed.
        Message: flood-1 from county@example.org, sent 2027-01-06T07:00:00-08:00
      May still apply: Dam Failure (dam-1 from county@example.org, sent 2027-01-06T07:00:00-08:00), as only another sender ended it.

    REVIEW  Fairground
      May apply: Flash Flood (flood-1 from county@example.org, sent 2027-01-06T07:00:00-08:00), as its geocodes name this shelter, though its shapes don't cover it.
      May still apply: Dam Failure (dam-1 from county@example.org, sent 2027-01-06T07:00:00-08:00), as only another sender ended it.

    CLEAR   Hilltop Church
      No active alerts.

    REVIEW  Depot
      May apply: Flash Flood (flood-1 from county@example.org, sent 2027-01-06T07:00:00-08:00), as this shelter has no SAME code.
      May still apply: Dam Failure (dam-1 from county@example.org, sent 2027-01-06T07:00:00-08:00), as only another sender ended it.

    Valid messages
      cancel.xml: Cancel city-1 from city@example.org, sent 2027-01-06T08:00:00-08:00
        Applied.
      dam.xml: Alert dam-1 from county@example.org, sent 2027-01-06T07:00:00-08:00
        Cancelled by city-1 from city@example.org, sent 2027-01-06T08:00:00-08:00.
      flood.xml: Alert flood-1 from county@example.org, sent 2027-01-06T07:00:00-08:00
        In force.
    """)
}

const sierra = geocode("SAME", "032031")
  + geocode("SAME", "006061")
  + geocode("SAME", "006017")
  + geocode("UGC", "NVZ002")

const snow = alert("snow-1", "Winter Storm", "The Sierra", sierra)

test "an area's unknown geocodes need review, and its others still count" with scenarios {
  elsewhere = "SAME,6017\nUGC,NVZ002\nUGC,032*\n"
  expect run([("snow.xml", snow)], "{header}{gym}{church}", elsewhere: elsewhere) == report(1, """
    Shelters at 2027-01-06T10:00:00-08:00: 1 ALERT, 1 REVIEW, 0 CLEAR

    REVIEW  Riverside Gym
      No alert is known to cover it, but see "Needs review".

    ALERT   Hilltop Church
      [Severe] Winter Storm, until 2027-01-06T18:00:00-08:00
        Area: The Sierra (by geocode)
        Urgency: Immediate. Certainty: Observed.
        Message: snow-1 from county@example.org, sent 2027-01-06T07:00:00-08:00
      Other alerts may apply: see "Needs review".

    Needs review (each of these may apply to any shelter)
      [Severe] Winter Storm, until 2027-01-06T18:00:00-08:00
        Area "The Sierra" has only geocodes (SAME 032031, SAME 006017).
        Urgency: Immediate. Certainty: Observed.
        Message: snow-1 from county@example.org, sent 2027-01-06T07:00:00-08:00

    Valid messages
      snow.xml: Alert snow-1 from county@example.org, sent 2027-01-06T07:00:00-08:00
        In force.
    """)
}

test "codes that are given as elsewhere need no review" with scenarios {
  elsewhere = "SAME,032*\nsame, 006*\nUGC,NVZ002*\n"
  expect run([("snow.xml", snow)], "{header}{gym}{church}", elsewhere: elsewhere) == report(0, """
    Shelters at 2027-01-06T10:00:00-08:00: 1 ALERT, 0 REVIEW, 1 CLEAR

    CLEAR   Riverside Gym
      No active alerts.

    ALERT   Hilltop Church
      [Severe] Winter Storm, until 2027-01-06T18:00:00-08:00
        Area: The Sierra (by geocode)
        Urgency: Immediate. Certainty: Observed.
        Message: snow-1 from county@example.org, sent 2027-01-06T07:00:00-08:00

    Valid messages
      snow.xml: Alert snow-1 from county@example.org, sent 2027-01-06T07:00:00-08:00
        In force.
    """)
}

test "a * doesn't vouch for a geocode that holds several codes" with scenarios {
  lake = geocode("SAME", "032001") + geocode("Zone", "North Lake")
  files: List<File> = [
    ("dust.xml", alert("dust", "Dust", "County", lake)),
    ("wind.xml", alert("wind", "Wind", "County", geocode("SAME", "032001 006113"))),
  ]

  shelters = """
    name,latitude,longitude,SAME,Zone
    Gym,38.55,-121.50,006113,US-CA NSW_FW001 a.b:c 6113
    """
  expect run(files, shelters, elsewhere: "SAME,032*\nZone,North Lake\n") == report(1, """
    Shelters at 2027-01-06T10:00:00-08:00: 0 ALERT, 1 REVIEW, 0 CLEAR

    REVIEW  Gym
      No alert is known to cover it, but see "Needs review".

    Needs review (each of these may apply to any shelter)
      [Severe] Wind, until 2027-01-06T18:00:00-08:00
        Area "County" has only geocodes (SAME 032001 006113).
        Urgency: Immediate. Certainty: Observed.
        Message: wind from county@example.org, sent 2027-01-06T07:00:00-08:00

    Valid messages
      dust.xml: Alert dust from county@example.org, sent 2027-01-06T07:00:00-08:00
        In force.
      wind.xml: Alert wind from county@example.org, sent 2027-01-06T07:00:00-08:00
        In force.
    """)
}

test "a geocode whose value is blank needs review, even if every code is elsewhere" with scenarios {
  wind = alert("wind-1", "High Wind", "Yolo County", geocode("SAME", each("", " ", "\n\u{A0}")))
  elsewhere = each("SAME,*\n", "")
  expect run([("wind.xml", wind)], "{header}{gym}{church}", elsewhere: elsewhere) == report(1, """
    Shelters at 2027-01-06T10:00:00-08:00: 0 ALERT, 2 REVIEW, 0 CLEAR

    REVIEW  Riverside Gym
      No alert is known to cover it, but see "Needs review".

    REVIEW  Hilltop Church
      No alert is known to cover it, but see "Needs review".

    Needs review (each of these may apply to any shelter)
      [Severe] High Wind, until 2027-01-06T18:00:00-08:00
        Area "Yolo County" has only geocodes (SAME ).
        Urgency: Immediate. Certainty: Observed.
        Message: wind-1 from county@example.org, sent 2027-01-06T07:00:00-08:00

    Valid messages
      wind.xml: Alert wind-1 from county@example.org, sent 2027-01-06T07:00:00-08:00
        In force.
    """)
}
