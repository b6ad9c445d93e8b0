// What the report says about each warning and each message.
import server/scenarios
import ./helpers {
  File, area, info, lettered, message, north_bank, polygon, reference, report, run, stamp,
  yolo_code,
}

const hills = area("Hills")

fn smoke(description: Str) -> Text {
  message("Alert", "smoke", "08:00", [
    info("Smoke", responses: "Monitor", description: description),
  ])
}

test "warnings that differ only in onset or description are all listed" with scenarios {
  flood = message("Alert", "flood", "08:00", [
    info("Flood", onset: stamp("15:00"), description: "River B"),
    info("Flood", onset: stamp("11:00"), description: "River A"),
  ])

  wind = message("Alert", "wind", "08:00", [
    info("Wind", hills, onset: "2027-01-06T20:00:00-00:00", description: "Gusts of\n  90 km/h"),
  ])

  files: List<File> = [
    ("flood.xml", flood),
    ("smoke-1.xml", smoke("Stay")),
    ("smoke-2.xml", smoke("Leave")),
    ("wind.xml", wind),
  ]

  expect run(files) == report(1, """
    Shelters at 2027-01-06T10:00:00-08:00: 1 ALERT, 0 REVIEW, 0 CLEAR

    ALERT   Gym
      [Severe] Flood, until 2027-01-06T18:00:00-08:00
        Area: North bank
        Urgency: Immediate. Certainty: Observed.
        Onset: 2027-01-06T11:00:00-08:00
        Description: River A
        Message: flood from county@example.org, sent 2027-01-06T08:00:00-08:00
      [Severe] Flood, until 2027-01-06T18:00:00-08:00
        Area: North bank
        Urgency: Immediate. Certainty: Observed.
        Onset: 2027-01-06T15:00:00-08:00
        Description: River B
        Message: flood from county@example.org, sent 2027-01-06T08:00:00-08:00
      [Severe] Smoke, until 2027-01-06T18:00:00-08:00
        Area: North bank
        Urgency: Immediate. Certainty: Observed.
        Description: Leave
        Response: Monitor
        Message: smoke from county@example.org, sent 2027-01-06T08:00:00-08:00
      [Severe] Smoke, until 2027-01-06T18:00:00-08:00
        Area: North bank
        Urgency: Immediate. Certainty: Observed.
        Description: Stay
        Response: Monitor
        Message: smoke from county@example.org, sent 2027-01-06T08:00:00-08:00
      Other alerts may apply: see "Needs review".

    Needs review (each of these may apply to any shelter)
      [Severe] Wind, until 2027-01-06T18:00:00-08:00
        Area "Hills" has no polygon or circle.
        Urgency: Immediate. Certainty: Observed.
        Onset: 2027-01-06T12:00:00-08:00
        Description: Gusts of 90 km/h
        Message: wind from county@example.org, sent 2027-01-06T08:00:00-08:00

    Valid messages
      flood.xml: Alert flood from county@example.org, sent 2027-01-06T08:00:00-08:00
        In force.
      smoke-1.xml: Alert smoke from county@example.org, sent 2027-01-06T08:00:00-08:00
        In force.
        A different message has the same sender, identifier and time. Both count.
      smoke-2.xml: Alert smoke from county@example.org, sent 2027-01-06T08:00:00-08:00
        In force.
        A different message has the same sender, identifier and time. Both count.
      wind.xml: Alert wind from county@example.org, sent 2027-01-06T08:00:00-08:00
        In force.
    """)
}

test "what may apply, or may still apply, is marked if it isn't public" with scenarios {
  restricted = "<scope>Restricted</scope><restriction>Police only</restriction>"
  private = "<scope>Private</scope><addresses>wardens</addresses>"
  threat = info("Threat", north_bank + hills)
  wind = info("Wind", area("County", yolo_code), description: "")
  files: List<File> = [
    ("stop.xml", message("Cancel", "stop", "09:00", [], reference("threat", "08:00"), "state")),
    ("threat.xml", message("Alert", "threat", "08:00", [threat], scope: restricted)),
    ("wind.xml", message("Alert", "wind", "08:00", [wind], scope: private)),
  ]

  shelters = "name,latitude,longitude,SAME\nGym,38.55,-121.50,\nHall,38.75,-121.10,006113\n"
  expect run(files, shelters) == report(1, """
    Shelters at 2027-01-06T10:00:00-08:00: 1 ALERT, 1 REVIEW, 0 CLEAR

    REVIEW  Gym
      May apply: Wind (wind from county@example.org, sent 2027-01-06T08:00:00-08:00), as this shelter has no SAME code. Not for the public: Private.
      May still apply: Threat (threat from county@example.org, sent 2027-01-06T08:00:00-08:00), as only another sender ended it. Not for the public: Restricted.
      No alert is known to cover it, but see "Needs review".

    ALERT   Hall
      [Severe] Wind, until 2027-01-06T18:00:00-08:00
        Area: County (by geocode)
        Urgency: Immediate. Certainty: Observed.
        Not for the public: Private
        Message: wind from county@example.org, sent 2027-01-06T08:00:00-08:00
      Other alerts may apply: see "Needs review".

    Needs review (each of these may apply to any shelter)
      May still apply: Threat (threat from county@example.org, sent 2027-01-06T08:00:00-08:00), as only another sender ended it. Not for the public: Restricted.

    Valid messages
      stop.xml: Cancel stop from state@example.org, sent 2027-01-06T09:00:00-08:00
        Applied.
      threat.xml: Alert threat from county@example.org, sent 2027-01-06T08:00:00-08:00
        Cancelled by stop from state@example.org, sent 2027-01-06T09:00:00-08:00.
      wind.xml: Alert wind from county@example.org, sent 2027-01-06T08:00:00-08:00
        In force.
    """)
}

test "the report says why each valid message gives no alert" with scenarios {
  early = info("Flood", effective: stamp("09:00"))
  near_miss = "county@example.org,old,2027-01-06T06:00:01-08:00"
  files = lettered([
    message("Alert", "old", "06:00", [info("Flood", expires: stamp("10:00"))]),
    message("Alert", "old", "06:00", [info("Flood", categories: "Geo", expires: stamp("10:00"))]),
    message("Ack", "ack", "07:00", references: reference("old", "06:00")),
    message("Alert", "next", "10:00", [early]).replace("T10:00:00", "T10:00:01"),
    message("Cancel", "stop-1", "08:00"),
    message("Cancel", "stop-2", "08:00", references: near_miss),
  ])

  expect run(files) == report(0, """
    Shelters at 2027-01-06T10:00:00-08:00: 0 ALERT, 0 REVIEW, 1 CLEAR

    CLEAR   Gym
      No active alerts.

    Valid messages
      a.xml: Alert old from county@example.org, sent 2027-01-06T06:00:00-08:00
        Expired.
      b.xml: Alert old from county@example.org, sent 2027-01-06T06:00:00-08:00
        Expired.
      c.xml: Ack ack from county@example.org, sent 2027-01-06T07:00:00-08:00
        Changes nothing.
      d.xml: Alert next from county@example.org, sent 2027-01-06T10:00:01-08:00
        Ignored, as it hadn't been sent yet.
      e.xml: Cancel stop-1 from county@example.org, sent 2027-01-06T08:00:00-08:00
        Applied.
        It names no earlier message, so it ends none.
      f.xml: Cancel stop-2 from county@example.org, sent 2027-01-06T08:00:00-08:00
        Applied.
        It names old from county@example.org, sent 2027-01-06T06:00:01-08:00, which isn't a real message in these files.
    """)
}

test "a shape gets only its first fault, and a bad identifier hides a late reference"
    with scenarios {
  unclosed = area("Bank", polygon("38,-122 38,-121 39,-221 39,-122"))
  files = lettered([
    message("Alert", "flood-1", "08:00", [info("Flood", unclosed, onset: "")]),
    message("Update", "flood 2", "08:00", [info("Flood")], reference("flood-1", "09:00")),
  ])

  expect run(files) == report(1, """
    Shelters at 2027-01-06T10:00:00-08:00: 0 ALERT, 1 REVIEW, 0 CLEAR

    REVIEW  Gym
      No alert is known to cover it, but see "Needs review".

    Needs review (each of these may apply to any shelter)
      File a.xml was rejected, and may hold a warning.
      File b.xml was rejected, and may hold a warning.

    Faults
      a.xml:4:137: <onset> is wrong: "" isn't in the form 2002-05-24T16:49:00-07:00, with -00:00 for UTC
      a.xml:5:32: <polygon> is wrong: at point 3, "39,-221" isn't on the map: the longitude must be a number from -180 to 180
      b.xml:2:1: <identifier> is wrong: "flood 2" can't contain a space, a comma, < or &
    """)
}
