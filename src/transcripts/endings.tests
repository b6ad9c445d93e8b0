// What updates and cancellations do to the messages that they name.
import server/scenarios
import ./helpers {
  area, circle, gym_and_church, info, lettered, message, reference, report, run, stamp, yolo_code,
}

const two_shelters = "Riverside Gym,38.6,-121.5\nHilltop Church,38.9,-121.0\n"
const riverside = area("The north bank", circle("38.6,-121.5 5"))

fn flood_alert(infos: [Text]) -> Text { message("Alert", "flood-1", "06:00", infos) }

const warning = flood_alert([info("Flood Warning", riverside)])
const flood_1 = reference("flood-1", "06:00")
const from_noon = info("Flood Emergency", riverside, severity: "Extreme", effective: stamp("12:00"))
const emergency = message("Update", "flood-2", "08:00", [from_noon], flood_1)
const city_cancel = message("Cancel", "stop-1", "08:00", references: flood_1, sender: "city")

test "a warning may still apply until its update takes effect" with scenarios {
  expect run(lettered([warning, emergency]), two_shelters) == report(1, """
    Shelters at 2027-01-06T10:00:00-08:00: 0 ALERT, 1 REVIEW, 1 CLEAR

    REVIEW  Riverside Gym
      May still apply: Flood Warning (flood-1 from county@example.org, sent 2027-01-06T06:00:00-08:00), as its update hasn't fully taken effect.

    CLEAR   Hilltop Church
      No active alerts.

    Valid messages
      a.xml: Alert flood-1 from county@example.org, sent 2027-01-06T06:00:00-08:00
        Replaced by flood-2 from county@example.org, sent 2027-01-06T08:00:00-08:00.
      b.xml: Update flood-2 from county@example.org, sent 2027-01-06T08:00:00-08:00
        Takes effect at 2027-01-06T12:00:00-08:00.
    """)
}

test "an update settles an ending at the moment that it takes effect" with scenarios {
  expect run(lettered([warning, emergency]), two_shelters, at: stamp("12:00")) == report(0, """
    Shelters at 2027-01-06T12:00:00-08:00: 1 ALERT, 0 REVIEW, 1 CLEAR

    ALERT   Riverside Gym
      [Extreme] Flood Emergency, until 2027-01-06T18:00:00-08:00
        Area: The north bank
        Urgency: Immediate. Certainty: Observed.
        Message: flood-2 from county@example.org, sent 2027-01-06T08:00:00-08:00

    CLEAR   Hilltop Church
      No active alerts.

    Valid messages
      a.xml: Alert flood-1 from county@example.org, sent 2027-01-06T06:00:00-08:00
        Replaced by flood-2 from county@example.org, sent 2027-01-06T08:00:00-08:00.
      b.xml: Update flood-2 from county@example.org, sent 2027-01-06T08:00:00-08:00
        In force.
    """)
}

test "neither another sender nor an exercise settles an ending" with scenarios {
  drill = message("Cancel", "flood-3", "09:00", references: flood_1, status: "Exercise")
  expect run(lettered([warning, city_cancel, drill]), two_shelters) == report(1, """
    Shelters at 2027-01-06T10:00:00-08:00: 0 ALERT, 1 REVIEW, 1 CLEAR

    REVIEW  Riverside Gym
      May still apply: Flood Warning (flood-1 from county@example.org, sent 2027-01-06T06:00:00-08:00), as only another sender ended it.

    CLEAR   Hilltop Church
      No active alerts.

    Valid messages
      a.xml: Alert flood-1 from county@example.org, sent 2027-01-06T06:00:00-08:00
        Cancelled by stop-1 from city@example.org, sent 2027-01-06T08:00:00-08:00.
      b.xml: Cancel stop-1 from city@example.org, sent 2027-01-06T08:00:00-08:00
        Applied.
      c.xml: Cancel flood-3 from county@example.org, sent 2027-01-06T09:00:00-08:00
        Ignored, as its status is Exercise.
    """)
}

test "a warning's own sender settles an ending that another began" with scenarios {
  county_cancel = message("Cancel", "flood-3", "09:00", references: flood_1)
  expect run(lettered([warning, city_cancel, county_cancel]), two_shelters) == report(0, """
    Shelters at 2027-01-06T10:00:00-08:00: 0 ALERT, 0 REVIEW, 2 CLEAR

    CLEAR   Riverside Gym
      No active alerts.

    CLEAR   Hilltop Church
      No active alerts.

    Valid messages
      a.xml: Alert flood-1 from county@example.org, sent 2027-01-06T06:00:00-08:00
        Cancelled by stop-1 from city@example.org, sent 2027-01-06T08:00:00-08:00.
      b.xml: Cancel stop-1 from city@example.org, sent 2027-01-06T08:00:00-08:00
        Applied.
      c.xml: Cancel flood-3 from county@example.org, sent 2027-01-06T09:00:00-08:00
        Applied.
    """)
}

test "a warning that another sender updated comes after the alerts" with scenarios {
  minor = info("Flood Advisory", riverside, severity: "Minor")
  advisory = message("Update", "advice-1", "08:00", [minor], flood_1, sender: "city")
  expect run(lettered([warning, advisory]), two_shelters) == report(1, """
    Shelters at 2027-01-06T10:00:00-08:00: 1 ALERT, 0 REVIEW, 1 CLEAR

    ALERT   Riverside Gym
      [Minor] Flood Advisory, until 2027-01-06T18:00:00-08:00
        Area: The north bank
        Urgency: Immediate. Certainty: Observed.
        Message: advice-1 from city@example.org, sent 2027-01-06T08:00:00-08:00
      May still apply: Flood Warning (flood-1 from county@example.org, sent 2027-01-06T06:00:00-08:00), as only another sender ended it.

    CLEAR   Hilltop Church
      No active alerts.

    Valid messages
      a.xml: Alert flood-1 from county@example.org, sent 2027-01-06T06:00:00-08:00
        Replaced by advice-1 from city@example.org, sent 2027-01-06T08:00:00-08:00.
      b.xml: Update advice-1 from city@example.org, sent 2027-01-06T08:00:00-08:00
        In force.
    """)
}

test "no shelter is clear if what may still apply can't be placed" with scenarios {
  vague = flood_alert([info("Flood Warning", riverside + area("Yolo County", yolo_code))])
  expect run(lettered([vague, city_cancel]), two_shelters) == report(1, """
    Shelters at 2027-01-06T10:00:00-08:00: 0 ALERT, 2 REVIEW, 0 CLEAR

    REVIEW  Riverside Gym
      May still apply: Flood Warning (flood-1 from county@example.org, sent 2027-01-06T06:00:00-08:00), as only another sender ended it.
      No alert is known to cover it, but see "Needs review".

    REVIEW  Hilltop Church
      No alert is known to cover it, but see "Needs review".

    Needs review (each of these may apply to any shelter)
      May still apply: Flood Warning (flood-1 from county@example.org, sent 2027-01-06T06:00:00-08:00), as only another sender ended it.

    Valid messages
      a.xml: Alert flood-1 from county@example.org, sent 2027-01-06T06:00:00-08:00
        Cancelled by stop-1 from city@example.org, sent 2027-01-06T08:00:00-08:00.
      b.xml: Cancel stop-1 from city@example.org, sent 2027-01-06T08:00:00-08:00
        Applied.
    """)
}

test "an unsettled info changes nothing if it has expired or covers no shelter" with scenarios {
  harmless = flood_alert([
    info("Flood Warning", riverside, expires: stamp("10:00")),
    info("Coastal Flood Warning", area("The coast", circle("38.0,-123.0 5"))),
  ])

  expect run(lettered([harmless, city_cancel]), two_shelters) == report(0, """
    Shelters at 2027-01-06T10:00:00-08:00: 0 ALERT, 0 REVIEW, 2 CLEAR

    CLEAR   Riverside Gym
      No active alerts.

    CLEAR   Hilltop Church
      No active alerts.

    Valid messages
      a.xml: Alert flood-1 from county@example.org, sent 2027-01-06T06:00:00-08:00
        Cancelled by stop-1 from city@example.org, sent 2027-01-06T08:00:00-08:00.
      b.xml: Cancel stop-1 from city@example.org, sent 2027-01-06T08:00:00-08:00
        Applied.
    """)
}

test "only its own sender's cancellation settles an alert with no info" with scenarios {
  files = lettered([message("Alert", "blank-1", "07:00"), message("Alert", "blank-2", "07:00")]) + [
    ("city.xml", message("Cancel", "city-1", "08:00", [], reference("blank-1", "07:00"), "city")),
    ("county.xml", message("Cancel", "county-1", "08:00", [], reference("blank-2", "07:00"))),
  ]

  expect run(files, "Riverside Gym,38.6,-121.5\n") == report(1, """
    Shelters at 2027-01-06T10:00:00-08:00: 0 ALERT, 1 REVIEW, 0 CLEAR

    REVIEW  Riverside Gym
      No alert is known to cover it, but see "Needs review".

    Needs review (each of these may apply to any shelter)
      Message blank-1 from county@example.org, sent 2027-01-06T07:00:00-08:00, doesn't say what or where.

    Valid messages
      a.xml: Alert blank-1 from county@example.org, sent 2027-01-06T07:00:00-08:00
        Cancelled by city-1 from city@example.org, sent 2027-01-06T08:00:00-08:00.
      b.xml: Alert blank-2 from county@example.org, sent 2027-01-06T07:00:00-08:00
        Cancelled by county-1 from county@example.org, sent 2027-01-06T08:00:00-08:00.
      city.xml: Cancel city-1 from city@example.org, sent 2027-01-06T08:00:00-08:00
        Applied.
      county.xml: Cancel county-1 from county@example.org, sent 2027-01-06T08:00:00-08:00
        Applied.
    """)
}

test "an all-clear with no expiry is still an alert a year later" with scenarios {
  over =
    info("Flood over", responses: "AllClear", urgency: "Past", severity: "Minor", expires: none)
  files = lettered([
    message("Alert", "flood-1", "07:00", [info("Flood", expires: none)]),
    message("Update", "flood-2", "09:00", [over], reference("flood-1", "07:00")),
  ])

  expect run(files, gym_and_church, at: "2028-01-06T10:00:00-08:00") == report(0, """
    Shelters at 2028-01-06T10:00:00-08:00: 1 ALERT, 0 REVIEW, 1 CLEAR

    ALERT   Gym
      [Minor] Flood over, with no expiry
        Area: North bank
        Urgency: Past. Certainty: Observed.
        Response: AllClear
        Message: flood-2 from county@example.org, sent 2027-01-06T09:00:00-08:00

    CLEAR   Church
      No active alerts.

    Valid messages
      a.xml: Alert flood-1 from county@example.org, sent 2027-01-06T07:00:00-08:00
        Replaced by flood-2 from county@example.org, sent 2027-01-06T09:00:00-08:00.
      b.xml: Update flood-2 from county@example.org, sent 2027-01-06T09:00:00-08:00
        In force.
    """)
}

test "updates that end each other leave no shelter clear" with scenarios {
  files = lettered([
    message("Update", "one", "08:00", [info("Flood")], reference("two", "08:00")),
    message("Update", "two", "08:00", [info("Flood")], reference("one", "08:00")),
  ])

  expect run(files, gym_and_church) == report(1, """
    Shelters at 2027-01-06T10:00:00-08:00: 0 ALERT, 2 REVIEW, 0 CLEAR

    REVIEW  Gym
      No alert is known to cover it, but see "Needs review".

    REVIEW  Church
      No alert is known to cover it, but see "Needs review".

    Needs review (each of these may apply to any shelter)
      Message one from county@example.org, sent 2027-01-06T08:00:00-08:00, was ended by messages that end each other.
      Message two from county@example.org, sent 2027-01-06T08:00:00-08:00, was ended by messages that end each other.

    Valid messages
      a.xml: Update one from county@example.org, sent 2027-01-06T08:00:00-08:00
        Replaced by two from county@example.org, sent 2027-01-06T08:00:00-08:00.
      b.xml: Update two from county@example.org, sent 2027-01-06T08:00:00-08:00
        Replaced by one from county@example.org, sent 2027-01-06T08:00:00-08:00.
    """)
}
