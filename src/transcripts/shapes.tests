// What polygons and circles cover, and when they can't be placed.
import server/scenarios
import ./helpers {
  area, around_gym, circle, gym_and_church, info, lettered, message, polygon, report, run,
  yolo_code,
}

test "each area that can't be placed has its reason, and still warns what it covers"
    with scenarios {
  areas = [
    area("Bow", polygon("0,0 2,2 2,0 0,2 0,0")),
    area("Line", polygon("0,0 1,1 2,2 0,0")),
    area("Cap", polygon("80,0 80,120 80,-120 80,0")),
    area("Dot", circle("5,5 0")),
    area("Bank", around_gym + yolo_code),
  ]

  storm = message("Alert", "storm", "08:00", [
    info("Wind", areas: "", severity: "Minor"),
    info("Flood", areas.join("")),
  ])

  expect run(lettered([storm]), gym_and_church) == report(1, """
    Shelters at 2027-01-06T10:00:00-08:00: 1 ALERT, 1 REVIEW, 0 CLEAR

    ALERT   Gym
      [Severe] Flood, until 2027-01-06T18:00:00-08:00
        Area: Bank
        Urgency: Immediate. Certainty: Observed.
        Message: storm from county@example.org, sent 2027-01-06T08:00:00-08:00
      Other alerts may apply: see "Needs review".

    REVIEW  Church
      No alert is known to cover it, but see "Needs review".

    Needs review (each of these may apply to any shelter)
      [Severe] Flood, until 2027-01-06T18:00:00-08:00
        Area "Bow" has a polygon that touches or crosses itself.
        Area "Line" has a polygon that encloses nothing.
        Area "Cap" has a polygon that could go either way around the globe.
        Area "Dot" has a circle with no radius.
        Area "Bank" has geocodes that may reach beyond its shapes (SAME 006113).
        Urgency: Immediate. Certainty: Observed.
        Message: storm from county@example.org, sent 2027-01-06T08:00:00-08:00
      [Minor] Wind, until 2027-01-06T18:00:00-08:00
        It names no area.
        Urgency: Immediate. Certainty: Observed.
        Message: storm from county@example.org, sent 2027-01-06T08:00:00-08:00

    Valid messages
      a.xml: Alert storm from county@example.org, sent 2027-01-06T08:00:00-08:00
        In force.
    """)
}

test "a polygon across the 180th meridian covers up to its edge, and no further" with scenarios {
  islands = area("The islands", polygon("-15,177 -15,-178 -20,-178 -20,177 -15,177"))
  cyclone = message("Alert", "cyclone-1", "08:00", [
    info("Cyclone", islands, severity: "Extreme", certainty: "Very Likely"),
  ])

  shelters = "East,-17,-179\nEdge,-17,177\nBeyond,-17,176.999999999\nOpposite,-17,0\n"
  expect run(lettered([cyclone]), shelters, at: "2027-01-06T18:00:00Z") == report(0, """
    Shelters at 2027-01-06T18:00:00Z: 2 ALERT, 0 REVIEW, 2 CLEAR

    ALERT   East
      [Extreme] Cyclone, until 2027-01-07T02:00:00Z
        Area: The islands
        Urgency: Immediate. Certainty: Likely.
        Message: cyclone-1 from county@example.org, sent 2027-01-06T16:00:00Z

    ALERT   Edge
      [Extreme] Cyclone, until 2027-01-07T02:00:00Z
        Area: The islands
        Urgency: Immediate. Certainty: Likely.
        Message: cyclone-1 from county@example.org, sent 2027-01-06T16:00:00Z

    CLEAR   Beyond
      No active alerts.

    CLEAR   Opposite
      No active alerts.

    Valid messages
      a.xml: Alert cyclone-1 from county@example.org, sent 2027-01-06T16:00:00Z
        In force.
    """)
}
