// How the shelter list and the --elsewhere file are read, and when they're refused.
import server/scenarios
import ./helpers { area, circle, info, lettered, message, report, run }

const flood = lettered([
  message("Alert", "flood-1", "06:00", [
    info("Flood Warning", area("The north bank", circle("38.6,-121.5 5"))),
  ]),
])

test "shelters with one name are told apart by their coordinates, as written" with scenarios {
  shelters =
    "name,latitude,longitude\nGym,38.60, -121.5\nHilltop Church,38.9,-121.0\nGym,38.2,-121.90\n"
  expect run(flood, shelters) == report(0, """
    Shelters at 2027-01-06T10:00:00-08:00: 1 ALERT, 0 REVIEW, 2 CLEAR

    ALERT   Gym (38.60, -121.5)
      [Severe] Flood Warning, until 2027-01-06T18:00:00-08:00
        Area: The north bank
        Urgency: Immediate. Certainty: Observed.
        Message: flood-1 from county@example.org, sent 2027-01-06T06:00:00-08:00

    CLEAR   Hilltop Church
      No active alerts.

    CLEAR   Gym (38.2, -121.90)
      No active alerts.

    Valid messages
      a.xml: Alert flood-1 from county@example.org, sent 2027-01-06T06:00:00-08:00
        In force.
    """)
}
