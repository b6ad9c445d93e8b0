// How the shelter list and the --elsewhere file are read, and when they're refused.
import server/scenarios
import ./helpers { area, circle, info, lettered, message, refusal, report, run }

const flood = lettered([
  message("Alert", "flood-1", "06:00", [
    info("Flood Warning", area("The north bank", circle("38.6,-121.5 5"))),
  ]),
])

test "shelters with one name are told apart by their coordinates, as written" with scenarios {
  shelters =
    "name,latitude,longitude\nGym,38.60, -121.5\nHilltop Church,38.9,-121.0\nGym,38.2,-121.90\n"
  expect run(flood, shelters) == report(0, """
    Shelters at 2027-01-06T10:00:00-08:00: 1 ALERT, 0 REVIEW, 2 CLEAR

    ALERT   Gym (38.60, -121.5)
      [Severe] Flood Warning, until 2027-01-06T18:00:00-08:00
        Area: The north bank
        Urgency: Immediate. Certainty: Observed.
        Message: flood-1 from county@example.org, sent 2027-01-06T06:00:00-08:00

    CLEAR   Hilltop Church
      No active alerts.

    CLEAR   Gym (38.2, -121.90)
      No active alerts.

    Valid messages
      a.xml: Alert flood-1 from county@example.org, sent 2027-01-06T06:00:00-08:00
        In force.
    """)
}

const gym_with_codes = """
  name,latitude,longitude,SAME,UGC
  Riverside Gym,38.6,-121.5,006113,CAC113 CAZ017
  """

test "a row of the wrong width leaves no report" with scenarios {
  expect run(flood, "{gym_with_codes}\nFairground,38.68,-121.77,006113\n")
    == refusal("shelters.csv:3: expected name,latitude,longitude,SAME,UGC")
}

const header = "name,latitude,longitude,SAME\n"

const not_a_code =
  "isn't a code, which has only ASCII letters and digits, or - _ . : after the first"

test "a cell that doesn't hold codes leaves no report" with scenarios {
  (cell, value) = each(
    (`"006113, 006000"`, "006113,"),
    ("006113;006000", "006113;006000"),
    ("006*", "006*"),
    ("N/A", "N/A"),
  )
  expect run(flood, "{header}Hall,38.56,-121.50,006113\nGym,38.55,-121.50,{cell}\n")
    == refusal("shelters.csv:3: \"{value}\" in the column SAME {not_a_code}")
}

test "ditto marks for a code pair up as one cell, which leaves no report" with scenarios {
  rows = "Gym,38.55,-121.50,006113\nHall,38.56,-121.50,\"\nSchool,38.57,-121.50,\"\n"
  expect run(flood, "{header}{rows}")
    == refusal("shelters.csv:3: \"School,38.57,-121.50,\" in the column SAME {not_a_code}")
}

test "a code that has lost its leading zeros leaves no report" with scenarios {
  expect run(flood, "{header}Gym,38.55,-121.50,6113\nHall,38.56,-121.50,006000 006113\n")
    == refusal(`shelters.csv:2: "6113" in the column SAME is "006113" with leading zeros dropped`)
}

test "a scheme that the list lacks can't be given as elsewhere" with scenarios {
  expect run(flood, gym_with_codes, elsewhere: "SAME,032*\nFIPS6,*\n")
    == refusal(`elsewhere.csv:2: the shelter list has no scheme "FIPS6"`)
}
