// Messages in several languages, and what --language leaves out of them.
import server/scenarios
import ./helpers {
  File, area, around_gym, circle, gym_and_church, info, lettered, message, north_bank, reference,
  report, run, stamp, yolo_code,
}

const noon = stamp("12:00")
const around_church = circle("38.75,-121.10 5")
const hill = area("The hill", around_church)
const rive_nord = area("Rive nord", around_gym)

const two_shelters = """
  name,latitude,longitude
  Riverside Gym,38.55,-121.50
  Hilltop Church,38.75,-121.10
  """

const flood = message("Alert", "flood-1", "08:00", [
  info("Flood Warning", north_bank, "en-CA"),
  info("Avertissement d'inondation", rive_nord, "fr-CA"),
])

fn fire_alert(infos: [Text]) -> Text { message("Alert", "fire-1", "09:30", infos) }

const fire_1 = reference("fire-1", "09:30")
const english_fire = info("Fire Warning", hill, "en-US")
const spanish_fire = info("Aviso de incendio", area("La colina", around_church), "es")

test "a bilingual warning is shown in the chosen language" with scenarios {
  expect run([("flood.xml", flood)], two_shelters, noon, language: "fr") == report(0, """
    Shelters at 2027-01-06T12:00:00-08:00: 1 ALERT, 0 REVIEW, 1 CLEAR

    ALERT   Riverside Gym
      [Severe] Avertissement d'inondation, until 2027-01-06T18:00:00-08:00
        Area: Rive nord
        Urgency: Immediate. Certainty: Observed.
        Language: fr-CA
        Message: flood-1 from county@example.org, sent 2027-01-06T08:00:00-08:00

    CLEAR   Hilltop Church
      No active alerts.

    Valid messages
      flood.xml: Alert flood-1 from county@example.org, sent 2027-01-06T08:00:00-08:00
        In force.
    """)
}

test "with no language chosen, a bilingual warning is shown in both" with scenarios {
  expect run([("flood.xml", flood)], two_shelters, noon) == report(0, """
    Shelters at 2027-01-06T12:00:00-08:00: 1 ALERT, 0 REVIEW, 1 CLEAR

    ALERT   Riverside Gym
      [Severe] Avertissement d'inondation, until 2027-01-06T18:00:00-08:00
        Area: Rive nord
        Urgency: Immediate. Certainty: Observed.
        Language: fr-CA
        Message: flood-1 from county@example.org, sent 2027-01-06T08:00:00-08:00
      [Severe] Flood Warning, until 2027-01-06T18:00:00-08:00
        Area: North bank
        Urgency: Immediate. Certainty: Observed.
        Language: en-CA
        Message: flood-1 from county@example.org, sent 2027-01-06T08:00:00-08:00

    CLEAR   Hilltop Church
      No active alerts.

    Valid messages
      flood.xml: Alert flood-1 from county@example.org, sent 2027-01-06T08:00:00-08:00
        In force.
    """)
}

test "a message in just another language still warns, and still cancels" with scenarios {
  unmarked = message("Alert", "flood-1", "08:00", [
    info("Aviso de crecida", area("Ribera norte", around_gym), "es-US"),
    info("Flood Warning", north_bank),
  ])

  heat = info("Aviso de calor", area("El valle", around_gym), "es-US", severity: "Moderate")
  fire_is_out = info("Aviso de incendio", area("La colina", around_church), "es-US")
  files: List<File> = [
    ("flood.xml", unmarked),
    ("heat.xml", message("Alert", "heat-1", "09:00", [heat])),
    ("fire.xml", fire_alert([english_fire])),
    ("stop.xml", message("Cancel", "fire-2", "10:00", [fire_is_out], fire_1)),
  ]

  expect run(files, two_shelters, noon, language: "EN") == report(0, """
    Shelters at 2027-01-06T12:00:00-08:00: 1 ALERT, 0 REVIEW, 1 CLEAR

    ALERT   Riverside Gym
      [Severe] Flood Warning, until 2027-01-06T18:00:00-08:00
        Area: North bank
        Urgency: Immediate. Certainty: Observed.
        Message: flood-1 from county@example.org, sent 2027-01-06T08:00:00-08:00
      [Moderate] Aviso de calor, until 2027-01-06T18:00:00-08:00
        Area: El valle
        Urgency: Immediate. Certainty: Observed.
        Language: es-US
        Message: heat-1 from county@example.org, sent 2027-01-06T09:00:00-08:00

    CLEAR   Hilltop Church
      No active alerts.

    Valid messages
      fire.xml: Alert fire-1 from county@example.org, sent 2027-01-06T09:30:00-08:00
        Cancelled by fire-2 from county@example.org, sent 2027-01-06T10:00:00-08:00.
      flood.xml: Alert flood-1 from county@example.org, sent 2027-01-06T08:00:00-08:00
        In force.
      heat.xml: Alert heat-1 from county@example.org, sent 2027-01-06T09:00:00-08:00
        In force.
      stop.xml: Cancel fire-2 from county@example.org, sent 2027-01-06T10:00:00-08:00
        Applied.
    """)
}

test "a message with nothing in the chosen region's language is shown whole" with scenarios {
  fire = fire_alert([
    info("Fire Warning", hill, "en"),
    info("Wildfire Warning", hill, "en-US"),
    spanish_fire,
  ])

  files: List<File> = [("flood.xml", flood), ("fire.xml", fire)]
  expect run(files, two_shelters, noon, language: "en-ca") == report(0, """
    Shelters at 2027-01-06T12:00:00-08:00: 2 ALERT, 0 REVIEW, 0 CLEAR

    ALERT   Riverside Gym
      [Severe] Flood Warning, until 2027-01-06T18:00:00-08:00
        Area: North bank
        Urgency: Immediate. Certainty: Observed.
        Language: en-CA
        Message: flood-1 from county@example.org, sent 2027-01-06T08:00:00-08:00

    ALERT   Hilltop Church
      [Severe] Aviso de incendio, until 2027-01-06T18:00:00-08:00
        Area: La colina
        Urgency: Immediate. Certainty: Observed.
        Language: es
        Message: fire-1 from county@example.org, sent 2027-01-06T09:30:00-08:00
      [Severe] Fire Warning, until 2027-01-06T18:00:00-08:00
        Area: The hill
        Urgency: Immediate. Certainty: Observed.
        Language: en
        Message: fire-1 from county@example.org, sent 2027-01-06T09:30:00-08:00
      [Severe] Wildfire Warning, until 2027-01-06T18:00:00-08:00
        Area: The hill
        Urgency: Immediate. Certainty: Observed.
        Language: en-US
        Message: fire-1 from county@example.org, sent 2027-01-06T09:30:00-08:00

    Valid messages
      fire.xml: Alert fire-1 from county@example.org, sent 2027-01-06T09:30:00-08:00
        In force.
      flood.xml: Alert flood-1 from county@example.org, sent 2027-01-06T08:00:00-08:00
        In force.
    """)
}

test "a shelter that only the other language warns still gets its alert" with scenarios {
  fire = fire_alert([
    info("Fire Warning", north_bank, "en-US"),
    info("Aviso de incendio", area("Ribera y colina", around_gym + around_church), "es"),
  ])

  expect run([("fire.xml", fire)], two_shelters, noon, language: "en") == report(0, """
    Shelters at 2027-01-06T12:00:00-08:00: 2 ALERT, 0 REVIEW, 0 CLEAR

    ALERT   Riverside Gym
      [Severe] Fire Warning, until 2027-01-06T18:00:00-08:00
        Area: North bank
        Urgency: Immediate. Certainty: Observed.
        Language: en-US
        Message: fire-1 from county@example.org, sent 2027-01-06T09:30:00-08:00

    ALERT   Hilltop Church
      [Severe] Aviso de incendio, until 2027-01-06T18:00:00-08:00
        Area: Ribera y colina
        Urgency: Immediate. Certainty: Observed.
        Language: es
        Message: fire-1 from county@example.org, sent 2027-01-06T09:30:00-08:00

    Valid messages
      fire.xml: Alert fire-1 from county@example.org, sent 2027-01-06T09:30:00-08:00
        In force.
    """)
}

const yolo = area("Yolo County", yolo_code)
const spanish_wind = info("Viento fuerte", area("Condado de Yolo", yolo_code), "es-US")

test "what may apply, or may still apply, is in the chosen language" with scenarios {
  shelters = """
    name,latitude,longitude,SAME
    Riverside Gym,38.55,-121.50,006113
    Hilltop Church,38.75,-121.10,006061
    Fairground,38.20,-121.90,
    """
  wind = message("Alert", "wind-1", "11:00", [
    info("High Wind", yolo, language: ""),
    spanish_wind,
    info("Tugev tuul", area("Yolo maakond", yolo_code), "est"),
  ])

  files: List<File> = [
    ("wind.xml", wind),
    ("fire.xml", fire_alert([english_fire, spanish_fire])),
    ("stop.xml", message("Cancel", "stop-1", "10:00", references: fire_1, sender: "state")),
  ]

  expect run(files, shelters, noon, language: "es") == report(1, """
    Shelters at 2027-01-06T12:00:00-08:00: 1 ALERT, 2 REVIEW, 0 CLEAR

    ALERT   Riverside Gym
      [Severe] Viento fuerte, until 2027-01-06T18:00:00-08:00
        Area: Condado de Yolo (by geocode)
        Urgency: Immediate. Certainty: Observed.
        Language: es-US
        Message: wind-1 from county@example.org, sent 2027-01-06T11:00:00-08:00

    REVIEW  Hilltop Church
      May still apply: Aviso de incendio (fire-1 from county@example.org, sent 2027-01-06T09:30:00-08:00), as only another sender ended it.

    REVIEW  Fairground
      May apply: Viento fuerte (wind-1 from county@example.org, sent 2027-01-06T11:00:00-08:00), as this shelter has no SAME code.

    Valid messages
      fire.xml: Alert fire-1 from county@example.org, sent 2027-01-06T09:30:00-08:00
        Cancelled by stop-1 from state@example.org, sent 2027-01-06T10:00:00-08:00.
      stop.xml: Cancel stop-1 from state@example.org, sent 2027-01-06T10:00:00-08:00
        Applied.
      wind.xml: Alert wind-1 from county@example.org, sent 2027-01-06T11:00:00-08:00
        In force.
    """)
}

test "what needs review is in the chosen language, and a translation is still validated"
    with scenarios {
  wind = message("Alert", "wind-1", "11:00", [info("High Wind", yolo, "en-US"), spanish_wind])
  bad_flood = message("Alert", "flood-1", "08:00", [
    info("Flood Warning", north_bank, "en-CA"),
    info("Avertissement d'inondation", rive_nord, "fr-CA", severity: "Grave"),
  ])

  files: List<File> = [("wind.xml", wind), ("flood.xml", bad_flood)]
  expect run(files, two_shelters, noon, language: "en") == report(1, """
    Shelters at 2027-01-06T12:00:00-08:00: 0 ALERT, 2 REVIEW, 0 CLEAR

    REVIEW  Riverside Gym
      No alert is known to cover it, but see "Needs review".

    REVIEW  Hilltop Church
      No alert is known to cover it, but see "Needs review".

    Needs review (each of these may apply to any shelter)
      [Severe] High Wind, until 2027-01-06T18:00:00-08:00
        Area "Yolo County" has only geocodes (SAME 006113).
        Urgency: Immediate. Certainty: Observed.
        Language: en-US
        Message: wind-1 from county@example.org, sent 2027-01-06T11:00:00-08:00
      File flood.xml was rejected, and may hold a warning.

    Faults
      flood.xml:6:126: <severity> is wrong: "Grave" isn't one of Extreme, Severe, Moderate, Minor, Unknown

    Valid messages
      wind.xml: Alert wind-1 from county@example.org, sent 2027-01-06T11:00:00-08:00
        In force.
    """)
}

test "a \"May apply\" line that's left out doesn't change the exit code" with scenarios {
  shelters = "name,latitude,longitude,SAME\nRiverside Gym,38.55,-121.50,006113"
  fire = fire_alert([
    info("Fire Warning", north_bank, "en-US"),
    info("Aviso de incendio", area("La colina", around_church + yolo_code), "es"),
  ])

  expect run([("fire.xml", fire)], shelters, noon, language: "en") == report(0, """
    Shelters at 2027-01-06T12:00:00-08:00: 1 ALERT, 0 REVIEW, 0 CLEAR

    ALERT   Riverside Gym
      [Severe] Fire Warning, until 2027-01-06T18:00:00-08:00
        Area: North bank
        Urgency: Immediate. Certainty: Observed.
        Language: en-US
        Message: fire-1 from county@example.org, sent 2027-01-06T09:30:00-08:00

    Valid messages
      fire.xml: Alert fire-1 from county@example.org, sent 2027-01-06T09:30:00-08:00
        In force.
    """)
}

test "a flood in my language doesn't hide a chemical leak" with scenarios {
  storm = message("Alert", "storm", "08:00", [
    info("Chemical leak", language: "en", categories: "CBRNE", responses: "Evacuate"),
    info("Flood", language: "en", responses: "Shelter"),
    info("Inundacion", language: "es", responses: "Shelter"),
  ])

  expect run([("storm.xml", storm)], language: "es") == report(0, """
    Shelters at 2027-01-06T10:00:00-08:00: 1 ALERT, 0 REVIEW, 0 CLEAR

    ALERT   Gym
      [Severe] Chemical leak, until 2027-01-06T18:00:00-08:00
        Area: North bank
        Urgency: Immediate. Certainty: Observed.
        Response: Evacuate
        Language: en
        Message: storm from county@example.org, sent 2027-01-06T08:00:00-08:00
      [Severe] Inundacion, until 2027-01-06T18:00:00-08:00
        Area: North bank
        Urgency: Immediate. Certainty: Observed.
        Response: Shelter
        Language: es
        Message: storm from county@example.org, sent 2027-01-06T08:00:00-08:00

    Valid messages
      storm.xml: Alert storm from county@example.org, sent 2027-01-06T08:00:00-08:00
        In force.
    """)
}

test "an info is only left out for one that says as much" with scenarios {
  files = lettered([
    message("Alert", "a", "08:00", [
      info("A English", language: "en", categories: "Met Geo"),
      info("A Spanish", language: "es"),
    ]),
    message("Alert", "b", "08:00", [
      info("B English", language: "en", responses: "Evacuate"),
      info("B Spanish", language: "es"),
    ]),
    message("Alert", "c", "08:00", [
      info("C English", language: "en", instruction: "Leave"),
      info("C Spanish", language: "es"),
    ]),
    message("Alert", "d", "08:00", [
      info("D English", language: "en", expires: none),
      info("D Spanish", language: "es", expires: stamp("11:00")),
    ]),
    message("Alert", "e", "08:00", [
      info(
        "E English",
        language: "en",
        categories: "Met Geo",
        responses: "Avoid",
        instruction: "Leave",
      ),
      info(
        "E Spanish",
        language: "es",
        categories: "Safety Geo Met",
        responses: "Evacuate Avoid",
        expires: stamp("20:00"),
        instruction: "Salga",
      ),
    ]),
  ])

  expect run(files, language: "es") == report(0, """
    Shelters at 2027-01-06T10:00:00-08:00: 1 ALERT, 0 REVIEW, 0 CLEAR

    ALERT   Gym
      [Severe] A English, until 2027-01-06T18:00:00-08:00
        Area: North bank
        Urgency: Immediate. Certainty: Observed.
        Language: en
        Message: a from county@example.org, sent 2027-01-06T08:00:00-08:00
      [Severe] A Spanish, until 2027-01-06T18:00:00-08:00
        Area: North bank
        Urgency: Immediate. Certainty: Observed.
        Language: es
        Message: a from county@example.org, sent 2027-01-06T08:00:00-08:00
      [Severe] B English, until 2027-01-06T18:00:00-08:00
        Area: North bank
        Urgency: Immediate. Certainty: Observed.
        Response: Evacuate
        Language: en
        Message: b from county@example.org, sent 2027-01-06T08:00:00-08:00
      [Severe] B Spanish, until 2027-01-06T18:00:00-08:00
        Area: North bank
        Urgency: Immediate. Certainty: Observed.
        Language: es
        Message: b from county@example.org, sent 2027-01-06T08:00:00-08:00
      [Severe] C English, until 2027-01-06T18:00:00-08:00
        Area: North bank
        Urgency: Immediate. Certainty: Observed.
        Instruction: Leave
        Language: en
        Message: c from county@example.org, sent 2027-01-06T08:00:00-08:00
      [Severe] C Spanish, until 2027-01-06T18:00:00-08:00
        Area: North bank
        Urgency: Immediate. Certainty: Observed.
        Language: es
        Message: c from county@example.org, sent 2027-01-06T08:00:00-08:00
      [Severe] D English, with no expiry
        Area: North bank
        Urgency: Immediate. Certainty: Observed.
        Language: en
        Message: d from county@example.org, sent 2027-01-06T08:00:00-08:00
      [Severe] D Spanish, until 2027-01-06T11:00:00-08:00
        Area: North bank
        Urgency: Immediate. Certainty: Observed.
        Language: es
        Message: d from county@example.org, sent 2027-01-06T08:00:00-08:00
      [Severe] E Spanish, until 2027-01-06T20:00:00-08:00
        Area: North bank
        Urgency: Immediate. Certainty: Observed.
        Response: Evacuate, Avoid
        Instruction: Salga
        Language: es
        Message: e from county@example.org, sent 2027-01-06T08:00:00-08:00

    Valid messages
      a.xml: Alert a from county@example.org, sent 2027-01-06T08:00:00-08:00
        In force.
      b.xml: Alert b from county@example.org, sent 2027-01-06T08:00:00-08:00
        In force.
      c.xml: Alert c from county@example.org, sent 2027-01-06T08:00:00-08:00
        In force.
      d.xml: Alert d from county@example.org, sent 2027-01-06T08:00:00-08:00
        In force.
      e.xml: Alert e from county@example.org, sent 2027-01-06T08:00:00-08:00
        In force.
    """)
}

test "a counterpart needs no onset or description" with scenarios {
  english = info(
    "Flood",
    north_bank + hill,
    "en",
    onset: stamp("11:00"),
    description: "The river is rising",
  )
  alert = message("Alert", "flood-1", "08:00", [english, info("Inundacion", language: "es")])
  expect run(lettered([alert]), gym_and_church, language: "es") == report(0, """
    Shelters at 2027-01-06T10:00:00-08:00: 2 ALERT, 0 REVIEW, 0 CLEAR

    ALERT   Gym
      [Severe] Inundacion, until 2027-01-06T18:00:00-08:00
        Area: North bank
        Urgency: Immediate. Certainty: Observed.
        Language: es
        Message: flood-1 from county@example.org, sent 2027-01-06T08:00:00-08:00

    ALERT   Church
      [Severe] Flood, until 2027-01-06T18:00:00-08:00
        Area: The hill
        Urgency: Immediate. Certainty: Observed.
        Onset: 2027-01-06T11:00:00-08:00
        Description: The river is rising
        Language: en
        Message: flood-1 from county@example.org, sent 2027-01-06T08:00:00-08:00

    Valid messages
      a.xml: Alert flood-1 from county@example.org, sent 2027-01-06T08:00:00-08:00
        In force.
    """)
}

test "what may still apply is left out of each part only for a counterpart in its place"
    with scenarios {
  county = area("The county")
  both = "{reference("fire-1", "08:00")} {reference("flood-1", "08:00")}"
  files = lettered([
    message("Alert", "fire-1", "08:00", [
      info("Fire", hill + county, "en"),
      info("Incendio", county, "es"),
    ]),
    message("Alert", "flood-1", "08:00", [
      info("Flood", north_bank + county, "en"),
      info("Inundacion", north_bank, "es"),
    ]),
    message("Cancel", "stop", "09:00", references: both, sender: "state"),
  ])

  expect run(files, gym_and_church, language: "es") == report(1, """
    Shelters at 2027-01-06T10:00:00-08:00: 0 ALERT, 2 REVIEW, 0 CLEAR

    REVIEW  Gym
      May still apply: Inundacion (flood-1 from county@example.org, sent 2027-01-06T08:00:00-08:00), as only another sender ended it.
      No alert is known to cover it, but see "Needs review".

    REVIEW  Church
      No alert is known to cover it, but see "Needs review".

    Needs review (each of these may apply to any shelter)
      May still apply: Flood (flood-1 from county@example.org, sent 2027-01-06T08:00:00-08:00), as only another sender ended it.
      May still apply: Incendio (fire-1 from county@example.org, sent 2027-01-06T08:00:00-08:00), as only another sender ended it.

    Valid messages
      a.xml: Alert fire-1 from county@example.org, sent 2027-01-06T08:00:00-08:00
        Cancelled by stop from state@example.org, sent 2027-01-06T09:00:00-08:00.
      b.xml: Alert flood-1 from county@example.org, sent 2027-01-06T08:00:00-08:00
        Cancelled by stop from state@example.org, sent 2027-01-06T09:00:00-08:00.
      c.xml: Cancel stop from state@example.org, sent 2027-01-06T09:00:00-08:00
        Applied.
    """)
}
