// Whole reports from the real command, byte for byte, for messages in several languages.
import server/scenarios { CommandResult, run_command, write_file }
import ./main as program

fn stamp(clock: Str) -> Text { "2027-01-06T{clock}:00-08:00" }

fn document(kind: Str, identifier: Str, sender: Str, sent: Str, rest: Str) -> Text {
  """
    <alert xmlns="urn:oasis:names:tc:emergency:cap:1.2">
    <identifier>{identifier}</identifier><sender>{sender}@example.org</sender><sent>{stamp(sent)}</sent>
    <status>Actual</status><msgType>{kind}</msgType><scope>Public</scope>
    {rest}</alert>
    """
}

fn alert(identifier: Str, sent: Str, infos: [Text]) -> Text {
  document("Alert", identifier, "county", sent, infos.join(""))
}

fn cancel_fire(identifier: Str, sender: Str, infos: Str = "") -> Text {
  references = "<references>county@example.org,fire-1,{stamp("09:30")}</references>"
  document("Cancel", identifier, sender, "10:00", references + infos)
}

fn info(language: Str?, event: Str, description: Str, places: Str) -> Text {
  tag = language.map(text => "<language>{text}</language>") else ""
  """
    <info>{tag}<category>Met</category><event>{event}</event><urgency>Immediate</urgency><severity>Severe</severity>
    <certainty>Observed</certainty><expires>{stamp("18:00")}</expires>
    <area><areaDesc>{description}</areaDesc>{places}</area></info>

    """
}

const bank = "<circle>38.55,-121.50 5</circle>"
const hill = "<circle>38.75,-121.10 5</circle>"

const flood = alert("flood-1", "08:00", [
  info("en-CA", "Flood Warning", "North bank", bank),
  info("fr-CA", "Avertissement d'inondation", "Rive nord", bank),
])

const english_fire = info("en-US", "Fire Warning", "The hill", hill)
const spanish_fire = info("es", "Aviso de incendio", "La colina", hill)

const two_shelters = """
  name,latitude,longitude
  Riverside Gym,38.55,-121.50
  Hilltop Church,38.75,-121.10
  """

// Each message is a file's name and its text. They're given both forward and backward.
fn expect_report(
  options: Str,
  shelters: Str,
  messages: [(Text, Text)],
  exit_code: u8,
  stdout: Str,
) {
  scenarios.run(program.main, autostart: false, () => {
    write_file("shelters.csv", shelters)
    for (file, text) in messages { write_file(file, text) }
    files = messages.map(message => message.0)
    for order in [files, files.reversed()] {
      expect run_command(
        "--at {stamp("12:00")} --shelters shelters.csv {options} {order.join(" ")}"
      ) == CommandResult { exit_code, stdout: "{stdout}\n" }
    }
  })
}

test "a bilingual warning is shown in the chosen language" with scenarios {
  expect_report("--language fr", two_shelters, [("flood.xml", flood)], 0, """
    Shelters at 2027-01-06T12:00:00-08:00: 1 ALERT, 0 REVIEW, 1 CLEAR

    ALERT   Riverside Gym
      [Severe] Avertissement d'inondation, until 2027-01-06T18:00:00-08:00
        Area: Rive nord
        Urgency: Immediate. Certainty: Observed.
        Language: fr-CA
        Message: flood-1 from county@example.org, sent 2027-01-06T08:00:00-08:00

    CLEAR   Hilltop Church
      No active alerts.

    Valid messages
      flood.xml: Alert flood-1 from county@example.org, sent 2027-01-06T08:00:00-08:00
        In force.
    """)
}

test "with no language chosen, it's shown in both" with scenarios {
  expect_report("", two_shelters, [("flood.xml", flood)], 0, """
    Shelters at 2027-01-06T12:00:00-08:00: 1 ALERT, 0 REVIEW, 1 CLEAR

    ALERT   Riverside Gym
      [Severe] Avertissement d'inondation, until 2027-01-06T18:00:00-08:00
        Area: Rive nord
        Urgency: Immediate. Certainty: Observed.
        Language: fr-CA
        Message: flood-1 from county@example.org, sent 2027-01-06T08:00:00-08:00
      [Severe] Flood Warning, until 2027-01-06T18:00:00-08:00
        Area: North bank
        Urgency: Immediate. Certainty: Observed.
        Language: en-CA
        Message: flood-1 from county@example.org, sent 2027-01-06T08:00:00-08:00

    CLEAR   Hilltop Church
      No active alerts.

    Valid messages
      flood.xml: Alert flood-1 from county@example.org, sent 2027-01-06T08:00:00-08:00
        In force.
    """)
}

test "a message in just another language still warns, and still cancels" with scenarios {
  unmarked = alert("flood-1", "08:00", [
    info("es-US", "Aviso de crecida", "Ribera norte", bank),
    info(none, "Flood Warning", "North bank", bank),
  ])

  heat = info("es-US", "Aviso de calor", "El valle", bank).replace("Severe", "Moderate")
  messages: List<(Text, Text)> = [
    ("flood.xml", unmarked),
    ("heat.xml", alert("heat-1", "09:00", [heat])),
    ("fire.xml", alert("fire-1", "09:30", [english_fire])),
    (
      "stop.xml",
      cancel_fire("fire-2", "county", info("es-US", "Aviso de incendio", "La colina", hill)),
    ),
  ]

  expect_report("--language EN", two_shelters, messages, 0, """
    Shelters at 2027-01-06T12:00:00-08:00: 1 ALERT, 0 REVIEW, 1 CLEAR

    ALERT   Riverside Gym
      [Severe] Flood Warning, until 2027-01-06T18:00:00-08:00
        Area: North bank
        Urgency: Immediate. Certainty: Observed.
        Message: flood-1 from county@example.org, sent 2027-01-06T08:00:00-08:00
      [Moderate] Aviso de calor, until 2027-01-06T18:00:00-08:00
        Area: El valle
        Urgency: Immediate. Certainty: Observed.
        Language: es-US
        Message: heat-1 from county@example.org, sent 2027-01-06T09:00:00-08:00

    CLEAR   Hilltop Church
      No active alerts.

    Valid messages
      fire.xml: Alert fire-1 from county@example.org, sent 2027-01-06T09:30:00-08:00
        Cancelled by fire-2 from county@example.org, sent 2027-01-06T10:00:00-08:00.
      flood.xml: Alert flood-1 from county@example.org, sent 2027-01-06T08:00:00-08:00
        In force.
      heat.xml: Alert heat-1 from county@example.org, sent 2027-01-06T09:00:00-08:00
        In force.
      stop.xml: Cancel fire-2 from county@example.org, sent 2027-01-06T10:00:00-08:00
        Applied.
    """)
}

test "a message with nothing in the chosen region's language is shown whole" with scenarios {
  fire = alert("fire-1", "09:30", [
    info("en", "Fire Warning", "The hill", hill),
    info("en-US", "Wildfire Warning", "The hill", hill),
    spanish_fire,
  ])

  expect_report(
    "--language en-ca",
    two_shelters,
    [("flood.xml", flood), ("fire.xml", fire)],
    0,
    """
      Shelters at 2027-01-06T12:00:00-08:00: 2 ALERT, 0 REVIEW, 0 CLEAR

      ALERT   Riverside Gym
        [Severe] Flood Warning, until 2027-01-06T18:00:00-08:00
          Area: North bank
          Urgency: Immediate. Certainty: Observed.
          Language: en-CA
          Message: flood-1 from county@example.org, sent 2027-01-06T08:00:00-08:00

      ALERT   Hilltop Church
        [Severe] Aviso de incendio, until 2027-01-06T18:00:00-08:00
          Area: La colina
          Urgency: Immediate. Certainty: Observed.
          Language: es
          Message: fire-1 from county@example.org, sent 2027-01-06T09:30:00-08:00
        [Severe] Fire Warning, until 2027-01-06T18:00:00-08:00
          Area: The hill
          Urgency: Immediate. Certainty: Observed.
          Language: en
          Message: fire-1 from county@example.org, sent 2027-01-06T09:30:00-08:00
        [Severe] Wildfire Warning, until 2027-01-06T18:00:00-08:00
          Area: The hill
          Urgency: Immediate. Certainty: Observed.
          Language: en-US
          Message: fire-1 from county@example.org, sent 2027-01-06T09:30:00-08:00

      Valid messages
        fire.xml: Alert fire-1 from county@example.org, sent 2027-01-06T09:30:00-08:00
          In force.
        flood.xml: Alert flood-1 from county@example.org, sent 2027-01-06T08:00:00-08:00
          In force.
      """,
  )
}

test "a shelter that only the other language warns still gets its alert" with scenarios {
  fire = alert("fire-1", "09:30", [
    info("en-US", "Fire Warning", "North bank", bank),
    info("es", "Aviso de incendio", "Ribera y colina", bank + hill),
  ])

  expect_report("--language en", two_shelters, [("fire.xml", fire)], 0, """
    Shelters at 2027-01-06T12:00:00-08:00: 2 ALERT, 0 REVIEW, 0 CLEAR

    ALERT   Riverside Gym
      [Severe] Fire Warning, until 2027-01-06T18:00:00-08:00
        Area: North bank
        Urgency: Immediate. Certainty: Observed.
        Language: en-US
        Message: fire-1 from county@example.org, sent 2027-01-06T09:30:00-08:00

    ALERT   Hilltop Church
      [Severe] Aviso de incendio, until 2027-01-06T18:00:00-08:00
        Area: Ribera y colina
        Urgency: Immediate. Certainty: Observed.
        Language: es
        Message: fire-1 from county@example.org, sent 2027-01-06T09:30:00-08:00

    Valid messages
      fire.xml: Alert fire-1 from county@example.org, sent 2027-01-06T09:30:00-08:00
        In force.
    """)
}

const yolo = "<geocode><valueName>SAME</valueName><value>006113</value></geocode>"
const spanish_wind = info("es-US", "Viento fuerte", "Condado de Yolo", yolo)

test "what may apply, or may still apply, is in the chosen language" with scenarios {
  shelters = """
    name,latitude,longitude,SAME
    Riverside Gym,38.55,-121.50,006113
    Hilltop Church,38.75,-121.10,006061
    Fairground,38.20,-121.90,
    """
  wind = alert("wind-1", "11:00", [
    info("", "High Wind", "Yolo County", yolo),
    spanish_wind,
    info("est", "Tugev tuul", "Yolo maakond", yolo),
  ])

  messages: List<(Text, Text)> = [
    ("wind.xml", wind),
    ("fire.xml", alert("fire-1", "09:30", [english_fire, spanish_fire])),
    ("stop.xml", cancel_fire("stop-1", "state")),
  ]

  expect_report("--language es", shelters, messages, 1, """
    Shelters at 2027-01-06T12:00:00-08:00: 1 ALERT, 2 REVIEW, 0 CLEAR

    ALERT   Riverside Gym
      [Severe] Viento fuerte, until 2027-01-06T18:00:00-08:00
        Area: Condado de Yolo (by geocode)
        Urgency: Immediate. Certainty: Observed.
        Language: es-US
        Message: wind-1 from county@example.org, sent 2027-01-06T11:00:00-08:00

    REVIEW  Hilltop Church
      May still apply: Aviso de incendio (fire-1 from county@example.org, sent 2027-01-06T09:30:00-08:00), as only another sender ended it.

    REVIEW  Fairground
      May apply: Viento fuerte (wind-1 from county@example.org, sent 2027-01-06T11:00:00-08:00), as this shelter has no SAME code.

    Valid messages
      fire.xml: Alert fire-1 from county@example.org, sent 2027-01-06T09:30:00-08:00
        Cancelled by stop-1 from state@example.org, sent 2027-01-06T10:00:00-08:00.
      stop.xml: Cancel stop-1 from state@example.org, sent 2027-01-06T10:00:00-08:00
        Applied.
      wind.xml: Alert wind-1 from county@example.org, sent 2027-01-06T11:00:00-08:00
        In force.
    """)
}

test "so is what needs review, and a translation is still validated" with scenarios {
  wind = alert("wind-1", "11:00", [info("en-US", "High Wind", "Yolo County", yolo), spanish_wind])
  bad_flood = alert("flood-1", "08:00", [
    info("en-CA", "Flood Warning", "North bank", bank),
    info("fr-CA", "Avertissement d'inondation", "Rive nord", bank).replace("Severe", "Grave"),
  ])

  expect_report(
    "--language en",
    two_shelters,
    [("wind.xml", wind), ("flood.xml", bad_flood)],
    1,
    """
      Shelters at 2027-01-06T12:00:00-08:00: 0 ALERT, 2 REVIEW, 0 CLEAR

      REVIEW  Riverside Gym
        No alert is known to cover it, but see "Needs review".

      REVIEW  Hilltop Church
        No alert is known to cover it, but see "Needs review".

      Needs review (each of these may apply to any shelter)
        [Severe] High Wind, until 2027-01-06T18:00:00-08:00
          Area "Yolo County" has only geocodes (SAME 006113).
          Urgency: Immediate. Certainty: Observed.
          Language: en-US
          Message: wind-1 from county@example.org, sent 2027-01-06T11:00:00-08:00
        File flood.xml was rejected, and may hold a warning.

      Faults
        flood.xml:7:126: <severity> is wrong: "Grave" isn't one of Extreme, Severe, Moderate, Minor, Unknown

      Valid messages
        wind.xml: Alert wind-1 from county@example.org, sent 2027-01-06T11:00:00-08:00
          In force.
      """,
  )
}

test "a \"May apply\" line that's left out doesn't change the exit code" with scenarios {
  shelters = "name,latitude,longitude,SAME\nRiverside Gym,38.55,-121.50,006113"
  fire = alert("fire-1", "09:30", [
    info("en-US", "Fire Warning", "North bank", bank),
    info("es", "Aviso de incendio", "La colina", hill + yolo),
  ])

  expect_report("--language en", shelters, [("fire.xml", fire)], 0, """
    Shelters at 2027-01-06T12:00:00-08:00: 1 ALERT, 0 REVIEW, 0 CLEAR

    ALERT   Riverside Gym
      [Severe] Fire Warning, until 2027-01-06T18:00:00-08:00
        Area: North bank
        Urgency: Immediate. Certainty: Observed.
        Language: en-US
        Message: fire-1 from county@example.org, sent 2027-01-06T09:30:00-08:00

    Valid messages
      fire.xml: Alert fire-1 from county@example.org, sent 2027-01-06T09:30:00-08:00
        In force.
    """)
}
