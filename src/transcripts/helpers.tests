// The tests in this folder compare whole reports from the real command, byte for byte. These
// helpers write their messages and run the command.
import server/scenarios { CommandResult, run_command, write_file }
import ../main as program

// A time such as "09:30", on the day that the tests are about.
pub fn stamp(clock: Str) -> Text { "2027-01-06T{clock}:00-08:00" }

fn element(name: Str, text: Str?) -> Text { text.map(inner => "<{name}>{inner}</{name}>") else "" }

fn elements(name: Str, words: Str) -> Text {
  words.words().map(word => element(name, word)).join("")
}

pub fn circle(text: Str) -> Text { element("circle", text) }
pub fn polygon(text: Str) -> Text { element("polygon", text) }

pub fn geocode(scheme: Str, value: Str) -> Text {
  element("geocode", element("valueName", scheme) + element("value", value))
}

pub fn area(description: Str, places: Str = "") -> Text {
  element("area", element("areaDesc", description) + places)
}

pub const gym = "Gym,38.55,-121.50\n"
pub const gym_and_church = "{gym}Church,38.75,-121.10\n"
pub const around_gym = circle("38.55,-121.50 5")
pub const north_bank = area("North bank", around_gym)
pub const yolo_code = geocode("SAME", "006113")

// An element is left out if it's none. Spaces separate the categories, and the responses.
pub fn info(
  event: Str,
  areas: Str = north_bank,
  language: Str? = none,
  categories: Str = "Met",
  responses: Str = "",
  urgency: Str = "Immediate",
  severity: Str = "Severe",
  certainty: Str = "Observed",
  effective: Str? = none,
  onset: Str? = none,
  expires: Str? = stamp("18:00"),
  description: Str? = none,
  instruction: Str? = none,
) -> Text {
  details = [
    element("language", language),
    elements("category", categories),
    element("event", event),
    elements("responseType", responses),
    element("urgency", urgency),
    element("severity", severity),
    element("certainty", certainty),
    element("effective", effective),
    element("onset", onset),
    element("expires", expires),
    element("description", description),
    element("instruction", instruction),
  ]

  "<info>{details.join("")}\n{areas}</info>\n"
}

// How one message names another that the county sent.
pub fn reference(identifier: Str, sent: Str) -> Text {
  "county@example.org,{identifier},{stamp(sent)}"
}

pub fn message(
  kind: Str,
  identifier: Str,
  sent: Str,
  infos: [Text] = [],
  references: Str? = none,
  sender: Str = "county",
  status: Str = "Actual",
  scope: Str = "<scope>Public</scope>",
) -> Text {
  """
    <alert xmlns="urn:oasis:names:tc:emergency:cap:1.2">
    <identifier>{identifier}</identifier><sender>{sender}@example.org</sender><sent>{stamp(sent)}</sent>
    <status>{status}</status><msgType>{kind}</msgType>{scope}{element("references", references)}
    {infos.join("")}</alert>
    """
}

// A file's name and its text.
pub type File = (Text, Text)

// Names the messages a.xml, b.xml and so on.
pub fn lettered(messages: [Text]) -> List<File> {
  List.filled_by(messages.size, i => ("{Char(u8('a' + i))}.xml", messages[i]))
}

// Runs the command on the files, both forward and backward, and expects one result from both.
pub fn run(
  files: [File],
  shelters: Str = gym,
  at: Str = stamp("10:00"),
  language: Str? = none,
  elsewhere: Str? = none,
) -> CommandResult {
  var options = "--at {at} --shelters shelters.csv", result = CommandResult {}
  if language is some(tag) { options.add(" --language {tag}") }
  if elsewhere is not none { options.add(" --elsewhere elsewhere.csv") }
  scenarios.run(program.main, autostart: false, () => {
    write_file("shelters.csv", shelters)
    if elsewhere is some(rows) { write_file("elsewhere.csv", rows) }
    for (name, text) in files { write_file(name, text) }
    names = files.map(file => file.0)
    result = run_command("{options} {names.join(" ")}")
    expect run_command("{options} {names.reversed().join(" ")}") == result
  })

  result
}

pub fn report(exit_code: u8, stdout: Str) -> CommandResult {
  CommandResult { exit_code, stdout: "{stdout}\n" }
}

pub fn refusal(reason: Str) -> CommandResult {
  CommandResult { exit_code: 2, stderr: "shelter-alerts: {reason}\n" }
}
