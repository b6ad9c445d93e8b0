import tasks

const full_bytes: [u8] = embed "../test/data/full.xml"
const full = full_bytes.utf8_lossy()

// The full message, with another text in one element, or without that element.
fn changed(name: Str, text: Str?, document: Str = full) -> Text {
  (before, some(rest)) = document.cut_text("<{name}>") else panic("the sample has that element")
  (_, some(after)) = rest.cut_text("</{name}>") else panic("the sample is well formed")
  if text is some(inner) { "{before}<{name}>{inner}</{name}>{after}" } else { "{before}{after}" }
}

fn faults_in(document: Str) -> Text {
  _ = read(document) catch invalid { return invalid.faults.map(fault => fault.text()).join("\n") }
  ""
}

fn at(clock: Str) -> Moment { values.moment("2027-01-06T{clock}:00-08:00") }

test "every part of a message is read" {
  sender = "county@example.org"
  area = Area {
    description: "The valley",
    polygons: [values.polygon("38,-121 38,-120 39,-120 39,-121 38,-121")],
    circles: [values.circle("37,-120 5")],
    geocodes: [Geocode { scheme: Scheme("SAME"), value: "006109" }],
  }

  info = Info {
    language: "en-GB",
    categories: [:met],
    event: "Flood",
    responses: [:evacuate],
    urgency: :immediate,
    severity: :severe,
    certainty: :observed,
    effective: at("09:30"),
    onset: at("10:00"),
    expires: at("18:00"),
    headline: "Roads & bridges are under water",
    description: "The river is <1 m from the top.",
    instruction: "Go uphill.",
    areas: [area],
  }

  expect read(full_bytes) == Message {
    id: MessageId { sender, identifier: "flood-2", sent: at("09:00") },
    status: :actual,
    kind: :update,
    scope: :public,
    references: [MessageId { sender, identifier: "flood-1", sent: at("08:00") }],
    infos: [info],
  }
}

test "what's left out has CAP's default" {
  expect read(changed("effective", none)).infos[0].effective == at("09:00")
  expect read(changed("expires", none)).infos[0].expires is none
  expect read(changed("polygon", " ")).infos[0].areas[0].polygons.is_empty()
  expect read(changed("references", "")).references.is_empty()
  expect read(changed("certainty", "Very Likely")).infos[0].certainty == :likely
}

test "CAP's words are read as what they mean" {
  statuses = ["Actual", "Exercise", "System", "Test", "Draft"]
  expect statuses.map(word => read(changed("status", word)).status.name).join(" ")
    == "actual exercise system technical_test draft"
  word = each("Alert", "Update", "Cancel", "Ack", "Error")
  expect read(changed("msgType", word)).kind.name == word.lower_ascii()
}

test "a required element can't be left out" {
  name = each(
    "identifier",
    "sender",
    "sent",
    "status",
    "msgType",
    "scope",
    "category",
    "event",
    "urgency",
    "severity",
    "certainty",
    "areaDesc",
  )
  expect faults_in(changed(name, none)).ends_with("has no <{name}>")
}

test "every element that has a form is checked" {
  name = each(
    "identifier",
    "sender",
    "sent",
    "status",
    "msgType",
    "scope",
    "references",
    "language",
    "category",
    "responseType",
    "urgency",
    "severity",
    "certainty",
    "effective",
    "onset",
    "expires",
    "polygon",
    "circle",
    "altitude",
    "ceiling",
  )
  before = full.cut_text("<{name}>").0.lines()
  place = "{before.size}:{before[before.size - 1].size + 1}"
  expect faults_in(changed(name, "no good")).starts_with("{place}: <{name}> is wrong: ")
}

// The element that a line of the sample holds, if it holds all of one.
fn element_on(line: Str) -> Str? {
  name = (try line.trim().strip_prefix("<")).split_in(ascii_set("/> ")).first() else ""
  if line.ends_with("</{name}>") or line.ends_with("<{name}/>") { name } else { none }
}

// These are written from CAP's schema, and not from our copy of it.
const needed = """
  identifier sender sent status msgType scope category event urgency severity certainty areaDesc
  altitude
  """

const repeatable =
  "code category responseType eventCode parameter resource polygon circle geocode Signature"

test "each element may be left out, repeated or moved only as the schema allows" {
  lines = full.lines()
  i = each(0..lines.size)
  name = element_on(lines[i]) else return
  (before, after) = (lines[..i], lines[i + 1..])
  without = faults_in((before + after).join("\n"))
  expect without.is_empty() == not needed.words().has(name)

  twice = faults_in((before + [lines[i], lines[i]] + after).join("\n"))
  again = "{i + 2}:{lines[i].skip(0, " ") + 1}: <{name}> may appear only once"
  expect twice == if repeatable.words().has(name) { "" } else { again }

  if element_on(after[0]) is some(next) and next != name {
    swapped = faults_in((before + [after[0], lines[i]] + after[1..]).join("\n"))
    expect swapped.starts_with("{i + 2}:") and swapped.ends_with("must come before <{next}>")
  }
}

test "a file's faults are listed in order, with their places" {
  document = changed("circle", "37,-120", changed("status", "actual", changed("event", none)))
  expect faults_in(document) == """
    7:3: <status> is wrong: "actual" isn't one of Actual, Exercise, System, Test, Draft
    18:3: <info> has no <event>
    43:7: <circle> is wrong: "37,-120" isn't in the form latitude,longitude radius
    """
}

test "some elements need others" {
  restricted = changed("scope", "Restricted")
  private = changed("scope", "Private")
  expect faults_in(restricted) == "2:1: <alert> needs <restriction>, since its scope is Restricted"
  expect faults_in(private) == "2:1: <alert> needs <addresses>, since its scope is Private"
  expect faults_in(restricted.replace("<restriction/>", "<restriction>Staff</restriction>")) == ""
  expect faults_in(private.replace("<addresses/>", "<addresses>desk</addresses>")) == ""
  expect faults_in(changed("altitude", none))
    == "40:5: <area> needs <altitude>, since it has a <ceiling>"
}

test "a reference names another message, from no later than this one" {
  expect faults_in(changed("references", "county@example.org,a,2027-01-06T17:00:00-00:00")) == ""
  expect faults_in(changed("references", "county@example.org,a,2027-01-06T17:00:01-00:00"))
    == "16:3: <references> names a, which was sent after this message"
  expect faults_in(changed("references", "county@example.org,flood-2,2027-01-06T17:00:00-00:00"))
    == "16:3: <references> names this message itself"
}

test "a warning can't expire before it starts, but a cancellation's times don't matter" {
  backward = changed("expires", "2027-01-06T09:29:59-08:00")
  expect faults_in(backward) == "18:3: <info> has an <expires> that's before its <effective>"
  expect faults_in(changed("msgType", "Cancel", backward)) == ""
}

test "a warning with no effective time can't expire before it's sent" {
  plain = changed("effective", none)
  backward = changed("expires", "2027-01-06T08:59:59-08:00", plain)
  expect faults_in(backward)
    == "18:3: <info> has an <expires> that's before <sent>, and no <effective>"
  expect faults_in(changed("msgType", "Cancel", backward)) == ""
  expect faults_in(changed("expires", "2027-01-06T09:00:00-08:00", plain)) == ""
}

test "an expiry is only compared with the sent time if there's no effective time" {
  past = changed("expires", "2027-01-06T08:00:00-08:00")
  expect faults_in(changed("effective", "2027-01-06T07:00:00-08:00", past)) == ""
  expect not faults_in(changed("effective", "soon", past)).contains("<expires>")
}

test "other documents are refused" {
  expect faults_in("<feed/>") == "1:1: <feed> isn't a CAP message, which starts with <alert>"
  expect faults_in(full.replace("cap:1.2", "cap:1.1")).starts_with("2:1: <alert> isn't CAP 1.2")
}

test "a damaged file is read or refused, without a crash or a hang" (position: u16, byte: u8?) {
  var bytes = copy full_bytes
  index = Int(position) % bytes.size
  if byte is some(new_byte) { bytes[index] = new_byte } else { bytes.truncate(index) }
  fault_count = tasks.isolated(limits: tasks.Limits { cpu: :total(5s), memory: 1 << 28 }, () => {
    _ = read(bytes) catch invalid { return invalid.faults.size }
    0
  })

  if byte is none and index < full.trim_end().size { expect fault_count == 1 }
}
