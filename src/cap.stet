// Validates a CAP 1.2 file. It gives either a Message or a list of faults, so an invalid message
// can't reach the rules.
import unicode
import ./encodings
import ./faults { Fault }
import ./geocodes { Geocode, Scheme }
import ./messages {
  Area, Category, Certainty, Info, Kind, Message, MessageId, Response, Scope, Severity, Status,
  Urgency,
}
import ./namespaces
import ./schema { cap_namespace, is_cap }
import ./values { BadValue, choice }
import ./xml { Element }

pub data Invalid { faults: List<Fault> }

pub fn read(bytes: [u8]) -> Message fails Invalid {
  // Such a warning would never be shown, yet as an update it would end the one before it.
  claim if succeeds and result.kind.warns {
    every info in result.infos { not ends_before_it_starts(info) }
  }

  root = read_alert(bytes) catch fault { fail Invalid { faults: [fault] } }
  var reader = Reader {}
  schema.check(root, edit reader.faults)
  message = reader.message(root)
  if not reader.faults.is_empty() {
    reader.faults.sort_by(fault => (fault.position.line, fault.position.column))
    fail Invalid { faults: reader.faults }
  }

  message else panic("a required value is only missing if a fault was recorded")
}

spec fn ends_before_it_starts(info: Info) -> Bool {
  info.expires is some(end) and end < info.effective
}

fn read_alert(bytes: [u8]) -> Element {
  var root = xml.parse(encodings.decode(bytes))
  namespaces.resolve(edit root)
  if root.name != "alert" {
    fail root.fault("isn't a CAP message, which starts with <alert>")
  }

  if root.namespace.value != cap_namespace {
    fail root.fault(
      "isn't CAP 1.2: its namespace is \"{root.namespace.value}\", and not {cap_namespace}"
    )
  }

  root
}

// Each method goes on past a fault, but some faults hide others. A shape gets only its first, and
// references are only compared with a message whose identifier, sender and time could be read.
type Reader { faults: List<Fault> = [] }
  claim every method { @faults.size >= old @faults.size }

fn Reader.message(edit self, alert: Element) -> Message? {
  claim if @faults.is_empty() and result is some(message) and message.kind.warns {
    every info in message.infos { not ends_before_it_starts(info) }
  }

  identifier = @one(alert, "identifier", values.name)
  sender = @one(alert, "sender", values.name)
  sent = @one(alert, "sent", values.moment)
  status = @one(alert, "status", text => choice(text, Status.all, option => option.word))
  kind = @one(alert, "msgType", text => choice(text, Kind.all, option => option.word))
  scope = @one(alert, "scope", text => choice(text, Scope.all, option => option.word))
  if scope is some(:restricted) {
    @needs(alert, "restriction", "since its scope is Restricted")
  }

  if scope is some(:private) { @needs(alert, "addresses", "since its scope is Private") }

  references = @references(alert)
  warns = kind?.warns else false
  infos = children(alert, "info").filter_map(info => @info(info, sent, warns))
  id = MessageId { sender: try sender, identifier: try identifier, sent: try sent }
  @check_earlier(alert, references, id)
  Message { id, status: try status, kind: try kind, scope: try scope, references, infos }
}

fn Reader.references(edit self, alert: Element) -> List<MessageId> {
  element = child(alert, "references") else return []
  element.text.words().filter_map(word => @attempt(element, () => values.reference(word)))
}

fn Reader.check_earlier(edit self, alert: Element, references: [MessageId], own: MessageId) {
  element = child(alert, "references") else return
  for id in references {
    if id == own { @faults.push(element.fault("names this message itself")) }
    if id.sent > own.sent {
      @faults.push(element.fault("names {id.identifier}, which was sent after this message"))
    }
  }
}

fn Reader.needs(edit self, parent: Element, name: Str, reason: Str) {
  if prose(parent, name).is_empty() { @faults.push(parent.fault("needs <{name}>, {reason}")) }
}

fn Reader.info(edit self, info: Element, sent: Moment?, warns: Bool) -> Info? {
  claim if warns and result is some(found) and ends_before_it_starts(found) { @faults.size > 0 }

  language = @all_but_blank(info, "language", values.language).first()
  categories = @all(info, "category", text => choice(text, Category.all, option => option.word))
  responses = @all(info, "responseType", text => choice(text, Response.all, option => option.word))
  urgency = @one(info, "urgency", text => choice(text, Urgency.all, option => option.word))
  severity = @one(info, "severity", text => choice(text, Severity.all, option => option.word))
  certainty = @one(info, "certainty", read_certainty)
  has_effective = child(info, "effective") is not none
  effective = if has_effective { @one(info, "effective", values.moment) } else { sent }
  onset = @one(info, "onset", values.moment)
  expires = @one(info, "expires", values.moment)

  // Such a warning could never be in force, so one of its times is probably a slip.
  if warns and effective is some(start) and expires is some(end) and end < start {
    source = if has_effective { "its <effective>" } else { "<sent>, and no <effective>" }
    @faults.push(info.fault("has an <expires> that's before {source}"))
  }

  areas = children(info, "area").map(area => @area(area))
  Info {
    language,
    categories,
    event: prose(info, "event"),
    responses,
    urgency: try urgency,
    severity: try severity,
    certainty: try certainty,
    effective: try effective,
    onset,
    expires,
    headline: prose(info, "headline"),
    description: prose(info, "description"),
    instruction: prose(info, "instruction"),
    areas,
  }
}

// CAP 1.2 asks readers to take CAP 1.0's "Very Likely" as "Likely".
fn read_certainty(text: Str) -> Certainty {
  if text == "Very Likely" { :likely } else { choice(text, Certainty.all, option => option.word) }
}

fn Reader.area(edit self, area: Element) -> Area {
  _ = @one(area, "altitude", values.check_decimal)
  _ = @one(area, "ceiling", values.check_decimal)
  if child(area, "ceiling") is not none { @needs(area, "altitude", "since it has a <ceiling>") }
  Area {
    description: prose(area, "areaDesc"),
    polygons: @all_but_blank(area, "polygon", values.polygon),
    circles: @all_but_blank(area, "circle", values.circle),
    geocodes: children(area, "geocode").map(code => {
      Geocode { scheme: Scheme(trimmed(code, "valueName")), value: trimmed(code, "value") }
    }),
  }
}

fn Reader.attempt<T>(edit self, element: Element, parse: fn() -> T fails BadValue) -> T? {
  parse() catch e {
    @faults.push(element.fault("is wrong: {e.reason}"))
    return none
  }
}

fn Reader.one<T>(edit self, parent: Element, name: Str, parse: fn(Str) -> T fails BadValue) -> T? {
  element = try child(parent, name)
  @attempt(element, () => parse(element.text))
}

fn Reader.all<T: Owned>(
  edit self,
  parent: Element,
  name: Str,
  parse: fn(Str) -> T fails BadValue,
) -> List<T> {
  children(parent, name).filter_map(element => @attempt(element, () => parse(element.text)))
}

// CAP lets these elements be empty, which is the same as leaving them out.
fn Reader.all_but_blank<T: Owned>(
  edit self,
  parent: Element,
  name: Str,
  parse: fn(Str) -> T fails BadValue,
) -> List<T> {
  children(parent, name).filter_map(element => {
    if element.text.is_blank() { none } else { @attempt(element, () => parse(element.text)) }
  })
}

fn child(parent: Element, name: Str) -> read Element? {
  from parent

  parent.children.first_where(element => is_cap(element, name))
}

fn children(parent: Element, name: Str) -> List<read Element> {
  from parent

  var found = List<read Element>()
  for element in parent.children {
    if is_cap(element, name) { found.push(element) }
  }

  found
}

fn prose(parent: Element, name: Str) -> Text { values.prose(child(parent, name)?.text else "") }

fn trimmed(parent: Element, name: Str) -> Text { unicode.trim(child(parent, name)?.text else "") }
