// Writes a generated feed as CAP, and its lists as CSV.
import server/scenarios { write_file }
import ./feeds { AreaKind, Coding, Info, Message, named_by }

fn Coding.area_element(self, place: AreaKind) -> Text {
  codes = @codes_of(place).map(code => {
    name = "<valueName>{code.column.value_name}</valueName>"
    "<geocode>{name}<value>{code.value.digits}</value></geocode>"
  })

  "<area><areaDesc>{place.name}</areaDesc>{place.shapes}{codes.join("")}</area>"
}

// Saves the lists, with their rows, columns and values forward or backward, and returns the
// options.
pub fn save_lists(coding: Coding, is_backward: Bool) -> Text {
  headings = in_order(coding.header().map(column => ",{column.heading}"), is_backward)
  rows = [("West", -1), ("East", 1)].map(((shelter, longitude)) => {
    cells = coding.header().map(column => {
      ",{in_order(coding.cell(shelter, column).map(value => " {value.digits}"), is_backward)}"
    })

    "{shelter},0,{longitude}{in_order(cells, is_backward)}\n"
  })

  write_file("list", "name,lat,lon{headings}\n{in_order(rows, is_backward)}")
  elsewhere = coding.elsewhere().map(row => {
    star = if row.has_star or row.value is none { "*" } else { "" }
    "{row.column.name},{row.value?.digits else ""}{star}\n"
  })

  write_file("far", in_order(elsewhere, is_backward))
  if elsewhere.is_empty() { "--shelters list" } else { "--shelters list --elsewhere far" }
}

fn in_order(pieces: [Text], is_backward: Bool) -> Text {
  if is_backward { pieces.reversed().join("") } else { pieces.join("") }
}

pub fn stamp(hour: Int) -> Text { "2027-01-06T0{hour}:00:00-00:00" }

fn info_element(info: Info, event: Str, coding: Coding) -> Text {
  areas = info.places().map(place => coding.area_element(place))
  categories = info.details.hazard.categories.map(word => "<category>{word}</category>")
  responses = info.details.advice.responses.map(word => "<responseType>{word}</responseType>")
  """
    <info>{info.language.element}{categories.join("")}<event>{event}</event>{responses.join("")}
    <urgency>{if info.is_urgent { "Immediate" } else { "Past" }}</urgency>
    <severity>Minor</severity><certainty>Likely</certainty>
    {info.effective.map(hour => "<effective>{stamp(hour)}</effective>") else ""}
    {info.expires.map(hour => "<expires>{stamp(hour)}</expires>") else ""}
    <instruction>{if info.details.has_instruction { event } else { " " }}</instruction>
    {areas.join("")}</info>
    """
}

pub fn document(number: Int, feed: [Message], coding: Coding) -> Text {
  message = feed[number]
  sent = if message.truth is :real_in_another_zone {
    "2027-01-06T0{message.name.sent + 5}:30:00+05:30"
  } else {
    stamp(message.name.sent)
  }

  named = named_by(message, feed).map(name => "{name.sender},{name.identifier},{stamp(name.sent)}")
  var infos = ""
  for i, info in message.infos() { infos.add(info_element(info, "event-{number}-{i}", coding)) }
  if message.truth is :broken { infos.add("<info/>") }
  """
    <alert xmlns="urn:oasis:names:tc:emergency:cap:1.2">
    <identifier>{message.name.identifier}</identifier><sender>{message.name.sender}</sender>
    <sent>{sent}</sent><status>{if message.truth is :drill { "Test" } else { "Actual" }}</status>
    <msgType>{["Alert", "Update", "Cancel", "Ack"][Int(message.purpose)]}</msgType>
    <scope>{message.audience.word}</scope>{message.audience.reason}
    <references>{named.join(" ")}</references>{infos}</alert>
    """
}
