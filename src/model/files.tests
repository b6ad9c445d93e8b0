// Writes a generated feed as CAP, and its lists as CSV.
import server/scenarios { write_file }
import ./feeds { Coding, Part, Post, Where, named_by }

fn Coding.area(self, place: Where) -> Text {
  codes = @codes_of(place).map(code => {
    name = "<valueName>{code.column.value_name}</valueName>"
    "<geocode>{name}<value>{code.value.digits}</value></geocode>"
  })

  "<area><areaDesc>{place.name}</areaDesc>{place.shapes}{codes.join("")}</area>"
}

// Saves the lists, with their rows, columns and values forward or backward, and returns the
// options.
pub fn save_lists(coding: Coding, is_backward: Bool) -> Text {
  headings = in_order(coding.header().map(column => ",{column.heading}"), is_backward)
  rows = [("West", -1), ("East", 1)].map(((shelter, longitude)) => {
    cells = coding.header().map(column => {
      ",{in_order(coding.cell(shelter, column).map(value => " {value.digits}"), is_backward)}"
    })

    "{shelter},0,{longitude}{in_order(cells, is_backward)}\n"
  })

  write_file("list", "name,lat,lon{headings}\n{in_order(rows, is_backward)}")
  distant = coding.elsewhere().map(row => {
    star = if row.has_star or row.value is none { "*" } else { "" }
    "{row.column.name},{row.value?.digits else ""}{star}\n"
  })

  write_file("far", in_order(distant, is_backward))
  if distant.is_empty() { "--shelters list" } else { "--shelters list --elsewhere far" }
}

fn in_order(parts: [Text], is_backward: Bool) -> Text {
  if is_backward { parts.reversed().join("") } else { parts.join("") }
}

pub fn stamp(hour: Int) -> Text { "2027-01-06T0{hour}:00:00-00:00" }

fn info(part: Part, event: Str, coding: Coding) -> Text {
  areas = part.places().map(place => coding.area(place))
  categories = part.details.hazard.categories.map(word => "<category>{word}</category>")
  responses = part.details.advice.responses.map(word => "<responseType>{word}</responseType>")
  """
    <info>{part.tongue.element}{categories.join("")}<event>{event}</event>{responses.join("")}
    <urgency>{if part.is_urgent { "Immediate" } else { "Past" }}</urgency>
    <severity>Minor</severity><certainty>Likely</certainty>
    {part.start.map(hour => "<effective>{stamp(hour)}</effective>") else ""}
    {part.end.map(hour => "<expires>{stamp(hour)}</expires>") else ""}
    <instruction>{if part.details.has_instruction { event } else { " " }}</instruction>
    {areas.join("")}</info>
    """
}

pub fn document(number: Int, posts: [Post], coding: Coding) -> Text {
  post = posts[number]
  sent = if post.truth is :real_in_another_zone {
    "2027-01-06T0{post.name.sent + 5}:30:00+05:30"
  } else {
    stamp(post.name.sent)
  }

  named = named_by(post, posts).map(name => "{name.sender},{name.identifier},{stamp(name.sent)}")
  var infos = ""
  for i, part in post.parts() { infos.add(info(part, "event-{number}-{i}", coding)) }
  if post.truth is :broken { infos.add("<info/>") }
  """
    <alert xmlns="urn:oasis:names:tc:emergency:cap:1.2">
    <identifier>{post.name.identifier}</identifier><sender>{post.name.sender}</sender>
    <sent>{sent}</sent><status>{if post.truth is :drill { "Test" } else { "Actual" }}</status>
    <msgType>{["Alert", "Update", "Cancel", "Ack"][Int(post.purpose)]}</msgType>
    <scope>{post.audience.word}</scope>{post.audience.reason}
    <references>{named.join(" ")}</references>{infos}</alert>
    """
}
