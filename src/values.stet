// Reads the text of CAP's elements. As in CAP's schema, space may surround a time, a number or a
// list, but not a name or a code word.
import time
import unicode
import ./decimals
import ./geo { Circle, Point, Radius }
import ./messages { MessageId }
import ./polygons { Polygon }

pub data BadValue { reason: Text }

fn bad(text: Str, reason: Str) -> BadValue {
  shown = if text.char_count() > 80 { "{text.first_chars(80)}…" } else { "{text}" }
  BadValue { reason: "\"{shown}\" {reason}" }
}

pub fn choice<T: Copy>(text: Str, choices: [T], word: fn(T) -> Str) -> T {
  choices.first_where(option => word(option) == text)
    else fail bad(text, "isn't one of {choices.map(option => word(option)).join(", ")}")
}

// A sender or an identifier.
pub fn name(text: Str) -> Text {
  if text.is_empty() { fail BadValue { reason: "it's empty" } }
  if text.char_list().any(c => c.is_space() or c is ',' | '<' | '&') {
    fail bad(text, "can't contain a space, a comma, < or &")
  }

  text
}

const digits = ascii_set("0123456789")

pub fn moment(padded: Str) -> Moment {
  text = padded.trim()
  shape = text.bytes.map(b => if digits.has(b) { '0' } else { b })
  if shape != "0000-00-00T00:00:00-00:00".bytes and shape != "0000-00-00T00:00:00+00:00".bytes {
    fail bad(text, "isn't in the form 2002-05-24T16:49:00-07:00, with -00:00 for UTC")
  }

  date = time.Date.parse(text[..10]) else fail bad(text, "has a date that doesn't exist")
  clock = since_midnight(text[11..19]) else fail bad(text, "has a time that doesn't exist")
  offset = since_midnight("{text[20..]}:00") else fail bad(text, "has an impossible UTC offset")
  if offset > 14h { fail bad(text, "has an impossible UTC offset") }
  local = date.start_of_day() + clock
  if text[19] == '-' { local + offset } else { local - offset }
}

// XML Schema allows 24:00:00 for the end of a day.
fn since_midnight(clock: Str) -> Duration? {
  if clock == "24:00:00" { return 24h }
  Duration.from_ms((try time.TimeOfDay.parse(clock)).ms_since_midnight())
}

pub fn reference(text: Str) -> MessageId {
  [sender, identifier, sent] =
    text.split(',').list() else fail bad(text, "isn't in the form sender,identifier,sent")
  MessageId { sender: name(sender), identifier: name(identifier), sent: moment(sent) }
}

fn point(text: Str) -> Point {
  [latitude, longitude] =
    text.split(',').list() else fail bad(text, "isn't in the form latitude,longitude")
  Point.parse(latitude, longitude) catch e { fail bad(text, "isn't on the map: {e.message}") }
}

pub fn polygon(text: Str) -> Polygon {
  var ring = List<Point>()
  for pair in text.words() {
    corner = point(pair) catch e {
      fail BadValue { reason: "at point {ring.size + 1}, {e.reason}" }
    }

    ring.push(corner)
  }

  if ring.size < 4 {
    fail BadValue { reason: "it needs at least 4 points, but has {ring.size}" }
  }

  if ring.first() != ring.last() {
    fail BadValue { reason: "its last point must repeat its first" }
  }

  Polygon(ring)
}

pub fn circle(text: Str) -> Circle {
  [center, km] =
    text.words().list() else fail bad(text.trim(), "isn't in the form latitude,longitude radius")
  radius = decimals.billionths(km) else fail bad(km, "isn't a radius in kilometers")
  Circle {
    center: point(center),
    radius: Radius.of(radius) else fail bad(km, "is a negative radius"),
  }
}

pub fn check_decimal(text: Str) {
  if not decimals.is_decimal(text.trim()) { fail bad(text, "isn't a decimal number") }
}

pub fn language(padded: Str) -> Text {
  text = padded.trim()
  parts = text.split('-').list()
  is_tag = parts[0].bytes.all(b => b.is_letter())
    and parts.all(
      part => 1 <= part.size <= 8 and part.bytes.all(b => b.is_letter() or b.is_digit())
    )
  if not is_tag { fail bad(text, "isn't a language tag such as en-US") }
  text
}

// Free text, on one line.
pub fn prose(text: Str) -> Text { unicode.words(text).join(" ") }
