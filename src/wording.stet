// How the report writes times and the names of messages.
import time
import ./messages { MessageId }

// The moment that was asked about. Every time is shown with the UTC offset that it was given in.
pub data AsOf { now: Moment, offset: time.Offset }

pub fn AsOf.parse(text: Str) -> AsOf? {
  (stamp, offset) = time.Timestamp.parse_zoned(text) catch _ { return none }
  AsOf { now: stamp.moment(), offset }
}

pub fn AsOf.show(self, moment: Moment) -> Text {
  // A UTC offset can carry a valid time just past the years that have four digits.
  if moment.ms() > time.max_millis { return "the start of the year 10000" }
  if moment.ms() < time.min_millis { return "the end of the year -1" }
  time.Timestamp.of(moment).format_with_offset(@offset)
}

pub fn AsOf.name(self, id: MessageId) -> Text {
  "{id.identifier} from {id.sender}, sent {@show(id.sent)}"
}

test "times are shown with the offset that was asked in" {
  as_of = AsOf.parse("2027-01-06T10:00:00-08:00") else panic("that's a valid time")
  expect as_of.show(as_of.now + 15h) == "2027-01-07T01:00:00-08:00"
  expect as_of.show(Moment.from_ms(time.max_millis) + 1h) == "the start of the year 10000"
  expect as_of.show(Moment.from_ms(time.min_millis) - 1h) == "the end of the year -1"
  expect AsOf.parse(each("2027-01-06T10:00:00", "2027-01-06", "now")) is none
}
