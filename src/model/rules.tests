// The model: what the report should say about a generated feed. It's written from the spec, and
// calls none of the program's rules.
import ./feeds {
  AreaKind, ChosenLanguage, Code, Coding, Column, Hour, Info, Message, Name, named_by,
}

// Whether the column has both 01 and 1, so that the list is refused.
pub fn drops_zeros(coding: Coding, column: Column) -> Bool {
  values = coding.cell("West", column) + coding.cell("East", column)
  coding.header().has(column) and values.has(:padded) and values.has(:one)
}

fn Coding.names(self, code: Code, shelter: Str) -> Bool {
  @header().has(code.column) and @cell(shelter, code.column).has(code.value)
}

fn Coding.is_known(self, code: Code) -> Bool {
  @names(code, "West") or @names(code, "East") or @elsewhere().any(row => {
    if row.column != code.column { return false }
    value = row.value else return code.value.is_code
    if not row.has_star { return value == code.value }
    code.value.is_code and (value == code.value or (value is :one and code.value is :twelve))
  })
}

fn Coding.covers(self, place: AreaKind, shelter: Str) -> Bool {
  if place.shapes != "" { return place.reaches.contains(shelter) }
  @codes_of(place).any(code => @names(code, shelter))
}

fn Coding.why_may_apply(self, places: [AreaKind], shelter: Str) -> Text? {
  if places.any(place => @covers(place, shelter)) { return none }
  codes = places.flat_map(place => @codes_of(place))
  if codes.any(code => @names(code, shelter)) {
    return "its geocodes name this shelter, though its shapes don't cover it"
  }

  gaps = @header().filter(column => {
    @cell(shelter, column).is_empty() and codes.any(code => code.column == column)
  })

  "this shelter has no {(try gaps.first()).heading} code"
}

fn Coding.is_unplaced(self, places: [AreaKind]) -> Bool {
  places.is_empty()
    or places.any(place => place is :crossed or @codes_of(place).any(code => not @is_known(code)))
}

fn shown(name: Name) -> Text {
  "{name.identifier} from {name.sender}, sent 2027-01-06T0{name.sent}:00:00Z"
}

fn doubt_line(start: Str, event: Str, message: Message, reason: Str) -> Text {
  mark = if message.audience is :everyone {
    ""
  } else {
    " Not for the public: {message.audience.word}."
  }

  "{start}: {event} ({shown(message.name)}), as {reason}.{mark}"
}

fn Info.start(self, message: Message) -> Int { @effective else message.name.sent }

// An info that never expires outlasts every Hour.
fn Info.end(self) -> Int { @expires else Int.max_value() }

fn is_invalid(message: Message) -> Bool {
  is_backward = message.infos().any(info => info.end() < info.start(message))
  message.truth is :broken or (message.purpose is :alert | :update and is_backward)
}

pub fn is_real(message: Message) -> Bool { not is_invalid(message) and message.truth is not :drill }

// What's been sent, the hour that's asked about, the codes and the reader's language.
pub data World { feed: List<Message>, now: Hour, coding: Coding, chosen: ChosenLanguage }

fn World.counts(self, message: Message) -> Bool { is_real(message) and message.name.sent <= @now }

fn World.warns(self, message: Message) -> Bool {
  @counts(message) and message.purpose is :alert | :update
}

fn World.enders_of(self, message: Message) -> List<Message> {
  @feed.filter(other => {
    @counts(other)
      and other.purpose is :update | :cancel
      and named_by(other, @feed).has(message.name)
  })
}

fn World.stands(self, message: Message) -> Bool {
  @warns(message) and @enders_of(message).is_empty()
}

// Whether following what ended the message, and what ended that, can lead to a last word.
fn World.has_last_word(self, message: Message, steps: Int = 5) -> Bool {
  enders = @enders_of(message)
  enders.is_empty() or (steps > 0 and enders.any(other => @has_last_word(other, steps - 1)))
}

fn World.is_due(self, message: Message, info: Info) -> Bool {
  info.start(message) <= @now < info.end()
}

fn Info.says_as_much(self, other: Info) -> Bool {
  other.details.hazard.categories.all(word => @details.hazard.categories.has(word))
    and other.details.advice.responses.all(word => @details.advice.responses.has(word))
    and (@details.has_instruction or not other.details.has_instruction)
    and @end() >= other.end()
}

// Whether the info translates one in the reader's language, whose places are enough to replace it.
fn World.is_left_out(
  self,
  message: Message,
  info: Info,
  is_enough: fn([AreaKind]) -> Bool,
) -> Bool {
  not info.language.matches.has(@chosen) and message.infos().any(mine => {
    mine.language.matches.has(@chosen)
      and mine.is_urgent == info.is_urgent
      and mine.says_as_much(info)
      and @is_due(message, mine)
      and is_enough(mine.places())
  })
}

fn Coding.may_concern(self, places: [AreaKind], shelter: Str) -> Bool {
  places.any(place => @covers(place, shelter))
    or @why_may_apply(places, shelter) is not none
    or @is_unplaced(places)
}

// The event, the message and the places of each info that's in force, and isn't left out.
fn World.active(self, is_enough: fn([AreaKind]) -> Bool) -> List<(Text, Message, List<AreaKind>)> {
  var active = List<(Text, Message, List<AreaKind>)>()
  for number, message in @feed {
    for i, info in message.infos() {
      if @stands(message)
          and @is_due(message, info)
          and not @is_left_out(message, info, is_enough) {
        active.push(("event-{number}-{i}", message, info.places()))
      }
    }
  }

  active
}

fn World.alerts_at(self, shelter: Str) -> List<Text> {
  var lines = List<Text>()
  for (event, _, places) in @active(mine => mine.any(place => @coding.covers(place, shelter))) {
    areas = places.filter(place => @coding.covers(place, shelter))
    if not areas.is_empty() { lines.push(event) }
    for place in areas {
      lines.push("Area: {place.name}{if place is :codes_only { " (by geocode)" } else { "" }}")
    }
  }

  lines
}

fn World.own_enders_of(self, message: Message) -> List<Message> {
  @enders_of(message).filter(other => other.name.sender == message.name.sender)
}

fn World.is_settled(self, message: Message) -> Bool {
  @own_enders_of(message).any(other => {
    is_early = other.infos().any(info => @now < info.start(other))
    other.purpose is :cancel or not is_early
  })
}

// The line of each info that may still apply, if its places are wanted.
fn World.lingering_lines(
  self,
  is_enough: fn([AreaKind]) -> Bool,
  is_wanted: fn([AreaKind]) -> Bool,
) -> List<Text> {
  var lines = List<Text>()
  for number, message in @feed {
    if not @warns(message) or @stands(message) or @is_settled(message) { continue }
    reason = if @own_enders_of(message).is_empty() {
      "only another sender ended it"
    } else {
      "its update hasn't fully taken effect"
    }

    for i, info in message.infos() {
      if @is_left_out(message, info, is_enough) { continue }
      if @is_due(message, info) and is_wanted(info.places()) {
        lines.push(doubt_line("May still apply", "event-{number}-{i}", message, reason))
      }
    }
  }

  lines
}

fn World.doubts_at(self, shelter: Str) -> List<Text> {
  var lines = @lingering_lines(
    mine => @coding.may_concern(mine, shelter),
    places => {
      places.any(place => @coding.covers(place, shelter))
        or @coding.why_may_apply(places, shelter) is not none
    },
  )

  for (event, message, places) in @active(mine => @coding.may_concern(mine, shelter)) {
    if @coding.why_may_apply(places, shelter) is some(reason) {
      lines.push(doubt_line("May apply", event, message, reason))
    }
  }

  lines.sorted()
}

fn World.review_entries(self, with_bad_files: Bool) -> List<Text> {
  var others =
    @lingering_lines(mine => @coding.is_unplaced(mine), places => @coding.is_unplaced(places))
  for number, message in @feed {
    name = shown(message.name)
    if with_bad_files and is_invalid(message) {
      others.push_unique("File {number}.xml was rejected, and may hold a warning.")
    }

    if @warns(message) and not @is_settled(message) and message.infos().is_empty() {
      others.push_unique("Message {name}, doesn't say what or where.")
    }

    matters = message.infos().is_empty() or message.infos().any(info => @is_due(message, info))
    if @warns(message) and matters and not @has_last_word(message) {
      others.push_unique("Message {name}, was ended by messages that end each other.")
    }
  }

  active = @active(mine => @coding.is_unplaced(mine))
  unplaced: List<Text> = active.filter_map(((event, _, places)) => {
    if @coding.is_unplaced(places) { event } else { none }
  })

  unplaced + others.sorted()
}

// Each shelter's heading with its events and their areas, what needs review, and the exit code.
pub fn World.outline(self, with_bad_files: Bool) -> List<Text> {
  for_review = @review_entries(with_bad_files)
  var outline = List<Text>(), exit_code = 0
  for shelter in ["West", "East"] {
    alerts = @alerts_at(shelter)
    doubts = @doubts_at(shelter)
    is_incomplete = for_review.size + doubts.size > 0
    if is_incomplete { exit_code = 1 }
    label = if alerts.size > 0 { "ALERT " } else if is_incomplete { "REVIEW" } else { "CLEAR " }
    outline.push("{label}  {shelter}")
    outline.append(alerts)
    outline.append(doubts)
    if label == "ALERT " and for_review.size > 0 { outline.push("Other alerts may apply") }
    if label == "REVIEW" and for_review.size > 0 { outline.push("No alert is known") }
  }

  if for_review.size > 0 { outline.push("Needs review") }
  outline.append(for_review)
  outline.push("exit {exit_code}")
  outline
}
