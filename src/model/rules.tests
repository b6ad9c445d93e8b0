// The model: what the report should say about a generated feed. It's written from the spec, and
// calls none of the program's rules.
import ./feeds { Choice, Code, Coding, Column, Hour, Name, Part, Post, Where, named_by }

// Whether the column has both 01 and 1, so that the list is refused.
pub fn drops_zeros(coding: Coding, column: Column) -> Bool {
  values = coding.cell("West", column) + coding.cell("East", column)
  coding.header().has(column) and values.has(:padded) and values.has(:one)
}

fn Coding.names(self, code: Code, shelter: Str) -> Bool {
  @header().has(code.column) and @cell(shelter, code.column).has(code.value)
}

fn Coding.is_known(self, code: Code) -> Bool {
  @names(code, "West") or @names(code, "East") or @elsewhere().any(row => {
    if row.column != code.column { return false }
    value = row.value else return code.value.is_code
    if not row.has_star { return value == code.value }
    code.value.is_code and (value == code.value or (value is :one and code.value is :twelve))
  })
}

fn Coding.covers(self, place: Where, shelter: Str) -> Bool {
  if place.shapes != "" { return place.reaches.contains(shelter) }
  @codes_of(place).any(code => @names(code, shelter))
}

fn Coding.why_may_apply(self, places: [Where], shelter: Str) -> Text? {
  if places.any(place => @covers(place, shelter)) { return none }
  codes = places.flat_map(place => @codes_of(place))
  if codes.any(code => @names(code, shelter)) {
    return "its geocodes name this shelter, though its shapes don't cover it"
  }

  gaps = @header().filter(column => {
    @cell(shelter, column).is_empty() and codes.any(code => code.column == column)
  })

  "this shelter has no {(try gaps.first()).heading} code"
}

fn Coding.is_unplaced(self, places: [Where]) -> Bool {
  places.is_empty()
    or places.any(place => place is :crossed or @codes_of(place).any(code => not @is_known(code)))
}

fn shown(name: Name) -> Text {
  "{name.identifier} from {name.sender}, sent 2027-01-06T0{name.sent}:00:00Z"
}

fn doubt_line(start: Str, event: Str, post: Post, reason: Str) -> Text {
  mark = if post.audience is :everyone { "" } else { " Not for the public: {post.audience.word}." }
  "{start}: {event} ({shown(post.name)}), as {reason}.{mark}"
}

fn is_invalid(post: Post) -> Bool {
  is_backward = post.parts().any(part => (part.end else 9) < (part.start else post.name.sent))
  post.truth is :broken or (post.purpose is :alert | :update and is_backward)
}

pub fn is_real(post: Post) -> Bool { not is_invalid(post) and post.truth is not :drill }

// What's been sent, the hour that's asked about, the codes and the reader's language.
pub data World { posts: List<Post>, now: Hour, coding: Coding, choice: Choice }

fn World.counts(self, post: Post) -> Bool { is_real(post) and post.name.sent <= @now }

fn World.warns(self, post: Post) -> Bool { @counts(post) and post.purpose is :alert | :update }

fn World.enders_of(self, post: Post) -> List<Post> {
  @posts.filter(other => {
    @counts(other) and other.purpose is :update | :cancel and named_by(other, @posts).has(post.name)
  })
}

fn World.stands(self, post: Post) -> Bool { @warns(post) and @enders_of(post).is_empty() }

// Whether following what ended the post, and what ended that, can lead to a last word.
fn World.has_last_word(self, post: Post, steps: Int = 5) -> Bool {
  enders = @enders_of(post)
  enders.is_empty() or (steps > 0 and enders.any(other => @has_last_word(other, steps - 1)))
}

fn World.is_due(self, post: Post, part: Part) -> Bool {
  (part.start else post.name.sent) <= @now < (part.end else 9)
}

fn Part.says_as_much(self, other: Part) -> Bool {
  other.details.hazard.categories.all(word => @details.hazard.categories.has(word))
    and other.details.advice.responses.all(word => @details.advice.responses.has(word))
    and (@details.has_instruction or not other.details.has_instruction)
    and (@end else 9) >= (other.end else 9)
}

// Whether the part translates one in the reader's language, whose places make it needless.
fn World.is_left_out(self, post: Post, part: Part, is_enough: fn([Where]) -> Bool) -> Bool {
  not part.tongue.is_under.has(@choice) and post.parts().any(mine => {
    mine.tongue.is_under.has(@choice)
      and mine.is_urgent == part.is_urgent
      and mine.says_as_much(part)
      and @is_due(post, mine)
      and is_enough(mine.places())
  })
}

fn Coding.may_concern(self, places: [Where], shelter: Str) -> Bool {
  places.any(place => @covers(place, shelter))
    or @why_may_apply(places, shelter) is not none
    or @is_unplaced(places)
}

// The event, the message and the places of each info that's in force, and isn't left out.
fn World.active(self, is_enough: fn([Where]) -> Bool) -> List<(Text, Post, List<Where>)> {
  var active = List<(Text, Post, List<Where>)>()
  for number, post in @posts {
    for i, part in post.parts() {
      if @stands(post) and @is_due(post, part) and not @is_left_out(post, part, is_enough) {
        active.push(("event-{number}-{i}", post, part.places()))
      }
    }
  }

  active
}

fn World.alerts_at(self, shelter: Str) -> List<Text> {
  var lines = List<Text>()
  for (event, _, places) in @active(mine => mine.any(place => @coding.covers(place, shelter))) {
    areas = places.filter(place => @coding.covers(place, shelter))
    if not areas.is_empty() { lines.push(event) }
    for place in areas {
      lines.push("Area: {place.name}{if place is :codes_only { " (by geocode)" } else { "" }}")
    }
  }

  lines
}

fn World.own_enders_of(self, post: Post) -> List<Post> {
  @enders_of(post).filter(other => other.name.sender == post.name.sender)
}

fn World.is_settled(self, post: Post) -> Bool {
  @own_enders_of(post).any(other => {
    is_early = other.parts().any(part => @now < (part.start else other.name.sent))
    other.purpose is :cancel or not is_early
  })
}

// The line of each info that may still apply, if its places are wanted.
fn World.leftovers(
  self,
  is_enough: fn([Where]) -> Bool,
  is_wanted: fn([Where]) -> Bool,
) -> List<Text> {
  var lines = List<Text>()
  for number, post in @posts {
    if not @warns(post) or @stands(post) or @is_settled(post) { continue }
    reason = if @own_enders_of(post).is_empty() {
      "only another sender ended it"
    } else {
      "its update hasn't fully taken effect"
    }

    for i, part in post.parts() {
      if @is_left_out(post, part, is_enough) { continue }
      if @is_due(post, part) and is_wanted(part.places()) {
        lines.push(doubt_line("May still apply", "event-{number}-{i}", post, reason))
      }
    }
  }

  lines
}

fn World.maybes_at(self, shelter: Str) -> List<Text> {
  var lines = @leftovers(
    mine => @coding.may_concern(mine, shelter),
    places => {
      places.any(place => @coding.covers(place, shelter))
        or @coding.why_may_apply(places, shelter) is not none
    },
  )

  for (event, post, places) in @active(mine => @coding.may_concern(mine, shelter)) {
    if @coding.why_may_apply(places, shelter) is some(reason) {
      lines.push(doubt_line("May apply", event, post, reason))
    }
  }

  lines.sorted()
}

fn World.doubts(self, with_bad_files: Bool) -> List<Text> {
  var others = @leftovers(mine => @coding.is_unplaced(mine), places => @coding.is_unplaced(places))
  for number, post in @posts {
    name = shown(post.name)
    if with_bad_files and is_invalid(post) {
      others.push_unique("File {number}.xml was rejected, and may hold a warning.")
    }

    if @warns(post) and not @is_settled(post) and post.parts().is_empty() {
      others.push_unique("Message {name}, doesn't say what or where.")
    }

    matters = post.parts().is_empty() or post.parts().any(part => @is_due(post, part))
    if @warns(post) and matters and not @has_last_word(post) {
      others.push_unique("Message {name}, was ended by messages that end each other.")
    }
  }

  active = @active(mine => @coding.is_unplaced(mine))
  unplaced: List<Text> = active.filter_map(((event, _, places)) => {
    if @coding.is_unplaced(places) { event } else { none }
  })

  unplaced + others.sorted()
}

// Each shelter's heading with its events and their areas, what needs review, and the exit code.
pub fn World.outline(self, with_bad_files: Bool) -> List<Text> {
  doubts = @doubts(with_bad_files)
  var outline = List<Text>(), exit_code = 0
  for shelter in ["West", "East"] {
    alerts = @alerts_at(shelter)
    maybes = @maybes_at(shelter)
    is_doubtful = doubts.size + maybes.size > 0
    if is_doubtful { exit_code = 1 }
    label = if alerts.size > 0 { "ALERT " } else if is_doubtful { "REVIEW" } else { "CLEAR " }
    outline.push("{label}  {shelter}")
    outline.append(alerts)
    outline.append(maybes)
    if label == "ALERT " and doubts.size > 0 { outline.push("Other alerts may apply") }
    if label == "REVIEW" and doubts.size > 0 { outline.push("No alert is known") }
  }

  if doubts.size > 0 { outline.push("Needs review") }
  outline.append(doubts)
  outline.push("exit {exit_code}")
  outline
}
