// Runs the real command on generated feeds, and compares it with a model that's written from the
// spec and calls none of the program's rules.
import random
import server/scenarios { CommandResult, run_command, write_file }
import ./main as program

type Hour = Int where 0 <= it <= 3
type Sender = county | state
type Identifier = a | b
data Name { sender: Sender, identifier: Identifier, sent: Hour }

// There are two ways to be real, so that more of the generated messages are.
type Truth = real | real_in_another_zone | drill | broken
type Purpose = alert | update | cancel | ack

const west_circle = "<circle>0,-1 5</circle>"
const east_circle = "<circle>0,1 5</circle>"
const far_circle = "<circle>9,9 5</circle>"
const wide_box = "<polygon>-1,-2 -1,2 1,2 1,-2 -1,-2</polygon>"
const far_triangle = "<polygon>8,8 8,9 9,9 8,8</polygon>"
const bow_tie = "<polygon>5,5 9,9 9,5 6,6 5,7 5,5</polygon>"

// `is_coded` says whether it always has the geocode SAME 1.
table Where  | shapes: Str                   | reaches: Str | is_coded: Bool {
  west       | west_circle                   | "West"       | false
  both       | wide_box                      | "West East"  | false
  elsewhere  | far_circle                    | ""           | false
  two_rings  | "{far_triangle}{wide_box}"    | "West East"  | false
  two_discs  | "{far_circle}{east_circle}"   | "East"       | false
  two_kinds  | "{far_triangle}{west_circle}" | "West"       | false
  codes_only | ""                            | ""           | true
  coded_disc | east_circle                   | "East"       | true
  crossed    | "{far_triangle}{bow_tie}"     | ""           | false
}

table Column | heading: Str | value_name: Str {
  same       | "Same"       | "SAME"
  ugc        | "UGC"        | "Ugc"
}

// Only a code can be listed in a cell, so the other comes last.
table Value | digits: Str | is_code: Bool {
  one       | "1"         | true
  twelve    | "12"        | true
  padded    | "01"        | true
  pair      | "1 12"      | false
}

data Code { column: Column, value: Value }

// A row of --elsewhere. One with no value is just a *.
data Distant { column: Column, value: Value?, has_star: Bool }

// The codes in play. `ticks` says what's listed, by shelter, column and value, and `added` has
// further geocodes for each kind of Where. By default, the list has three columns.
data Coding {
  columns: [Column?; 2] = [none; 2],
  ticks: [[[Bool; 3]; 2]; 2] = [[[false; 3]; 2]; 2],
  distant: [Distant?; 3] = [none; 3],
  added: [[Code?; 2]; 9] = [[none; 2]; 9],
}

fn Coding.header(self) -> List<Column> { Set.of(@columns.filter_map(slot => slot)).keys() }

fn Coding.cell(self, shelter: Str, column: Column) -> List<Value> {
  row = if shelter == "West" { 0 } else { 1 }
  Value.all.filter(value => value.is_code and @ticks[row][Int(column)][Int(value)])
}

// Whether the column has both 01 and 1, so that the list is refused.
fn Coding.drops_zeros(self, column: Column) -> Bool {
  values = @cell("West", column) + @cell("East", column)
  @header().has(column) and values.has(:padded) and values.has(:one)
}

fn Coding.elsewhere(self) -> List<Distant> {
  @distant.filter_map(slot => slot).filter(row => @header().has(row.column))
}

fn Coding.codes_of(self, place: Where) -> List<Code> {
  var codes = @added[Int(place)].filter_map(slot => slot)
  if place.is_coded { codes.push(Code { column: :same, value: :one }) }
  codes
}

fn Coding.names(self, code: Code, shelter: Str) -> Bool {
  @header().has(code.column) and @cell(shelter, code.column).has(code.value)
}

fn Coding.is_known(self, code: Code) -> Bool {
  @names(code, "West") or @names(code, "East") or @elsewhere().any(row => {
    if row.column != code.column { return false }
    value = row.value else return code.value.is_code
    if not row.has_star { return value == code.value }
    code.value.is_code and (value == code.value or (value is :one and code.value is :twelve))
  })
}

fn Coding.covers(self, place: Where, shelter: Str) -> Bool {
  if place.shapes != "" { return place.reaches.contains(shelter) }
  @codes_of(place).any(code => @names(code, shelter))
}

fn Coding.why_may_apply(self, places: [Where], shelter: Str) -> Text? {
  if places.any(place => @covers(place, shelter)) { return none }
  codes = places.flat_map(place => @codes_of(place))
  if codes.any(code => @names(code, shelter)) {
    return "its geocodes name this shelter, though its shapes don't cover it"
  }

  gaps = @header().filter(column => {
    @cell(shelter, column).is_empty() and codes.any(code => code.column == column)
  })

  "this shelter has no {(try gaps.first()).heading} code"
}

fn Coding.is_unplaced(self, places: [Where]) -> Bool {
  places.is_empty()
    or places.any(place => place is :crossed or @codes_of(place).any(code => not @is_known(code)))
}

fn Coding.area(self, place: Where) -> Text {
  codes = @codes_of(place).map(code => {
    name = "<valueName>{code.column.value_name}</valueName>"
    "<geocode>{name}<value>{code.value.digits}</value></geocode>"
  })

  "<area><areaDesc>{place.name}</areaDesc>{place.shapes}{codes.join("")}</area>"
}

// Saves the lists, with their rows, columns and values forward or backward, and returns the
// options.
fn Coding.save(self, is_backward: Bool) -> Text {
  headings = in_order(@header().map(column => ",{column.heading}"), is_backward)
  rows = [("West", -1), ("East", 1)].map(((shelter, longitude)) => {
    cells = @header().map(column => {
      ",{in_order(@cell(shelter, column).map(value => " {value.digits}"), is_backward)}"
    })

    "{shelter},0,{longitude}{in_order(cells, is_backward)}\n"
  })

  write_file("list", "name,lat,lon{headings}\n{in_order(rows, is_backward)}")
  distant = @elsewhere().map(row => {
    star = if row.has_star or row.value is none { "*" } else { "" }
    "{row.column.name},{row.value?.digits else ""}{star}\n"
  })

  write_file("far", in_order(distant, is_backward))
  if distant.is_empty() { "--shelters list" } else { "--shelters list --elsewhere far" }
}

fn in_order(parts: [Text], is_backward: Bool) -> Text {
  if is_backward { parts.reversed().join("") } else { parts.join("") }
}

table Audience | word: Str    | reason: Str {
  everyone     | "Public"     | ""
  staff        | "Restricted" | "<restriction>Staff</restriction>"
  wardens      | "Private"    | "<addresses>wardens</addresses>"
}

// An info's language. `is_under` has each Choice that it's in.
table Tongue | element: Str                 | is_under: List<Choice> {
  unmarked   | ""                           | [:english]
  canadian   | "<language>EN-ca</language>" | [:english, :canadian]
  spanish    | "<language>es</language>"    | [:spanish]
  estonian   | "<language>est</language>"   | []
}

table Choice | option: Str {
  no_choice  | ""
  english    | "--language en"
  canadian   | "--language en-CA"
  spanish    | "--language ES"
}

table Hazard | categories: List<Text> {
  weather    | ["Met"]
  leak       | ["CBRNE"]
  both       | ["CBRNE", "Met", "CBRNE"]
}

table Advice | responses: List<Text> {
  silent     | []
  stay       | ["Shelter"]
  leave      | ["Evacuate"]
  either     | ["Evacuate", "Shelter"]
}

data Details { hazard: Hazard = :weather, advice: Advice = :silent, has_instruction: Bool = false }

// One <info>, and a message. They have slots, since generated lists this deep stay too short.
data Part {
  start: Hour?,
  end: Hour?,
  slots: [Where?; 3],
  tongue: Tongue = :unmarked,
  is_urgent: Bool = false,
  details: Details = Details {},
}

data Post {
  name: Name,
  truth: Truth,
  purpose: Purpose,
  spares: [Bool; 5],
  slots: [Part?; 3],
  audience: Audience = :everyone,
}

fn Part.places(self) -> List<Where> { @slots.filter_map(slot => slot) }
fn Post.parts(self) -> List<Part> { @slots.filter_map(slot => slot) }

type Posts = [Post; 5]

fn stamp(hour: Int) -> Text { "2027-01-06T0{hour}:00:00-00:00" }

fn shown(name: Name) -> Text {
  "{name.identifier} from {name.sender}, sent 2027-01-06T0{name.sent}:00:00Z"
}

fn doubt_line(start: Str, event: Str, post: Post, reason: Str) -> Text {
  mark = if post.audience is :everyone { "" } else { " Not for the public: {post.audience.word}." }
  "{start}: {event} ({shown(post.name)}), as {reason}.{mark}"
}

// A post names every other one that was sent by then, except those that it spares.
fn named_by(post: Post, posts: [Post]) -> List<Name> {
  var names = List<Name>()
  for i, other in posts {
    if other.name != post.name and other.name.sent <= post.name.sent and not post.spares[i] {
      names.push(other.name)
    }
  }

  names
}

fn info(part: Part, event: Str, coding: Coding) -> Text {
  areas = part.places().map(place => coding.area(place))
  categories = part.details.hazard.categories.map(word => "<category>{word}</category>")
  responses = part.details.advice.responses.map(word => "<responseType>{word}</responseType>")
  """
    <info>{part.tongue.element}{categories.join("")}<event>{event}</event>{responses.join("")}
    <urgency>{if part.is_urgent { "Immediate" } else { "Past" }}</urgency>
    <severity>Minor</severity><certainty>Likely</certainty>
    {part.start.map(hour => "<effective>{stamp(hour)}</effective>") else ""}
    {part.end.map(hour => "<expires>{stamp(hour)}</expires>") else ""}
    <instruction>{if part.details.has_instruction { event } else { " " }}</instruction>
    {areas.join("")}</info>
    """
}

fn document(number: Int, posts: [Post], coding: Coding) -> Text {
  post = posts[number]
  sent = if post.truth is :real_in_another_zone {
    "2027-01-06T0{post.name.sent + 5}:30:00+05:30"
  } else {
    stamp(post.name.sent)
  }

  named = named_by(post, posts).map(name => "{name.sender},{name.identifier},{stamp(name.sent)}")
  var infos = ""
  for i, part in post.parts() { infos.add(info(part, "event-{number}-{i}", coding)) }
  if post.truth is :broken { infos.add("<info/>") }
  """
    <alert xmlns="urn:oasis:names:tc:emergency:cap:1.2">
    <identifier>{post.name.identifier}</identifier><sender>{post.name.sender}</sender>
    <sent>{sent}</sent><status>{if post.truth is :drill { "Test" } else { "Actual" }}</status>
    <msgType>{["Alert", "Update", "Cancel", "Ack"][Int(post.purpose)]}</msgType>
    <scope>{post.audience.word}</scope>{post.audience.reason}
    <references>{named.join(" ")}</references>{infos}</alert>
    """
}

fn is_invalid(post: Post) -> Bool {
  is_backward = post.parts().any(part => (part.end else 9) < (part.start else post.name.sent))
  post.truth is :broken or (post.purpose is :alert | :update and is_backward)
}

fn is_real(post: Post) -> Bool { not is_invalid(post) and post.truth is not :drill }

// What's been sent, the hour that's asked about, the codes and the reader's language.
data World { posts: List<Post>, now: Hour, coding: Coding, choice: Choice }

fn World.counts(self, post: Post) -> Bool { is_real(post) and post.name.sent <= @now }

fn World.warns(self, post: Post) -> Bool { @counts(post) and post.purpose is :alert | :update }

fn World.enders_of(self, post: Post) -> List<Post> {
  @posts.filter(other => {
    @counts(other) and other.purpose is :update | :cancel and named_by(other, @posts).has(post.name)
  })
}

fn World.stands(self, post: Post) -> Bool { @warns(post) and @enders_of(post).is_empty() }

// Whether following what ended the post, and what ended that, can lead to a last word.
fn World.has_last_word(self, post: Post, steps: Int = 5) -> Bool {
  enders = @enders_of(post)
  enders.is_empty() or (steps > 0 and enders.any(other => @has_last_word(other, steps - 1)))
}

fn World.is_due(self, post: Post, part: Part) -> Bool {
  (part.start else post.name.sent) <= @now < (part.end else 9)
}

fn Part.says_as_much(self, other: Part) -> Bool {
  other.details.hazard.categories.all(word => @details.hazard.categories.has(word))
    and other.details.advice.responses.all(word => @details.advice.responses.has(word))
    and (@details.has_instruction or not other.details.has_instruction)
    and (@end else 9) >= (other.end else 9)
}

// Whether the part translates one in the reader's language, whose places make it needless.
fn World.is_left_out(self, post: Post, part: Part, is_enough: fn([Where]) -> Bool) -> Bool {
  not part.tongue.is_under.has(@choice) and post.parts().any(mine => {
    mine.tongue.is_under.has(@choice)
      and mine.is_urgent == part.is_urgent
      and mine.says_as_much(part)
      and @is_due(post, mine)
      and is_enough(mine.places())
  })
}

fn Coding.may_concern(self, places: [Where], shelter: Str) -> Bool {
  places.any(place => @covers(place, shelter))
    or @why_may_apply(places, shelter) is not none
    or @is_unplaced(places)
}

// The event, the message and the places of each info that's in force, and isn't left out.
fn World.active(self, is_enough: fn([Where]) -> Bool) -> List<(Text, Post, List<Where>)> {
  var active = List<(Text, Post, List<Where>)>()
  for number, post in @posts {
    for i, part in post.parts() {
      if @stands(post) and @is_due(post, part) and not @is_left_out(post, part, is_enough) {
        active.push(("event-{number}-{i}", post, part.places()))
      }
    }
  }

  active
}

fn World.alerts_at(self, shelter: Str) -> List<Text> {
  var lines = List<Text>()
  for (event, _, places) in @active(mine => mine.any(place => @coding.covers(place, shelter))) {
    areas = places.filter(place => @coding.covers(place, shelter))
    if not areas.is_empty() { lines.push(event) }
    for place in areas {
      lines.push("Area: {place.name}{if place is :codes_only { " (by geocode)" } else { "" }}")
    }
  }

  lines
}

fn World.own_enders_of(self, post: Post) -> List<Post> {
  @enders_of(post).filter(other => other.name.sender == post.name.sender)
}

fn World.is_settled(self, post: Post) -> Bool {
  @own_enders_of(post).any(other => {
    is_early = other.parts().any(part => @now < (part.start else other.name.sent))
    other.purpose is :cancel or not is_early
  })
}

// The line of each info that may still apply, if its places are wanted.
fn World.leftovers(
  self,
  is_enough: fn([Where]) -> Bool,
  is_wanted: fn([Where]) -> Bool,
) -> List<Text> {
  var lines = List<Text>()
  for number, post in @posts {
    if not @warns(post) or @stands(post) or @is_settled(post) { continue }
    reason = if @own_enders_of(post).is_empty() {
      "only another sender ended it"
    } else {
      "its update hasn't fully taken effect"
    }

    for i, part in post.parts() {
      if @is_left_out(post, part, is_enough) { continue }
      if @is_due(post, part) and is_wanted(part.places()) {
        lines.push(doubt_line("May still apply", "event-{number}-{i}", post, reason))
      }
    }
  }

  lines
}

fn World.maybes_at(self, shelter: Str) -> List<Text> {
  var lines = @leftovers(
    mine => @coding.may_concern(mine, shelter),
    places => {
      places.any(place => @coding.covers(place, shelter))
        or @coding.why_may_apply(places, shelter) is not none
    },
  )

  for (event, post, places) in @active(mine => @coding.may_concern(mine, shelter)) {
    if @coding.why_may_apply(places, shelter) is some(reason) {
      lines.push(doubt_line("May apply", event, post, reason))
    }
  }

  lines.sorted()
}

fn World.doubts(self, with_bad_files: Bool) -> List<Text> {
  var others = @leftovers(mine => @coding.is_unplaced(mine), places => @coding.is_unplaced(places))
  for number, post in @posts {
    name = shown(post.name)
    if with_bad_files and is_invalid(post) {
      others.push_unique("File {number}.xml was rejected, and may hold a warning.")
    }

    if @warns(post) and not @is_settled(post) and post.parts().is_empty() {
      others.push_unique("Message {name}, doesn't say what or where.")
    }

    matters = post.parts().is_empty() or post.parts().any(part => @is_due(post, part))
    if @warns(post) and matters and not @has_last_word(post) {
      others.push_unique("Message {name}, was ended by messages that end each other.")
    }
  }

  active = @active(mine => @coding.is_unplaced(mine))
  unplaced: List<Text> = active.filter_map(((event, _, places)) => {
    if @coding.is_unplaced(places) { event } else { none }
  })

  unplaced + others.sorted()
}

// Each shelter's heading with its events and their areas, what needs review, and the exit code.
fn World.outline(self, with_bad_files: Bool) -> List<Text> {
  doubts = @doubts(with_bad_files)
  var outline = List<Text>(), exit_code = 0
  for shelter in ["West", "East"] {
    alerts = @alerts_at(shelter)
    maybes = @maybes_at(shelter)
    is_doubtful = doubts.size + maybes.size > 0
    if is_doubtful { exit_code = 1 }
    label = if alerts.size > 0 { "ALERT " } else if is_doubtful { "REVIEW" } else { "CLEAR " }
    outline.push("{label}  {shelter}")
    outline.append(alerts)
    outline.append(maybes)
    if label == "ALERT " and doubts.size > 0 { outline.push("Other alerts may apply") }
    if label == "REVIEW" and doubts.size > 0 { outline.push("No alert is known") }
  }

  if doubts.size > 0 { outline.push("Needs review") }
  outline.append(doubts)
  outline.push("exit {exit_code}")
  outline
}

fn outline_of(result: CommandResult) -> List<Text> {
  var outline = result.stdout.lines().filter_map(line => {
    if line.strip_prefix("  [Minor] ") is some(rest) { return "{rest.cut(',').0}" }
    if line.starts_with("  Other alerts may apply") { return "Other alerts may apply" }
    if line.starts_with("  No alert is known") { return "No alert is known" }
    if line.starts_with("Needs review") { return "Needs review" }
    is_kept = ["ALERT", "REVIEW", "CLEAR", "    Area: ", "  May ", "  Message ", "  File "].any(
      start => line.starts_with(start)
    )
    if is_kept { "{line.trim()}" } else { none }
  })

  outline.push("exit {result.exit_code}")
  outline
}

fn labels_of(result: CommandResult) -> List<Text> {
  outline_of(result).filter(line => line.cut(' ').0 is "ALERT" | "REVIEW" | "CLEAR").sorted()
}

// "Faults" and "Valid messages".
fn last_sections(result: CommandResult) -> List<Text> {
  lines = result.stdout.lines()
  start =
    lines.find_where(line => line is "Faults" | "Valid messages") else panic("each file is in one")
  lines[start..].map(line => "{line}")
}

// Whatever part of the report has a warning's event, that entry says so if it isn't public.
fn check_marks(result: CommandResult, posts: [Post]) {
  for entry in result.stdout.replace("\n    ", " ").lines() {
    for number, post in posts {
      if not entry.contains("event-{number}-") { continue }
      expect entry.contains("Not for the public: {post.audience.word}")
        == (post.audience is not :everyone)
    }
  }
}

// Expects a list to be refused for as long as it drops zeros, and returns one that doesn't.
fn mended(take coding: Coding) -> Coding {
  for column in Column.all {
    if not coding.drops_zeros(column) { continue }
    for is_backward in [false, true] {
      result = run_command("--at {stamp(0)} {coding.save(is_backward)} 0.xml")
      expect result.exit_code == 2 and result.stdout == ""
      expect result.stderr.contains(`is "01" with leading zeros dropped`)
    }

    for edit row in coding.ticks { row[Int(column)][Int(Value.padded)] = false }
  }

  coding
}

fn check_feed(posts: [Post], seed: u64, drawn: Coding = Coding {}, choice: Choice = :no_choice) {
  scenarios.run(program.main, autostart: false, () => {
    coding = mended(drawn)
    var files = List<Text>(), real_files = List<Text>(), rng = random.new(seed)
    for number, post in posts {
      write_file("{number}.xml", document(number, posts, coding))
      files.push("{number}.xml")
      if is_real(post) { real_files.push("{number}.xml") }
    }

    for now in 0..=3 {
      world = World { posts, now, coding, choice }
      backward = "--at {stamp(now)} {coding.save(is_backward: true)}"
      in_every_language = run_command("{backward} {files.join(" ")}")
      options = "--at {stamp(now)} {coding.save(is_backward: false)} {choice.option}"
      result = run_command("{options} {files.join(" ")}")
      check_marks(result, posts)
      expect outline_of(result) == world.outline(with_bad_files: true)
      expect labels_of(result) == labels_of(in_every_language)
      expect last_sections(result) == last_sections(in_every_language)

      files.push(files[0])
      rng.shuffle(edit files)
      expect run_command("{options} {files.join(" ")}") == result

      // One bad file leaves no shelter clear, which would hide a doubt that's been missed.
      if real_files.is_empty() { continue }
      expect outline_of(run_command("{options} {real_files.join(" ")}"))
        == world.outline(with_bad_files: false)
    }
  })
}

test "the report matches a model, and is the same in any order" (posts: Posts, seed: u64)
    with scenarios {
  check_feed(posts, seed)
}

// Few generated feeds have a loop, so this one is made of real revisions from the same second.
test "so does a burst of updates and cancellations" (posts: Posts, seed: u64) with scenarios {
  burst = posts.map(post => Post {
    ..post,
    name: Name { ..post.name, sent: 1 },
    truth: :real,
    purpose: if post.purpose is :cancel { :cancel } else { :update },
  })

  check_feed(burst, seed)
}

// To leave more endings in doubt, each message here is real and valid, and the first is an alert
// that all the others can name.
test "so do the endings of an alert that never expires" (posts: Posts, seed: u64) with scenarios {
  var story = posts.map(post => Post { ..post, truth: :real })
  for edit post in story {
    for edit slot in post.slots {
      if edit slot is some(part) { part.end = none }
    }
  }

  story[0].purpose = :alert
  story[0].name.sent = 0
  check_feed(story, seed)
}

test "so does a list with codes" (posts: Posts, seed: u64, coding: Coding) with scenarios {
  check_feed(posts, seed, coding)
}

test "so does a feed in one language" (posts: Posts, seed: u64, coding: Coding, choice: Choice)
    with scenarios {
  check_feed(posts, seed, coding, choice)
}

// An alert from hour 0, which another sender cancels at hour 2.
fn doubtfully_ended(slots: [Part?; 3]) -> List<Post> {
  alert = Post {
    name: Name { sender: :county, identifier: :a, sent: 0 },
    truth: :real,
    purpose: :alert,
    spares: [false; 5],
    slots,
  }

  [
    alert,
    Post { ..alert, name: Name { sender: :state, identifier: :b, sent: 2 }, purpose: :cancel },
  ]
}

// Few generated messages have translations that are in effect together, so this one always does.
test "so does one warning in three languages" (
  places: [[Where?; 3]; 3],
  coding: Coding,
  choice: Choice,
) with scenarios {
  parts = [Tongue.unmarked, :canadian, :spanish].map(tongue => {
    Part { start: none, end: 3, slots: places[Int(tongue)], tongue }
  })

  check_feed(doubtfully_ended([parts[0], parts[1], parts[2]]), 0, coding, choice)
}

// With two infos in English, one may say as much as the Spanish while only the other is in place.
test "so do three infos that say more or less than each other" (
  places: [Where; 3],
  details: [Details; 3],
  ends: [Hour?; 3],
) with scenarios {
  parts = [Tongue.unmarked, :canadian, :spanish].map(tongue => {
    i = Int(tongue)
    Part { start: none, end: ends[i], slots: [places[i], none, none], tongue, details: details[i] }
  })

  check_feed(doubtfully_ended([parts[0], parts[1], parts[2]]), 0, choice: each(:english, :spanish))
}

// Most feeds have some doubt about every shelter. With one info, only the codes decide who's clear.
test "so does one warning with codes" (slots: [Where?; 3], coding: Coding) with scenarios {
  check_feed(doubtfully_ended([Part { start: none, end: 3, slots }, none, none]), 0, coding)
}

test "so does one that isn't public" (place: Where, coding: Coding) with scenarios {
  var posts =
    doubtfully_ended([Part { start: none, end: 3, slots: [place, none, none] }, none, none])
  posts[0].audience = each(:staff, :wardens)
  check_feed(posts, 0, coding)
}
