// Runs the real command on generated feeds, and compares it with a model that's written from the
// spec and calls none of the program's rules.
import random
import server/scenarios { CommandResult, run_command, write_file }
import ./main as program

type Hour = Int where 0 <= it <= 3
type Sender = county | state
type Identifier = a | b
data Name { sender: Sender, identifier: Identifier, sent: Hour }

// There are two ways to be real, so that more of the generated messages are.
type Truth = real | real_in_another_zone | drill | broken
type Purpose = alert | update | cancel | ack

const west_circle = "<circle>0,-1 5</circle>"
const east_circle = "<circle>0,1 5</circle>"
const far_circle = "<circle>9,9 5</circle>"
const wide_box = "<polygon>-1,-2 -1,2 1,2 1,-2 -1,-2</polygon>"
const far_triangle = "<polygon>8,8 8,9 9,9 8,8</polygon>"
const bow_tie = "<polygon>5,5 9,9 9,5 6,6 5,7 5,5</polygon>"
const geocode = "<geocode><valueName>SAME</valueName><value>1</value></geocode>"

table Where  | xml: Str                      | reaches: Str | is_placed: Bool {
  west       | west_circle                   | "West"       | true
  both       | wide_box                      | "West East"  | true
  elsewhere  | far_circle                    | ""           | true
  two_rings  | "{far_triangle}{wide_box}"    | "West East"  | true
  two_discs  | "{far_circle}{east_circle}"   | "East"       | true
  two_kinds  | "{far_triangle}{west_circle}" | "West"       | true
  unknown    | geocode                       | ""           | false
  part_known | "{east_circle}{geocode}"      | "East"       | false
  crossed    | "{far_triangle}{bow_tie}"     | ""           | false
}

// One <info>, and a message. They have slots, since generated lists this deep stay too short.
data Part { start: Hour?, end: Hour?, slots: [Where?; 3] }
data Post { name: Name, truth: Truth, purpose: Purpose, spares: [Bool; 5], slots: [Part?; 3] }

fn Part.places(self) -> List<Where> { @slots.filter_map(slot => slot) }
fn Post.parts(self) -> List<Part> { @slots.filter_map(slot => slot) }

type Posts = [Post; 5]

fn stamp(hour: Int) -> Text { "2027-01-06T0{hour}:00:00-00:00" }

fn shown(name: Name) -> Text {
  "{name.identifier} from {name.sender}, sent 2027-01-06T0{name.sent}:00:00Z"
}

// A post names every other one that was sent by then, except those that it spares.
fn named_by(post: Post, posts: [Post]) -> List<Name> {
  var names = List<Name>()
  for i, other in posts {
    if other.name != post.name and other.name.sent <= post.name.sent and not post.spares[i] {
      names.push(other.name)
    }
  }

  names
}

fn info(part: Part, event: Str) -> Text {
  areas = part.places().map(place => "<area><areaDesc>{place.name}</areaDesc>{place.xml}</area>")
  """
    <info><category>Met</category><event>{event}</event>
    <urgency>Past</urgency><severity>Minor</severity><certainty>Likely</certainty>
    {part.start.map(hour => "<effective>{stamp(hour)}</effective>") else ""}
    {part.end.map(hour => "<expires>{stamp(hour)}</expires>") else ""}
    {areas.join("")}</info>
    """
}

fn document(number: Int, posts: [Post]) -> Text {
  post = posts[number]
  sent = if post.truth is :real_in_another_zone {
    "2027-01-06T0{post.name.sent + 5}:30:00+05:30"
  } else {
    stamp(post.name.sent)
  }

  named = named_by(post, posts).map(name => "{name.sender},{name.identifier},{stamp(name.sent)}")
  var infos = ""
  for i, part in post.parts() { infos.add(info(part, "event-{number}-{i}")) }
  if post.truth is :broken { infos.add("<info/>") }
  """
    <alert xmlns="urn:oasis:names:tc:emergency:cap:1.2">
    <identifier>{post.name.identifier}</identifier><sender>{post.name.sender}</sender>
    <sent>{sent}</sent><status>{if post.truth is :drill { "Test" } else { "Actual" }}</status>
    <msgType>{["Alert", "Update", "Cancel", "Ack"][Int(post.purpose)]}</msgType><scope>Public</scope>
    <references>{named.join(" ")}</references>{infos}</alert>
    """
}

fn is_invalid(post: Post) -> Bool {
  is_backward = post.parts().any(part => (part.end else 9) < (part.start else post.name.sent))
  post.truth is :broken or (post.purpose is :alert | :update and is_backward)
}

fn is_real(post: Post) -> Bool { not is_invalid(post) and post.truth is not :drill }

// What's been sent, and the hour that's asked about.
data World { posts: List<Post>, now: Hour }

fn World.counts(self, post: Post) -> Bool { is_real(post) and post.name.sent <= @now }

fn World.warns(self, post: Post) -> Bool { @counts(post) and post.purpose is :alert | :update }

fn World.enders_of(self, post: Post) -> List<Post> {
  @posts.filter(other => {
    @counts(other) and other.purpose is :update | :cancel and named_by(other, @posts).has(post.name)
  })
}

fn World.stands(self, post: Post) -> Bool { @warns(post) and @enders_of(post).is_empty() }

// Whether following what ended the post, and what ended that, can lead to a last word.
fn World.has_last_word(self, post: Post, steps: Int = 5) -> Bool {
  enders = @enders_of(post)
  enders.is_empty() or (steps > 0 and enders.any(other => @has_last_word(other, steps - 1)))
}

fn World.is_due(self, post: Post, part: Part) -> Bool {
  (part.start else post.name.sent) <= @now < (part.end else 9)
}

// The event and the places of each info that's in force.
fn World.active(self) -> List<(Text, List<Where>)> {
  var active = List<(Text, List<Where>)>()
  for number, post in @posts {
    for i, part in post.parts() {
      if @stands(post) and @is_due(post, part) {
        active.push(("event-{number}-{i}", part.places()))
      }
    }
  }

  active
}

fn World.alerts_at(self, shelter: Str) -> List<Text> {
  var lines = List<Text>()
  for (event, places) in @active() {
    areas = places.filter(place => place.reaches.contains(shelter))
    if not areas.is_empty() { lines.push(event) }
    for place in areas { lines.push("Area: {place.name}") }
  }

  lines
}

fn World.own_enders_of(self, post: Post) -> List<Post> {
  @enders_of(post).filter(other => other.name.sender == post.name.sender)
}

fn World.is_settled(self, post: Post) -> Bool {
  @own_enders_of(post).any(other => {
    is_early = other.parts().any(part => @now < (part.start else other.name.sent))
    other.purpose is :cancel or not is_early
  })
}

// The line of each info that may still apply, if its places are wanted.
fn World.leftovers(self, is_wanted: fn([Where]) -> Bool) -> List<Text> {
  var lines = List<Text>()
  for number, post in @posts {
    if not @warns(post) or @stands(post) or @is_settled(post) { continue }
    reason = if @own_enders_of(post).is_empty() {
      "only another sender ended it"
    } else {
      "its update hasn't fully taken effect"
    }

    for i, part in post.parts() {
      if @is_due(post, part) and is_wanted(part.places()) {
        lines.push("May still apply: event-{number}-{i} ({shown(post.name)}), as {reason}.")
      }
    }
  }

  lines
}

fn is_unplaced(places: [Where]) -> Bool {
  places.is_empty() or places.any(place => not place.is_placed)
}

fn World.doubts(self, with_bad_files: Bool) -> List<Text> {
  var others = @leftovers(is_unplaced)
  for number, post in @posts {
    name = shown(post.name)
    if with_bad_files and is_invalid(post) {
      others.push_unique("File {number}.xml was rejected, and may hold a warning.")
    }

    if @warns(post) and not @is_settled(post) and post.parts().is_empty() {
      others.push_unique("Message {name}, doesn't say what or where.")
    }

    matters = post.parts().is_empty() or post.parts().any(part => @is_due(post, part))
    if @warns(post) and matters and not @has_last_word(post) {
      others.push_unique("Message {name}, was ended by messages that end each other.")
    }
  }

  unplaced: List<Text> = @active().filter_map(((event, places)) => {
    if is_unplaced(places) { event } else { none }
  })

  unplaced + others.sorted()
}

// Each shelter's heading with its events and their areas, what needs review, and the exit code.
fn World.outline(self, with_bad_files: Bool) -> List<Text> {
  doubts = @doubts(with_bad_files)
  var outline = List<Text>(), exit_code = 0
  for shelter in ["West", "East"] {
    alerts = @alerts_at(shelter)
    leftovers = @leftovers(places => places.any(place => place.reaches.contains(shelter)))
    is_doubtful = doubts.size + leftovers.size > 0
    if is_doubtful { exit_code = 1 }
    label = if alerts.size > 0 { "ALERT " } else if is_doubtful { "REVIEW" } else { "CLEAR " }
    outline.push("{label}  {shelter}")
    outline.append(alerts)
    outline.append(leftovers)
    if label == "ALERT " and doubts.size > 0 { outline.push("Other alerts may apply") }
    if label == "REVIEW" and doubts.size > 0 { outline.push("No alert is known") }
  }

  if doubts.size > 0 { outline.push("Needs review") }
  outline.append(doubts)
  outline.push("exit {exit_code}")
  outline
}

fn outline_of(result: CommandResult) -> List<Text> {
  var outline = result.stdout.lines().filter_map(line => {
    if line.strip_prefix("  [Minor] ") is some(rest) { return "{rest.cut(',').0}" }
    if line.starts_with("  Other alerts may apply") { return "Other alerts may apply" }
    if line.starts_with("  No alert is known") { return "No alert is known" }
    if line.starts_with("Needs review") { return "Needs review" }
    is_kept = ["ALERT", "REVIEW", "CLEAR", "    Area: ", "  May ", "  Message ", "  File "].any(
      start => line.starts_with(start)
    )
    if is_kept { "{line.trim()}" } else { none }
  })

  outline.push("exit {result.exit_code}")
  outline
}

fn check_feed(posts: [Post], seed: u64) {
  scenarios.run(program.main, autostart: false, files: [("list", "West,0,-1\nEast,0,1\n")], () => {
    var files = List<Text>(), real_files = List<Text>(), rng = random.new(seed)
    for number, post in posts {
      write_file("{number}.xml", document(number, posts))
      files.push("{number}.xml")
      if is_real(post) { real_files.push("{number}.xml") }
    }

    for now in 0..=3 {
      world = World { posts, now }
      options = "--at {stamp(now)} --shelters list"
      result = run_command("{options} {files.join(" ")}")
      expect outline_of(result) == world.outline(with_bad_files: true)

      files.push(files[0])
      rng.shuffle(edit files)
      expect run_command("{options} {files.join(" ")}") == result

      // One bad file leaves no shelter clear, which would hide a doubt that's been missed.
      if real_files.is_empty() { continue }
      expect outline_of(run_command("{options} {real_files.join(" ")}"))
        == world.outline(with_bad_files: false)
    }
  })
}

test "the report matches a model, and is the same in any order" (posts: Posts, seed: u64)
    with scenarios {
  check_feed(posts, seed)
}

// Few generated feeds have a loop, so this one is made of real revisions from the same second.
test "so does a burst of updates and cancellations" (posts: Posts, seed: u64) with scenarios {
  burst = posts.map(post => Post {
    ..post,
    name: Name { ..post.name, sent: 1 },
    truth: :real,
    purpose: if post.purpose is :cancel { :cancel } else { :update },
  })

  check_feed(burst, seed)
}

// To leave more endings in doubt, each message here is real and valid, and the first is an alert
// that all the others can name.
test "so do the endings of an alert that never expires" (posts: Posts, seed: u64) with scenarios {
  var story = posts.map(post => Post { ..post, truth: :real })
  for edit post in story {
    for edit slot in post.slots {
      if edit slot is some(part) { part.end = none }
    }
  }

  story[0].purpose = :alert
  story[0].name.sent = 0
  check_feed(story, seed)
}
