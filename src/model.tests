// Runs the real command on generated feeds, and compares it with a model that's written from the
// spec and calls none of the program's rules.
import random
import server/scenarios { run_command, write_file }
import ./main as program

type Hour = Int where 0 <= it <= 3
type Sender = county | state
type Identifier = a | b
data Name { sender: Sender, identifier: Identifier, sent: Hour }

// There are two ways to be real, so that more of the generated messages are.
type Truth = real | real_in_another_zone | drill | broken
type Purpose = alert | update | cancel | ack

table Where | xml: Str                                       | reaches: Str {
  west      | "<circle>0,-1 5</circle>"                      | "West"
  both      | "<polygon>-1,-2 -1,2 1,2 1,-2 -1,-2</polygon>" | "West East"
  unknown   | "<geocode><valueName>SAME</valueName><value>1</value></geocode>" | ""
}

// A post names every earlier one, except those whose identifier it spares.
data Post {
  name: Name,
  truth: Truth,
  purpose: Purpose,
  spares: Identifier?,
  start: Hour?,
  end: Hour?,
  place: Where,
}

type Posts = [Post; 5]

fn stamp(hour: Int) -> Text { "2027-01-06T0{hour}:00:00-00:00" }

// Same-second references have their own tests, so these only name strictly earlier messages.
fn named_by(post: Post, posts: [Post]) -> List<Name> {
  names = posts.map(other => other.name)
  names.filter(name => name.sent < post.name.sent and name.identifier != post.spares)
}

fn document(post: Post, event: Str, named: [Name]) -> Text {
  sent = if post.truth is :real_in_another_zone {
    "2027-01-06T0{post.name.sent + 5}:30:00+05:30"
  } else {
    stamp(post.name.sent)
  }

  references = named.map(name => "{name.sender},{name.identifier},{stamp(name.sent)}").join(" ")
  """
    <alert xmlns="urn:oasis:names:tc:emergency:cap:1.2">
    <identifier>{post.name.identifier}</identifier><sender>{post.name.sender}</sender>
    <sent>{sent}</sent><status>{if post.truth is :drill { "Test" } else { "Actual" }}</status>
    <msgType>{["Alert", "Update", "Cancel", "Ack"][Int(post.purpose)]}</msgType><scope>Public</scope>
    <references>{references}</references>
    <info><category>{if post.truth is :broken { "Odd" } else { "Met" }}</category>
    <event>{event}</event><urgency>Past</urgency><severity>Minor</severity>
    <certainty>Likely</certainty>
    {post.start.map(hour => "<effective>{stamp(hour)}</effective>") else ""}
    {post.end.map(hour => "<expires>{stamp(hour)}</expires>") else ""}
    <area><areaDesc>Here</areaDesc>{post.place.xml}</area></info></alert>
    """
}

fn is_invalid(post: Post) -> Bool {
  post.truth is :broken
    or (post.purpose is :alert | :update and (post.end else 9) < (post.start else 0))
}

fn counts(post: Post, now: Hour) -> Bool {
  not is_invalid(post) and post.truth is not :drill and post.name.sent <= now
}

fn is_active(post: Post, posts: [Post], now: Hour) -> Bool {
  is_ended = posts.any(other => {
    counts(other, now)
      and other.purpose is :update | :cancel
      and named_by(other, posts).has(post.name)
  })

  counts(post, now)
    and post.purpose is :alert | :update
    and not is_ended
    and (post.start else post.name.sent) <= now < (post.end else 9)
}

// Each shelter's heading, and the events under it.
fn expected_outline(posts: [Post], now: Hour) -> List<Text> {
  is_unsure =
    posts.any(post => is_invalid(post) or (post.place is :unknown and is_active(post, posts, now)))
  var outline = List<Text>()
  for shelter in ["West", "East"] {
    var events = List<Text>()
    for i, post in posts {
      if is_active(post, posts, now) and post.place.reaches.contains(shelter) {
        events.push("event-{i}")
      }
    }

    label = if events.size > 0 { "ALERT " } else if is_unsure { "REVIEW" } else { "CLEAR " }
    outline.push("{label}  {shelter}")
    outline.append(events)
  }

  outline
}

fn outline_of(report: Str) -> List<Text> {
  report.cut_text("\nNeeds review").0.lines().filter_map(line => {
    if line.strip_prefix("  [Minor] ") is some(rest) { return "{rest.cut(',').0}" }
    if line.ends_with("West") or line.ends_with("East") { "{line}" } else { none }
  })
}

test "the report matches a model, and is the same in any order" (posts: Posts, seed: u64)
    with scenarios {
  scenarios.run(program.main, autostart: false, files: [("list", "West,0,-1\nEast,0,1\n")], () => {
    var files = List<Text>(), rng = random.new(seed)
    for i, post in posts {
      write_file("{i}.xml", document(post, "event-{i}", named_by(post, posts)))
      files.push("{i}.xml")
    }

    for now in 0..=3 {
      options = "--at {stamp(now)} --shelters list"
      result = run_command("{options} {files.join(" ")}")
      expect outline_of(result.stdout) == expected_outline(posts, now)

      files.push(files[0])
      rng.shuffle(edit files)
      expect run_command("{options} {files.join(" ")}") == result
    }
  })
}
