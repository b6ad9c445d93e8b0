// Runs the real command on generated feeds, and compares its reports with the model's.
import random
import server/scenarios { CommandResult, run_command, write_file }
import ../main as program
import ./feeds {
  Choice, Coding, Column, Details, Hour, Name, Part, Post, Posts, Tongue, Value, Where,
}
import ./files { document, save_lists, stamp }
import ./rules { World, drops_zeros, is_real }

fn outline_of(result: CommandResult) -> List<Text> {
  var outline = result.stdout.lines().filter_map(line => {
    if line.strip_prefix("  [Minor] ") is some(rest) { return "{rest.cut(',').0}" }
    if line.starts_with("  Other alerts may apply") { return "Other alerts may apply" }
    if line.starts_with("  No alert is known") { return "No alert is known" }
    if line.starts_with("Needs review") { return "Needs review" }
    is_kept = ["ALERT", "REVIEW", "CLEAR", "    Area: ", "  May ", "  Message ", "  File "].any(
      start => line.starts_with(start)
    )
    if is_kept { "{line.trim()}" } else { none }
  })

  outline.push("exit {result.exit_code}")
  outline
}

fn labels_of(result: CommandResult) -> List<Text> {
  outline_of(result).filter(line => line.cut(' ').0 is "ALERT" | "REVIEW" | "CLEAR").sorted()
}

// "Faults" and "Valid messages".
fn last_sections(result: CommandResult) -> List<Text> {
  lines = result.stdout.lines()
  start =
    lines.find_where(line => line is "Faults" | "Valid messages") else panic("each file is in one")
  lines[start..].map(line => "{line}")
}

// Whatever part of the report has a warning's event, that entry says so if it isn't public.
fn check_marks(result: CommandResult, posts: [Post]) {
  for entry in result.stdout.replace("\n    ", " ").lines() {
    for number, post in posts {
      if not entry.contains("event-{number}-") { continue }
      expect entry.contains("Not for the public: {post.audience.word}")
        == (post.audience is not :everyone)
    }
  }
}

// Expects a list to be refused for as long as it drops zeros, and returns one that doesn't.
fn mended(take coding: Coding) -> Coding {
  for column in Column.all {
    if not drops_zeros(coding, column) { continue }
    for is_backward in [false, true] {
      result = run_command("--at {stamp(0)} {save_lists(coding, is_backward)} 0.xml")
      expect result.exit_code == 2 and result.stdout == ""
      expect result.stderr.contains(`is "01" with leading zeros dropped`)
    }

    for edit row in coding.ticks { row[Int(column)][Int(Value.padded)] = false }
  }

  coding
}

fn check_feed(posts: [Post], seed: u64, drawn: Coding = Coding {}, choice: Choice = :no_choice) {
  scenarios.run(program.main, autostart: false, () => {
    coding = mended(drawn)
    var files = List<Text>(), real_files = List<Text>(), rng = random.new(seed)
    for number, post in posts {
      write_file("{number}.xml", document(number, posts, coding))
      files.push("{number}.xml")
      if is_real(post) { real_files.push("{number}.xml") }
    }

    for now in 0..=3 {
      world = World { posts, now, coding, choice }
      backward = "--at {stamp(now)} {save_lists(coding, is_backward: true)}"
      in_every_language = run_command("{backward} {files.join(" ")}")
      options = "--at {stamp(now)} {save_lists(coding, is_backward: false)} {choice.option}"
      result = run_command("{options} {files.join(" ")}")
      check_marks(result, posts)
      expect outline_of(result) == world.outline(with_bad_files: true)
      expect labels_of(result) == labels_of(in_every_language)
      expect last_sections(result) == last_sections(in_every_language)

      files.push(files[0])
      rng.shuffle(edit files)
      expect run_command("{options} {files.join(" ")}") == result

      // One bad file leaves no shelter clear, which would hide a doubt that's been missed.
      if real_files.is_empty() { continue }
      expect outline_of(run_command("{options} {real_files.join(" ")}"))
        == world.outline(with_bad_files: false)
    }
  })
}

test "the report matches a model, and is the same in any order" (posts: Posts, seed: u64)
    with scenarios {
  check_feed(posts, seed)
}

// Few generated feeds have a loop, so this one is made of real revisions from the same second.
test "so does a burst of updates and cancellations" (posts: Posts, seed: u64) with scenarios {
  burst = posts.map(post => Post {
    ..post,
    name: Name { ..post.name, sent: 1 },
    truth: :real,
    purpose: if post.purpose is :cancel { :cancel } else { :update },
  })

  check_feed(burst, seed)
}

// To leave more endings in doubt, each message here is real and valid, and the first is an alert
// that all the others can name.
test "so do the endings of an alert that never expires" (posts: Posts, seed: u64) with scenarios {
  var story = posts.map(post => Post { ..post, truth: :real })
  for edit post in story {
    for edit slot in post.slots {
      if edit slot is some(part) { part.end = none }
    }
  }

  story[0].purpose = :alert
  story[0].name.sent = 0
  check_feed(story, seed)
}

test "so does a list with codes" (posts: Posts, seed: u64, coding: Coding) with scenarios {
  check_feed(posts, seed, coding)
}

test "so does a feed in one language" (posts: Posts, seed: u64, coding: Coding, choice: Choice)
    with scenarios {
  check_feed(posts, seed, coding, choice)
}

// An alert from hour 0, which another sender cancels at hour 2.
fn doubtfully_ended(slots: [Part?; 3]) -> List<Post> {
  alert = Post {
    name: Name { sender: :county, identifier: :a, sent: 0 },
    truth: :real,
    purpose: :alert,
    spares: [false; 5],
    slots,
  }

  [
    alert,
    Post { ..alert, name: Name { sender: :state, identifier: :b, sent: 2 }, purpose: :cancel },
  ]
}

// Few generated messages have translations that are in effect together, so this one always does.
test "so does one warning in three languages" (
  places: [[Where?; 3]; 3],
  coding: Coding,
  choice: Choice,
) with scenarios {
  parts = [Tongue.unmarked, :canadian, :spanish].map(tongue => {
    Part { start: none, end: 3, slots: places[Int(tongue)], tongue }
  })

  check_feed(doubtfully_ended([parts[0], parts[1], parts[2]]), 0, coding, choice)
}

// With two infos in English, one may say as much as the Spanish while only the other is in place.
test "so do three infos that say more or less than each other" (
  places: [Where; 3],
  details: [Details; 3],
  ends: [Hour?; 3],
) with scenarios {
  parts = [Tongue.unmarked, :canadian, :spanish].map(tongue => {
    i = Int(tongue)
    Part { start: none, end: ends[i], slots: [places[i], none, none], tongue, details: details[i] }
  })

  check_feed(doubtfully_ended([parts[0], parts[1], parts[2]]), 0, choice: each(:english, :spanish))
}

// Most feeds have some doubt about every shelter. With one info, only the codes decide who's clear.
test "so does one warning with codes" (slots: [Where?; 3], coding: Coding) with scenarios {
  check_feed(doubtfully_ended([Part { start: none, end: 3, slots }, none, none]), 0, coding)
}

test "so does one that isn't public" (place: Where, coding: Coding) with scenarios {
  var posts =
    doubtfully_ended([Part { start: none, end: 3, slots: [place, none, none] }, none, none])
  posts[0].audience = each(:staff, :wardens)
  check_feed(posts, 0, coding)
}
