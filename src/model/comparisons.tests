// Runs the real command on generated feeds, and compares its reports with the model's.
import random
import server/scenarios { CommandResult, run_command, write_file }
import ../main as program
import ./feeds {
  AreaKind, ChosenLanguage, Coding, Column, Details, Feed, Hour, Info, InfoLanguage, Message, Name,
  Value,
}
import ./files { document, save_lists, stamp }
import ./rules { World, drops_zeros, is_real }

fn outline_of(result: CommandResult) -> List<Text> {
  var outline = result.stdout.lines().filter_map(line => {
    if line.strip_prefix("  [Minor] ") is some(rest) { return "{rest.cut(',').0}" }
    if line.starts_with("  Other alerts may apply") { return "Other alerts may apply" }
    if line.starts_with("  No alert is known") { return "No alert is known" }
    if line.starts_with("Needs review") { return "Needs review" }
    is_kept = ["ALERT", "REVIEW", "CLEAR", "    Area: ", "  May ", "  Message ", "  File "].any(
      start => line.starts_with(start)
    )
    if is_kept { "{line.trim()}" } else { none }
  })

  outline.push("exit {result.exit_code}")
  outline
}

fn labels_of(result: CommandResult) -> List<Text> {
  outline_of(result).filter(line => line.cut(' ').0 is "ALERT" | "REVIEW" | "CLEAR").sorted()
}

// "Faults" and "Valid messages".
fn last_sections(result: CommandResult) -> List<Text> {
  lines = result.stdout.lines()
  start =
    lines.find_where(line => line is "Faults" | "Valid messages") else panic("each file is in one")
  lines[start..].map(line => "{line}")
}

// Whatever part of the report has a warning's event, that entry says so if it isn't public.
fn check_marks(result: CommandResult, feed: [Message]) {
  for entry in result.stdout.replace("\n    ", " ").lines() {
    for number, message in feed {
      if not entry.contains("event-{number}-") { continue }
      expect entry.contains("Not for the public: {message.audience.word}")
        == (message.audience is not :everyone)
    }
  }
}

// Expects a list to be refused for as long as it drops zeros, and returns one that doesn't.
fn mended(take coding: Coding) -> Coding {
  for column in Column.all {
    if not drops_zeros(coding, column) { continue }
    for is_backward in [false, true] {
      result = run_command("--at {stamp(0)} {save_lists(coding, is_backward)} 0.xml")
      expect result.exit_code == 2 and result.stdout == ""
      expect result.stderr.contains(`is "01" with leading zeros dropped`)
    }

    for edit row in coding.is_listed { row[Int(column)][Int(Value.padded)] = false }
  }

  coding
}

fn check_feed(
  feed: [Message],
  seed: u64,
  drawn: Coding = Coding {},
  chosen: ChosenLanguage = :not_given,
) {
  scenarios.run(program.main, autostart: false, () => {
    coding = mended(drawn)
    var files = List<Text>(), real_files = List<Text>(), rng = random.new(seed)
    for number, message in feed {
      write_file("{number}.xml", document(number, feed, coding))
      files.push("{number}.xml")
      if is_real(message) { real_files.push("{number}.xml") }
    }

    for now in 0..=3 {
      world = World { feed, now, coding, chosen }
      backward = "--at {stamp(now)} {save_lists(coding, is_backward: true)}"
      in_every_language = run_command("{backward} {files.join(" ")}")
      options = "--at {stamp(now)} {save_lists(coding, is_backward: false)} {chosen.option}"
      result = run_command("{options} {files.join(" ")}")
      check_marks(result, feed)
      expect outline_of(result) == world.outline(with_bad_files: true)
      expect labels_of(result) == labels_of(in_every_language)
      expect last_sections(result) == last_sections(in_every_language)

      files.push(files[0])
      rng.shuffle(edit files)
      expect run_command("{options} {files.join(" ")}") == result

      // One bad file leaves no shelter clear, which would hide a reason for review that's been
      // missed.
      if real_files.is_empty() { continue }
      expect outline_of(run_command("{options} {real_files.join(" ")}"))
        == world.outline(with_bad_files: false)
    }
  })
}

test "any feed matches the model, and has the same report in any order" (feed: Feed, seed: u64)
    with scenarios {
  check_feed(feed, seed)
}

// Few generated feeds have a loop, so this one is made of real revisions from the same second.
test "a burst of updates and cancellations matches the model" (feed: Feed, seed: u64)
    with scenarios {
  burst = feed.map(message => Message {
    ..message,
    name: Name { ..message.name, sent: 1 },
    truth: :real,
    purpose: if message.purpose is :cancel { :cancel } else { :update },
  })

  check_feed(burst, seed)
}

// To leave more endings unsettled, each message here is real and valid, and the first is an alert
// that all the others can name.
test "the endings of an alert that never expires match the model" (feed: Feed, seed: u64)
    with scenarios {
  var story = feed.map(message => Message { ..message, truth: :real })
  for edit message in story {
    for edit slot in message.info_slots {
      if edit slot is some(info) { info.expires = none }
    }
  }

  story[0].purpose = :alert
  story[0].name.sent = 0
  check_feed(story, seed)
}

test "a feed for a list with codes matches the model" (feed: Feed, seed: u64, coding: Coding)
    with scenarios {
  check_feed(feed, seed, coding)
}

test "a feed read in one language matches the model" (
  feed: Feed,
  seed: u64,
  coding: Coding,
  chosen: ChosenLanguage,
) with scenarios {
  check_feed(feed, seed, coding, chosen)
}

// An alert from hour 0, which another sender cancels at hour 2.
fn cancelled_by_another(info_slots: [Info?; 3]) -> List<Message> {
  alert = Message {
    name: Name { sender: :county, identifier: :a, sent: 0 },
    truth: :real,
    purpose: :alert,
    leaves_unnamed: [false; 5],
    info_slots,
  }

  [
    alert,
    Message { ..alert, name: Name { sender: :state, identifier: :b, sent: 2 }, purpose: :cancel },
  ]
}

// Few generated messages have translations that are in effect together, so this one always does.
test "one warning in three languages matches the model" (
  places: [[AreaKind?; 3]; 3],
  coding: Coding,
  chosen: ChosenLanguage,
) with scenarios {
  infos = [InfoLanguage.unmarked, :canadian, :spanish].map(language => {
    Info { effective: none, expires: 3, area_slots: places[Int(language)], language }
  })

  check_feed(cancelled_by_another([infos[0], infos[1], infos[2]]), 0, coding, chosen)
}

// With two infos in English, one may say as much as the Spanish while only the other is in place.
test "three infos that say more or less than each other match the model" (
  places: [AreaKind; 3],
  details: [Details; 3],
  expiries: [Hour?; 3],
) with scenarios {
  infos = [InfoLanguage.unmarked, :canadian, :spanish].map(language => {
    i = Int(language)
    Info {
      effective: none,
      expires: expiries[i],
      area_slots: [places[i], none, none],
      language,
      details: details[i],
    }
  })

  check_feed(
    cancelled_by_another([infos[0], infos[1], infos[2]]),
    0,
    chosen: each(:english, :spanish),
  )
}

// Most feeds need review everywhere. With one info, only the codes decide who's clear.
test "one warning with codes matches the model" (area_slots: [AreaKind?; 3], coding: Coding)
    with scenarios {
  check_feed(
    cancelled_by_another([Info { effective: none, expires: 3, area_slots }, none, none]),
    0,
    coding,
  )
}

test "a warning that isn't public matches the model" (place: AreaKind, coding: Coding)
    with scenarios {
  var feed = cancelled_by_another([
    Info { effective: none, expires: 3, area_slots: [place, none, none] },
    none,
    none,
  ])
  feed[0].audience = each(:staff, :wardens)
  check_feed(feed, 0, coding)
}
