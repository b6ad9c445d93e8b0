// shelter-alerts --at TIME --shelters CSV [--elsewhere CSV] [--language TAG] MESSAGE...
//
// Reads the files and prints the report. No other module uses a port.
import cli
import io
import printf
import system
import ./inbox { Entry }
import ./known_codes { KnownCodes, Pattern }
import ./languages { Language }
import ./ledger
import ./listing { Listing }
import ./report
import ./shelters { BadList, Shelter }
import ./situation { Situation }
import ./wording { AsOf }

// Validates CAP 1.2 messages, and lists the active alerts that cover each shelter.
// Exits with 1 if a file was rejected or anything else needs review.
data Options {
  at: Text,            // the moment to report on, such as 2027-01-06T10:00:00-08:00
  shelters: cli.File,  // a CSV file with the columns name,latitude,longitude, and any for codes
  // a CSV file of scheme,value: codes that only reach shelters that list them
  elsewhere: cli.File?,
  // leave out the translations of warnings that are given in this language, such as es or fr-CA
  language: Text?,
  messages: Files,
}

type Files = List<cli.File> where it.size > 0

Options is cli.Cli {
  at as "--at TIME",
  shelters as "--shelters CSV",
  elsewhere as "--elsewhere CSV",
  language as "--language TAG",
  messages as "MESSAGE"
}

type Failure = bad_input(Text) | output_lost(Text)

fn read_list<T: Owned>(file: cli.File, parse: fn(Str) -> List<T> fails BadList) -> List<T> {
  text = io.read_text(file.path()) catch e { fail Failure.bad_input(e.unquoted()) }
  parse(text) catch e { fail Failure.bad_input("{file.text()}:{e.line}: {e.reason}") }
}

fn read_shelters(file: cli.File) -> List<Shelter> { read_list(file, shelters.parse) }

fn read_elsewhere(file: cli.File?, listed: [Shelter]) -> List<Pattern> {
  given = file else return []
  read_list(given, text => known_codes.parse_elsewhere(text, listed))
}

fn read_language(tag: Text?) -> Language? {
  Language.parse(try tag)
    else fail Failure.bad_input("--language needs a language tag, such as es or fr-CA")
}

fn read_entry(file: cli.File) -> Entry {
  claim result.file == file.text()
  claim result.contents is :unreadable(_) or any io.read(path, _) returned bytes {
    path == file.path() and result.contents == inbox.validate(bytes)
  }

  contents = inbox.validate(io.read(file.path())) catch e { :unreadable("{e.reason}") }
  Entry { file: file.text(), contents }
}

// Messages come from outside, so nothing in them may steer the terminal or start a new line.
fn print(lines: [Text]) {
  io.with_stdout(add => {
    for line in lines { add("{printf.replace_control_chars(line)}\n") }
  }) catch e {
    fail Failure.output_lost("the report is incomplete: {e}")
  }
}

// Whether the report has a "Needs review" section, or a "May apply" or "May still apply" line.
spec fn is_incomplete(listed: [Shelter], found: Situation, shown: Listing) -> Bool {
  found.needs_review() or any shelter in listed { shown.shows_doubt_at(shelter) }
}

fn run(options: Options) -> u8 {
  // Every file is assessed, at the time that was asked about.
  claim before inbox.assess(entries, now, _) {
    AsOf.parse(options.at) is some(asked)
      and now == asked.now
      and entries.size == options.messages.size
      and every i, entry in entries {
        any read_entry(file) returned read {
          file.text() == options.messages[i].text() and read == entry
        }
      }
  }

  // The codes that count as known are just those in the two lists.
  claim before inbox.assess(_, _, known) {
    last read_shelters(_) returned listed
      and last read_elsewhere(_, _) returned elsewhere
      and known_codes.is_made_from(known, listed, elsewhere)
  }

  // Translations are left out of that assessment, in the language that was asked for.
  claim before Listing.new(found, language) {
    (last inbox.assess(_, _, _) returned assessed and identical(found, assessed))
      and language == if options.language is some(tag) { Language.parse(tag) } else { none }
  }

  // The shelters' part of the report is made from that assessment, and from the whole list.
  claim before report.shelter_lines(listed, found, shown, _) {
    (last inbox.assess(_, _, _) returned assessed and identical(found, assessed))
      and (last read_shelters(_) returned read and listed == read)
      and (last Listing.new(_, _) returned made and identical(shown, made))
  }

  claim if succeeds {
    any report.shelter_lines(_, _, _, _) returned lines {
      any print(printed) returned _ { printed == lines }
    }
  }

  claim if succeeds {
    last inbox.assess(_, _, _) returned found
      and last read_shelters(_) returned listed
      and last Listing.new(_, _) returned shown
      and result == if is_incomplete(listed, found, shown) { 1 } else { 0 }
  }

  as_of = AsOf.parse(options.at) else fail Failure.bad_input(
    "--at needs a time with a UTC offset, such as 2027-01-06T10:00:00-08:00"
  )
  language = read_language(options.language)
  listed = read_shelters(options.shelters)
  known = KnownCodes(listed, read_elsewhere(options.elsewhere, listed))
  entries = options.messages.map(file => read_entry(file))
  found = inbox.assess(entries, as_of.now, known)
  shown = Listing(found, language)
  print(report.shelter_lines(listed, found, shown, as_of))
  print(report.review_lines(entries, found, shown, as_of, known))
  print(report.fault_lines(entries))
  print(ledger.lines(entries, as_of))
  if found.needs_review() or listed.any(shelter => shown.shows_doubt_at(shelter)) { 1 } else { 0 }
}

fn report_error(exit_code: u8, message: Str) -> u8 {
  io.report(exit_code, "shelter-alerts: {system.unquoted_line(message)}")
}

fn main() -> u8 {
  options = cli.read<Options>("shelter-alerts", reject_repeats: true) catch e {
    return cli.report(e)
  }

  run(options) catch failure {
    match failure {
      :bad_input(message) => report_error(2, message)
      :output_lost(message) => report_error(3, message)
    }
  }
}
