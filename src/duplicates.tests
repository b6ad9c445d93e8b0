// Which warnings count as the same. Each of an info's elements is changed in turn, in a message
// that has them all, and whose info is listed both under the shelter and under "Needs review".
import server/scenarios { run_command, write_file }
import ./main as program

const full_bytes: [u8] = embed "../test/data/full.xml"
const full = full_bytes.utf8_lossy()

// `listed_twice` has the note on same-named messages too.
type Outcome = listed_twice | only_noted | same

table Change     | from: Str                                  | to: Str           | outcome: Outcome {
  language       | "en-GB"                                    | "en-AU"           | :listed_twice
  category       | ">Met<"                                    | ">Geo<"           | :same
  event          | ">Flood<"                                  | ">Surge<"         | :listed_twice
  response       | "Evacuate"                                 | "Shelter"         | :listed_twice
  urgency        | "Immediate"                                | "Expected"        | :listed_twice
  severity       | "Severe"                                   | "Minor"           | :listed_twice
  certainty      | "Observed"                                 | "Likely"          | :listed_twice
  audience       | "Everyone"                                 | "Farmers"         | :same
  event_code     | "FLW"                                      | "FFW"             | :same
  effective      | "T09:30:00"                                | "T09:30:01"       | :only_noted
  onset          | "T10:00:00"                                | "T10:00:01"       | :listed_twice
  no_onset       | "<onset>2027-01-06T10:00:00-08:00</onset>" | ""                | :listed_twice
  onset_in_utc   | "T10:00:00-08:00"                          | "T18:00:00-00:00" | :same
  expires        | "T18:00:00"                                | "T18:00:01"       | :listed_twice
  sender_name    | ">County<"                                 | ">City<"          | :same
  headline       | "bridges"                                  | "rails"           | :listed_twice
  description    | "<1 m"                                     | "<2 m"            | :listed_twice
  no_description | "The river is <1 m from the top."          | "\u{A0}"          | :listed_twice
  rewrapped      | "river is"                                 | "river\n  is"     | :same
  instruction    | "uphill"                                   | "inland"          | :listed_twice
  web            | "org/flood"                                | "org/surge"       | :same
  contact        | "555 0100"                                 | "555 0199"        | :same
  parameter      | ">level<"                                  | ">depth<"         | :same
  area           | "The valley"                               | "The plain"       | :listed_twice
}

fn info_of(document: Str) -> Str {
  from document

  rest = document.cut_text("<info>").1 else panic("it has an info")
  rest.cut_text("</info>").0
}

test "two warnings are only listed as one if they'd be shown alike" with scenarios {
  change = each(Change.all)
  changed = full.replace(change.from, change.to)
  expect info_of(changed) != info_of(full)

  scenarios.run(program.main, autostart: false, () => {
    write_file("list", "Gym,38.5,-120.5")
    write_file("a.xml", full)
    write_file("b.xml", changed)
    write_file("both.xml", full.replace("</info>", "</info><info>{info_of(changed)}</info>"))

    // That's before the onset, which delays nothing.
    options = "--at 2027-01-06T09:45:00-08:00 --shelters list"
    apart = run_command("{options} a.xml b.xml").stdout
    expect apart.count("Both count.") == if change.outcome is :same { 0 } else { 2 }
    for report in [apart, run_command("{options} both.xml").stdout] {
      (shelter, some(review)) =
        report.cut_text("\nNeeds review") else panic("its geocode is unknown")
      entries = if change.outcome is :listed_twice { 2 } else { 1 }
      expect shelter.count("\n  [") == entries and review.count("\n  [") == entries
    }
  })
}
