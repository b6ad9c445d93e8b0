// These tests run the real main on a simulated machine that has the files in example/.
import server/scenarios { CommandResult, run_command, start_command, write_file }
import ./transcripts/helpers { refusal }

const examples = embed "../example/"
const every_message = "drill.xml fire-cancel.xml fire.xml flood-update.xml flood.xml wind.xml"

fn with_tool(scene: fn()) {
  scenarios.run(main, autostart: false, () => {
    for (name, bytes) in examples { write_file(name, bytes) }
    scene()
  })
}

fn example(name: Str) -> Text {
  (examples.first_where(file => file.0 == name) else panic("that example exists")).1.utf8_lossy()
}

fn run_at(clock: Str, files: Str) -> CommandResult {
  run_command("--at 2027-01-06T{clock}:00-08:00 --shelters shelters.csv {files}")
}

// The label of each shelter, and then the exit code.
fn summary(result: CommandResult) -> Text {
  labels = result.stdout.lines().map(line => line.cut(' ').0)
  "{labels.filter(label => label is "ALERT" | "REVIEW" | "CLEAR").join(" ")} {result.exit_code}"
}

test "the example's day" with scenarios {
  with_tool(() => {
    expect summary(run_at("05:59", every_message)) == "CLEAR CLEAR CLEAR 0"
    expect summary(run_at("07:00", every_message)) == "ALERT ALERT ALERT 0"
    expect summary(run_at("08:00", every_message)) == "ALERT ALERT CLEAR 0"
    expect summary(run_at("10:00", every_message)) == "ALERT CLEAR CLEAR 0"
    expect summary(run_at("11:00", every_message)) == "ALERT REVIEW REVIEW 1"
    expect summary(run_at("18:00", every_message)) == "CLEAR CLEAR CLEAR 0"
  })
}

test "the example with codes" with scenarios {
  with_tool(() => {
    lists = "--shelters shelters-with-codes.csv --elsewhere elsewhere.csv"
    expect summary(run_command("--at 2027-01-06T12:00:00-08:00 {lists} wind.xml"))
      == "ALERT CLEAR REVIEW 1"
  })
}

test "the example in two languages" with scenarios {
  with_tool(() => {
    spanish = run_at("20:00", "--language es frost.xml")
    expect summary(spanish) == "ALERT CLEAR CLEAR 0"
    expect spanish.stdout.contains("Aviso de helada") and not spanish.stdout.contains("Frost")
    expect run_at("20:00", "--language fr frost.xml") == run_at("20:00", "frost.xml")
  })
}

test "a bad file neither warns nor cancels, and leaves no shelter clear" with scenarios {
  with_tool(() => {
    write_file("bad-flood.xml", example("flood.xml").replace("Moderate", "Wet"))
    write_file("bad-cancel.xml", example("fire-cancel.xml").replace("Public", "All"))
    result = run_at("10:00", "missing.xml fire.xml bad-flood.xml bad-cancel.xml")
    expect summary(result) == "REVIEW ALERT REVIEW 1"
    expect result.stdout.contains("""
      Needs review (each of these may apply to any shelter)
        File bad-cancel.xml was rejected, and may hold a warning.
        File bad-flood.xml was rejected, and may hold a warning.
        File missing.xml was rejected, and may hold a warning.

      Faults
        bad-cancel.xml:8:3: <scope> is wrong: "All" isn't one of Public, Restricted, Private
        bad-flood.xml:13:5: <severity> is wrong: "Wet" isn't one of Extreme, Severe, Moderate, Minor, Unknown
        missing.xml: no such file or folder

      Valid messages
        fire.xml: Alert fire-1 from county@example.org, sent 2027-01-06T07:00:00-08:00
          In force.
      """)
  })
}

test "a cancellation that breaks the rules of XML namespaces cancels nothing" with scenarios {
  with_tool(() => {
    write_file("odd.xml", example("fire-cancel.xml").replace("<scope>", "<scope xmlns:p=''>"))
    expect summary(run_at("10:00", "fire.xml odd.xml")) == "REVIEW ALERT REVIEW 1"
  })
}

test "an update that expired before it was sent is a slip, and leaves no shelter clear"
    with scenarios {
  with_tool(() => {
    slip = example("flood-update.xml").replace("<expires>2027", "<expires>2026")
    write_file("slip.xml", slip)
    result = run_at("10:00", "flood.xml slip.xml")
    expect summary(result) == "ALERT REVIEW ALERT 1"
    expect result.stdout.contains("slip.xml:10:3: <info> has an <expires> that's before <sent>")
    expect summary(run_at("10:00", "slip.xml")) == "REVIEW REVIEW REVIEW 1"
  })
}

test "a polygon that crosses itself at a corner leaves no shelter clear" with scenarios {
  with_tool(() => {
    (before, some(rest)) = example("flood.xml").cut_text("<polygon>") else panic("it has one")
    after = rest.cut_text("</polygon>").1 else panic("it's closed")
    write_file("bow.xml", "{before}<polygon>0,0 4,4 4,0 1,1 0,2 0,0</polygon>{after}")
    write_file("shelters.csv", "Beside,2,0.2\nInside,3,2\n")
    result = run_at("07:00", "bow.xml")
    expect summary(result) == "REVIEW ALERT 1"
    expect result.stdout.contains("has a polygon that touches or crosses itself.")
  })
}

test "spaces count inside a geocode, but not around it" with scenarios {
  with_tool(() => {
    write_file("shelters.csv", "name,lat,lon,My Zone\nGym,1,2,A\n")
    write_file("far.csv", "my zone,B C\n")
    for (scheme, value, expected) in [
      ("\n My Zone ", "\tA\u{A0}", "ALERT 0"),
      ("My Zone", " B C ", "CLEAR 0"),
      ("My  Zone", "A", "REVIEW 1"),
      ("My Zone", "B\n C", "REVIEW 1"),
    ] {
      write_file("odd.xml", example("wind.xml").replace("SAME", scheme).replace("006113", value))
      expect summary(run_at("12:00", "--elsewhere far.csv odd.xml")) == expected
    }

    expect run_at("12:00", "odd.xml").stdout.contains("has only geocodes (My Zone B C).")
  })
}

test "a message can't forge a line or steer the terminal" with scenarios {
  with_tool(() => {
    forged = "&#10;CLEAR x&#x9B;2J&#x202E;"
    write_file("sly.xml", example("fire.xml").replace("uphill", forged))
    described = "</headline><description>{forged}</description>"
    write_file("wordy.xml", example("fire.xml").replace("</headline>", described))
    write_file("bad.xml", example("fire.xml").replace("Actual", forged))
    result = run_at("10:00", "sly.xml wordy.xml bad.xml")
    expect result.stdout.contains("Description: CLEAR x")
    expect summary(result) == "REVIEW ALERT REVIEW 1"
    expect not result.stdout.contains("\u{9B}")
    expect not result.stdout.contains("\u{202E}")
  })
}

test "without a time, shelters and messages there's no report" with scenarios {
  with_tool(() => {
    expect run_command("--at 2027-01-06T10:00:00 --shelters shelters.csv fire.xml")
      == refusal("--at needs a time with a UTC offset, such as 2027-01-06T10:00:00-08:00")
    expect run_command("--at 2027-01-06T10:00:00Z --shelters x fire.xml")
      == refusal("x: no such file or folder")
    expect summary(run_at("10:00", "")) == " 2"
    expect summary(run_at("10:00", "--shelters shelters.csv fire.xml")) == " 2"
    expect run_at("10:00", "--elsewhere x fire.xml") == refusal("x: no such file or folder")
    expect run_command("--help").stdout.contains("usage")

    write_file("shelters.csv", "Gym,1,2\nHall,91,2\n")
    expect run_at("10:00", "fire.xml")
      == refusal("shelters.csv:2: the latitude must be a number from -90 to 90")
  })
}

test "a bad, empty or second --language leaves no report" with scenarios {
  with_tool(() => {
    for bad in ["--language en_CA", "--language=", "--language ''"] {
      expect run_at("10:00", "{bad} fire.xml")
        == refusal("--language needs a language tag, such as es or fr-CA")
    }

    for bad in ["--language en --language en", "--language en --language fr", "--language"] {
      result = run_at("10:00", "fire.xml {bad}")
      expect result.exit_code == 2 and result.stdout == ""
      expect result.stderr.lines()[0].contains("--language")
    }
  })
}

test "a reader that goes away ends the tool with 141" with scenarios {
  with_tool(() => {
    process = start_command("--at 2027-01-06T10:00:00Z --shelters shelters.csv fire.xml")
    process.close_output()
    expect process.wait_for_exit(1m) == 141
  })
}
