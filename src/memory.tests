// A file that used up the memory would stop the report on all the others.
import tasks
import ./inbox { Entry }
import ./ledger
import ./report
import ./samples { hour }
import ./wording { AsOf }

// Each file here is under 1 MB. A copy of `long` for each of `many` things would take 200 MB.
const long = "x".repeat(50_000)
const many = 4000
const limits = tasks.Limits { memory: 48 << 20 }

// Reads, assesses and accounts for one file, and returns whether it was valid.
fn process(document: Str) -> Bool {
  tasks.isolated(limits: limits, () => {
    as_of = AsOf { now: hour(5), offset: 0 }
    entries = [Entry { file: "file", contents: inbox.validate(document) }]
    found = inbox.assess(entries, as_of.now)
    _ = report.fault_lines(entries)
    _ = ledger.lines(entries, as_of)
    found.rejected_files == 0
  })
}

test "a long namespace on many elements is only a fault" {
  expect not process("<a xmlns='{long}'>{"<b/>".repeat(many)}</a>")
}
