// A file that used up the memory would stop the report on all the others.
import tasks
import ./inbox { Entry }
import ./languages { Language }
import ./ledger
import ./listing { Listing }
import ./report
import ./samples { hour, id, message, no_codes }
import ./wording { AsOf }

// No file here is much over 1 MB. A copy of `long` for each of `many` things would take 200 MB.
const long = "x".repeat(50_000)
const many = 4000
const limits = tasks.Limits { memory: 48 << 20 }

// Reads, assesses and accounts for one file, and returns whether it was valid.
fn process(document: Str) -> Bool {
  tasks.isolated(limits: limits, () => {
    as_of = AsOf { now: hour(5), offset: 0 }
    entries = [Entry { file: "file", contents: inbox.validate(document) }]
    found = inbox.assess(entries, as_of.now, no_codes)
    _ = Listing(found, Language.parse("en"))
    _ = report.fault_lines(entries)
    _ = ledger.lines(entries, as_of)
    found.rejected_files == 0
  })
}

test "a long namespace on many elements is only a fault" {
  expect not process("<a xmlns='{long}'>{"<b/>".repeat(many)}</a>")
}

// Each thing that a message can have any number of.
table Part  | is_allowed: Bool {
  reference | true
  info      | true
  response  | true
  area      | true
  circle    | true
  geocode   | true
  signed    | true
  attribute | false
  stranger  | false
  bad_value | false
}

// A real update in which every name and text is long, with `many` short copies of one part.
fn stretched(repeated: Part) -> Text {
  var more = Map.of(Part.all, part => (part, ""))
  more[repeated] = List.filled_by(many, n => short(repeated, n)).join(" ")
  """
    <alert xmlns="urn:oasis:names:tc:emergency:cap:1.2" xmlns:p="{long}" {more[:attribute]}>
    <identifier>{long}</identifier><sender>{long}</sender><sent>{stamp}</sent>
    <status>Actual</status><msgType>Update</msgType><scope>Public</scope>
    <references>{long},a,{stamp} {more[:reference]}</references>
    <info><category>Met</category><event>{long}</event>{more[:response]}{ratings}
    <headline>{long}</headline><description>{long}</description><instruction>{long}</instruction>
    <area><areaDesc>{long}</areaDesc>{more[:circle]}{more[:bad_value]}{more[:geocode]}</area>
    {more[:area]}</info>{more[:info]}{more[:stranger]}
    <Signature xmlns="http://www.w3.org/2000/09/xmldsig#">{more[:signed]}</Signature></alert>
    """
}

const stamp = "1970-01-01T01:00:00-00:00"
const ratings = "<urgency>Past</urgency><severity>Minor</severity><certainty>Likely</certainty>"

table short(part: Part, n: Int) -> Text {
  :reference | _ => "s,{n},{stamp}"
  :info      | _ => "<info><category>Met</category><event/>{ratings}</info>"
  :response  | _ => "<responseType>Avoid</responseType>"
  :area      | _ => "<area><areaDesc/></area>"
  :circle    | _ => "<circle>0,0 {n}</circle>"
  :geocode   | _ => "<geocode><valueName/><value/></geocode>"
  :signed    | _ => "<p:a/>"
  :attribute | _ => "p:a{n}=''"
  :stranger  | _ => "<p:a/>"
  :bad_value | _ => "<circle>x</circle>"
}

test "no long text is copied for each of a message's many parts" {
  part = each(Part.all)
  expect process(stretched(part)) == part.is_allowed
}

test "no long text is copied for each of a message's infos that may still apply" {
  lingering = tasks.isolated(limits: limits, () => {
    :valid(ended) = inbox.validate(stretched(:info)) else panic("it's valid")
    feed = [ended, message(:cancel, id("c", 2), [ended.id])]
    entries = feed.map(valid => Entry { file: "file", contents: :valid(valid) })
    inbox.assess(entries, hour(5), no_codes).lingering.sum(bulletin => bulletin.warnings.size)
  })

  expect lingering == many + 1
}
