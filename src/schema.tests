import ./namespaces

fn faults_in(name: Str, content: Str) -> Text {
  var root = xml.parse("<{name} xmlns='{cap_namespace}'>{content}</{name}>"), found = List<Fault>()
  namespaces.resolve(edit root)
  check(root, edit found)
  found.map(fault => fault.message).join("; ")
}

fn in_area(content: Str) -> Text { faults_in("area", content) }

test in_area {
  "<areaDesc/> <polygon/><polygon/> <altitude/>" => ""
  ""                                         => "<area> has no <areaDesc>"
  "<areaDesc/><areaDesc/>"                   => "<areaDesc> may appear only once"
  "<areaDesc/><circle/><polygon/><polygon/>" => "<polygon> must come before <circle>"
  "<areaDesc/><square/>"                     => "<square> doesn't belong in <area>"
  "<areaDesc><b/></areaDesc>"                => "<b> doesn't belong in <areaDesc>"
  "<areaDesc/><circle xmlns=''/>"            => "<circle> doesn't belong in <area>, and isn't in CAP's namespace"
  "<areaDesc/>1,2 3"                         => "<area> has text outside its elements"
  "<areaDesc id='1'/>"                       => "<areaDesc> can't have the attribute id"
  "<geocode><value/></geocode>"              => "<geocode> has no <valueName>; <area> has no <areaDesc>"
}

const header = "<identifier/><sender/><sent/><status/><msgType/><scope/>"
const info = "<category/><event/><urgency/><severity/><certainty/>"

test "resources and signatures are passed over" {
  signed = "<Signature xmlns='{signature_namespace}' Id='1'><anything/></Signature>"
  expect faults_in("alert", "{header}<info>{info}<resource><x/></resource></info>{signed}") == ""
}

test "every missing element is named" {
  expect faults_in("info", "<event/><urgency/><certainty/>")
    == "<info> has no <category>; <info> has no <severity>"
}
