fn describe(element: Element) -> Text {
  attributes = element.attributes.map(attribute => " @{attribute.namespace.value}|{attribute.name}")
  children = element.children.map(child => " {describe(child)}")
  "({element.namespace.value}|{element.name}{attributes.join("")}{children.join("")})"
}

fn resolved(document: Str) -> Text {
  var root = xml.parse(document)
  resolve(edit root) catch fault { return fault.text() }
  describe(root)
}

test resolved {
  "<a><b/></a>"                         => "(|a (|b))"
  "<a xmlns='N' x='1'><b/></a>"         => "(N|a @|x (N|b))"
  "<p:a p:x='1' xmlns:p='N'><b/></p:a>" => "(N|a @N|x (|b))"
  "<a xmlns='N'><b xmlns=''/><c/></a>"  => "(N|a (|b) (N|c))"
  "<a><p:b xmlns:p='N'/><p:c/></a>"     => "1:22: the prefix of p:c isn't declared"
  "<p:a xmlns:p=''/>"                   => `1:1: <p:a> can't have xmlns:p=""`
  "<a xmlns:='N'/>"                     => "1:1: the name xmlns: has a misplaced colon"
  "<a xmlns:p='N' p:1='x'/>"            => "1:1: the name p:1 has a misplaced colon"
  "<p:q:a xmlns:p='N'/>"                => "1:1: the name p:q:a has a misplaced colon"
}

// The rest is written from "Namespaces in XML 1.0", sections 3, 6.3 and 7.
const reserved_for_xml = "http://www.w3.org/XML/1998/namespace"
const reserved_for_xmlns = "http://www.w3.org/2000/xmlns/"

fn is_accepted(document: Str) -> Bool {
  resolved(document).starts_with("(") catch _ { false }
}

fn may_bind(attribute: Str, namespace: Str) -> Bool {
  match attribute {
    "xmlns" => namespace is "N" | ""
    "xmlns:xml" => namespace == reserved_for_xml
    "xmlns:xmlns" => false
    else => namespace == "N"
  }
}

test "every kind of prefix may be bound only as the standard allows, even if it isn't used" {
  attribute = each("xmlns", "xmlns:p", "xmlns:xmlish", "xmlns:xml", "xmlns:xmlns")
  namespace = each("N", "", reserved_for_xml, reserved_for_xmlns)
  expect is_accepted("<a><b {attribute}='{namespace}'/></a>") == may_bind(attribute, namespace)
}

test "two attributes clash exactly when they have the same namespace and name" {
  names = [("x", "x"), ("y", "y"), ("p:x", "N x"), ("q:x", "N x"), ("q:y", "N y"), ("r:x", "M x")]
  (first, second) = (names[each(0..names.size)], names[each(0..names.size)])
  document = "<a xmlns='N' xmlns:p='N' xmlns:r='M'><b {first.0}='' {second.0}='' xmlns:q='N'/></a>"
  expect is_accepted(document) == (first.1 != second.1)
}
