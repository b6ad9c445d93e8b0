fn describe(element: Element) -> Text {
  attributes = element.attributes.map(attribute => " @{attribute.namespace.value}|{attribute.name}")
  children = element.children.map(child => " {describe(child)}")
  "({element.namespace.value}|{element.name}{attributes.join("")}{children.join("")})"
}

fn resolved(document: Str) -> Text {
  var root = xml.parse(document)
  resolve(edit root) catch fault { return fault.text() }
  describe(root)
}

test resolved {
  "<a><b/></a>"                         => "(|a (|b))"
  "<a xmlns='N' x='1'><b/></a>"         => "(N|a @|x (N|b))"
  "<p:a p:x='1' xmlns:p='N'><b/></p:a>" => "(N|a @N|x (|b))"
  "<a xmlns='N'><b xmlns=''/><c/></a>"  => "(N|a (|b) (N|c))"
  "<a><p:b xmlns:p='N'/><p:c/></a>"     => "1:22: the prefix of p:c isn't declared"
  "<p:a xmlns:p=''/>"                   => "1:1: the prefix of p:a isn't declared"
  "<a xmlns:='N'/>"                     => "1:1: the name xmlns: has a misplaced colon"
  "<a xmlns:p='N' p:1='x'/>"            => "1:1: the name p:1 has a misplaced colon"
  "<p:q:a xmlns:p='N'/>"                => "1:1: the name p:q:a has a misplaced colon"
}
