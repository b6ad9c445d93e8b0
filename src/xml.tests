fn fault_in(document: Str) -> Text {
  _ = parse(document) catch fault { return fault.text() }
  "no fault"
}

test "elements keep their order, attributes and positions" {
  root = parse("<!-- é --><a x = 'it\"s &lt;' >\r\n <b/>\r<é>1</é ></a>\n<?done?>")
  expect root.attributes == [Attribute { name: "x", value: "it\"s <" }]
  expect root.position == Position { line: 1, column: 11 }
  expect root.children.map(child => "{child.name} {child.position.line}:{child.position.column}")
    == ["b 2:2", "é 3:1"]
}

test "text is joined across references, CDATA and comments" {
  root = parse("<a>R&amp;<!-- <b> -->D <![CDATA[<&]]]><?pi ?>&#233;&#x1F30A;</a>")
  expect root.text == "R&D <&]é🌊" and root.children.is_empty()
}

test "XML's five named characters are read" {
  expect parse("<a>&lt;&gt;&amp;&quot;&apos;</a>").text == `<>&"'`
}

test fault_in {
  ""                   => "1:1: expected an XML element"
  "<a>\n  <b></a>"     => "2:6: found </a>, but <b> from line 2 is still open"
  "<a>\n<b>"           => "2:4: the file ends inside <b>, which starts on line 2"
  "<a/><a/>"           => "1:5: there's more after the end of <a>"
  "<a>1 < 2</a>"       => "1:7: expected a name"
  "<a x=1/>"           => "1:6: expected a value in quotes"
  "<a x/>"             => "1:5: expected ="
  "<a x='1'y='2'/>"    => "1:9: expected >"
  "<a x='1' x='2'/>"   => "1:10: the attribute x is given twice"
  "<a x='1></a>"       => "1:6: this quote isn't closed before the next tag"
  "<a>R&D</a>"         => "1:5: write a plain & as &amp;"
  "<a>&nbsp;</a>"      => "1:4: &nbsp; isn't a character that XML knows"
  "<a>&#27;</a>"       => "1:4: &#27; isn't a character that XML knows"
  "<a>&#xD800;</a>"    => "1:4: &#xD800; isn't a character that XML knows"
  "<a>\u{1b}</a>"      => "1:4: XML doesn't allow the character U+001B"
  "<a>x]]></a>"        => "1:5: write ]]> as ]]&gt;"
  "<a><![CDATA[</a>"   => "1:4: this CDATA section is never closed"
  "<a><!-- </a>"       => "1:4: this comment is never closed"
  "<a><!-- -- --></a>" => "1:9: a comment can't contain --"
  "<!DOCTYPE a [<!ENTITY e SYSTEM 'secret'>]><a>&e;</a>" => "1:1: a DOCTYPE isn't allowed"
}

test "deep nesting is a fault, and not a crash" {
  expect fault_in("<a>".repeat(100_000)).ends_with("elements are nested too deeply")
}

test "any text can be escaped and read back" (text: Text) {
  allowed = text.char_list().filter(is_xml_char)
  escaped = allowed.map(c => "&#{Int(c)};").join("")
  expect parse("<a>{escaped}</a>").text.char_list() == allowed
}

test "a declaration must be complete, and come first" {
  expect fault_in("<?xml version='1.0' encoding='UTF-8' standalone='no' ?><a/>") == "no fault"
  expect fault_in("<?xml-stylesheet href='a'?><a/>") == "no fault"
  expect fault_in("\n<?xml version='1.0'?><a/>").starts_with("2:1: an XML declaration must be")
  settings = each("", "version='2.0'", "encoding='a' version='1.0'", "version='1.0' standalone='1'")
  expect fault_in("<?xml {settings}?><a/>").starts_with("1:1: expected a declaration such as")
}

test "a processing instruction's name has no colon, wherever it stands" {
  name = each("a", "a-b", "a:b", ":a", "a:")
  document = each("@<a/>", "<a>@</a>", "<a/>@").replace("@", "<?{name} x:y?>")
  expect (fault_in(document) == "no fault") == not name.has(':')
}

test "no character of a declaration can be written as a reference" {
  line = "<?xml version='1.0' encoding='UTF-8' standalone='no'?>"
  at = each(0..line.size)
  expect fault_in("{line[..at]}&#{line[at]};{line[at + 1..]}<a/>") != "no fault"
}
