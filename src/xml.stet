// Reads a well-formed XML 1.0 document into a tree, and stops at the first fault. It refuses a
// DOCTYPE, which CAP has no use for, so no entity can expand or name a file.
import scan { Position, Scanner }
import ./faults { Fault, fault_at, with_plain_line_ends }

// One declaration can apply to any number of names, so they share its text.
pub type Namespace = Frozen<Text>

pub data Element {
  name: Text,
  position: Position,
  attributes: List<Attribute>,
  text: Text,  // All the text that's directly inside it.
  children: List<Element>,
  namespace: Namespace = Frozen.of(""),  // Empty until `namespaces.resolve` has run.
}

pub fn Element.fault(self, complaint: Str) -> Fault {
  Fault { position: @position, message: "<{@name}> {complaint}" }
}

pub data Attribute { name: Text, value: Text, namespace: Namespace = Frozen.of("") }

// `position` is that of the offset `counted`, so that each line is only counted once.
type Reader {
  input: Scanner,
  counted: Size = 0,
  position: Position = Position { line: 1, column: 1 },
}

const spaces = ascii_set(" \t\n")
const text_ends = ascii_set("<&")
const attribute_ends = ascii_set("<&\"'")
const reference_letters = ascii_set_where(c => c.is_letter() or c.is_digit() or c == '#')

pub fn parse(document: Str) -> Element fails Fault {
  text = with_plain_line_ends(document)
  var reader = Reader { input: scan.new(text) }
  reader.check_characters()
  _ = reader.declaration()
  reader.skip_between_elements()
  if reader.input.rest.starts_with("<!DOCTYPE") { fail reader.fault("a DOCTYPE isn't allowed") }
  root = reader.element() catch TooDeep {} { fail reader.fault("elements are nested too deeply") }
  reader.skip_between_elements()
  if not reader.input.is_at_end() {
    fail reader.fault("there's more after the end of <{root.name}>")
  }

  root
}

// Returns the encoding that the document's <?xml … ?> line names, if any.
pub fn declared_encoding(document: Str) -> Text? fails Fault {
  text = with_plain_line_ends(document)
  var reader = Reader { input: scan.new(text) }
  reader.declaration()
}

fn Reader.declaration(edit self) -> Text? {
  rest = try @input.rest.strip_prefix("<?xml")
  if not spaces.has(try rest.get(0)) { return none }
  @consume("<?xml")
  settings = @attributes()
  @consume("?>")

  names = settings.map(setting => setting.name).join(" ")
  if names.trim_suffix(" standalone").trim_suffix(" encoding") != "version"
      or not settings.all(is_valid_setting)
      or @input.text_since(0).has('&') {
    fail @fault_at(0, `expected a declaration such as <?xml version="1.0" encoding="UTF-8"?>`)
  }

  settings.first_where(setting => setting.name == "encoding")?.value
}

fn is_valid_setting(setting: Attribute) -> Bool {
  match setting.name {
    "version" => setting.value.strip_prefix("1.")?.parse_digits(10) is not none
    "standalone" => setting.value is "yes" | "no"
    else => true
  }
}

fn Reader.fault(self, message: Str) -> Fault { @fault_at(@input.offset(), message) }

fn Reader.fault_at(self, offset: Size, message: Str) -> Fault {
  fault_at(@input.text, offset, message)
}

fn Reader.current_position(edit self) -> Position {
  for c in @input.text_since(@counted).chars {
    if c == '\n' {
      @position = Position { line: @position.line + 1, column: 1 }
    } else {
      @position.column += 1
    }
  }

  @counted = @input.offset()
  @position
}

fn Reader.consume(edit self, token: Str) {
  if not @input.eat(token) { fail @fault("expected {token}") }
}

fn Reader.check_characters(self) {
  var ahead = @input
  _ = ahead.eat_chars_while(is_xml_char)
  if ahead.peek() is some(c) {
    fail @fault_at(
      ahead.offset(),
      "XML doesn't allow the character U+{Int(c).hex(4).upper_ascii()}",
    )
  }
}

fn Reader.element(edit self) -> Element {
  max_depth 256  // CAP's own elements go 5 deep.
  claim if succeeds { @input.rest.size < old @input.rest.size }

  position = @current_position()
  if not @input.eat("<") { fail @fault("expected an XML element") }
  name = @name()
  var element = Element { name, position, attributes: @attributes(), text: "", children: [] }
  if @input.eat("/>") { return element }
  @consume(">")

  while not @input.rest.starts_with("</") {
    invariant @input.rest.size < old @input.rest.size
    decreases @input.rest.size

    if @input.is_at_end() {
      fail @fault("the file ends inside <{name}>, which starts on line {position.line}")
    }

    if @skip_remark() or @eat_text(edit element.text) { continue }
    element.children.push(@element())
  }

  @end_tag(element)
  element
}

fn Reader.end_tag(edit self, element: Element) {
  start = @input.offset()
  @consume("</")
  name = @name()
  if name != element.name {
    opened = "<{element.name}> from line {element.position.line}"
    fail @fault_at(start, "found </{name}>, but {opened} is still open")
  }

  @input.skip_while(spaces)
  @consume(">")
}

fn Reader.name(edit self) -> Text {
  if not (@input.peek() is some(first) and is_name_start(first)) { fail @fault("expected a name") }
  @input.eat_chars_while(is_name_char)
}

fn Reader.attributes(edit self) -> List<Attribute> {
  claim @input.rest.size <= old @input.rest.size

  var attributes = List<Attribute>(), names = Set<Text>()
  while not @input.eat_while(spaces).is_empty() and @input.peek() is not some('>' | '/' | '?') {
    decreases @input.rest.size

    start = @input.offset()
    name = @name()
    if not names.add(name) { fail @fault_at(start, "the attribute {name} is given twice") }
    @input.skip_while(spaces)
    @consume("=")
    @input.skip_while(spaces)
    attributes.push(Attribute { name, value: @quoted_value() })
  }

  attributes
}

fn Reader.quoted_value(edit self) -> Text {
  claim @input.rest.size <= old @input.rest.size

  start = @input.offset()
  quote = @input.next()
  if quote is not some('"' | '\'') { fail @fault_at(start, "expected a value in quotes") }

  var value = ""
  loop {
    value.add(@input.eat_until_one_of(attribute_ends))
    match @input.peek() {
      none | some('<') => fail @fault_at(start, "this quote isn't closed before the next tag")
      some('&') => value.push_char(@reference())
      some(c) => {
        _ = @input.next()
        if c == quote { return value }
        value.push_char(c)
      }
    }
  }
}

// Adds the next piece of text, or returns false if a tag comes next.
fn Reader.eat_text(edit self, edit text: Text) -> Bool {
  start = @input.offset()
  if @input.eat("<![CDATA[") {
    text.add(@input.eat_until_text("]]>"))
    if not @input.eat("]]>") { fail @fault_at(start, "this CDATA section is never closed") }
  } else if @input.rest.starts_with("&") {
    text.push_char(@reference())
  } else {
    plain = @input.eat_until_one_of(text_ends)
    if plain.find_bytes("]]>") is some(at) { fail @fault_at(start + at, "write ]]> as ]]&gt;") }
    text.add(plain)
  }

  @input.offset() > start
}

fn Reader.reference(edit self) -> Char {
  start = @input.offset()
  @consume("&")
  name = @input.eat_while(reference_letters)
  if not @input.eat(";") { fail @fault_at(start, "write a plain & as &amp;") }
  referenced_char(name) else fail @fault_at(start, "&{name}; isn't a character that XML knows")
}

fn referenced_char(name: Str) -> Char? {
  match name {
    "lt" => '<'
    "gt" => '>'
    "amp" => '&'
    "quot" => '"'
    "apos" => '\''
    else => {
      number = try name.strip_prefix("#")
      code = if number.strip_prefix("x") is some(hex) {
        hex.parse_digits(16)
      } else {
        number.parse_digits(10)
      }

      c = try Char.of(try u32.of(try code))
      if is_xml_char(c) { c } else { none }
    }
  }
}

fn Reader.skip_between_elements(edit self) {
  @input.skip_while(spaces)
  while @skip_remark() { @input.skip_while(spaces) }
}

// Skips a comment or a processing instruction, and returns whether there was one.
fn Reader.skip_remark(edit self) -> Bool {
  start = @input.offset()
  if @input.eat("<!--") {
    _ = @input.eat_until_text("--")
    if @input.is_at_end() { fail @fault_at(start, "this comment is never closed") }
    if not @input.eat("-->") { fail @fault("a comment can't contain --") }
  } else if @input.eat("<?") {
    target = @name()
    if target.has(':') {
      fail @fault_at(start, "the name {target} has a misplaced colon")
    }

    if target.equals_no_case_ascii("xml") {
      fail @fault_at(
        start,
        "an XML declaration must be <?xml version=… ?>, at the file's very start",
      )
    }

    if not @input.eat_while(spaces).is_empty() { _ = @input.eat_until_text("?>") }
    @consume("?>")
  }

  @input.offset() > start
}

fn is_xml_char(c: Char) -> Bool {
  Int(c) is 0x9 | 0xA | 0xD | 0x20..=0xFFFD | 0x10000..=0x10FFFF
}

pub fn is_name_start(c: Char) -> Bool {
  c is 'a'..='z' | 'A'..='Z' | '_' | ':'
    or Int(c) is 0xC0..=0xD6 | 0xD8..=0xF6 | 0xF8..=0x2FF | 0x370..=0x37D | 0x37F..=0x1FFF
    or Int(c) is 0x200C | 0x200D | 0x2070..=0x218F | 0x2C00..=0x2FEF | 0x3001..=0xD7FF
    or Int(c) is 0xF900..=0xFDCF | 0xFDF0..=0xFFFD | 0x10000..=0xEFFFF
}

fn is_name_char(c: Char) -> Bool {
  is_name_start(c) or c is '0'..='9' | '-' | '.' or Int(c) is 0xB7 | 0x300..=0x36F | 0x203F | 0x2040
}
