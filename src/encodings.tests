fn declaring(encoding: Str) -> Text { "<?xml version='1.0' encoding='{encoding}'?>\n" }

fn little_endian(text: Str) -> List<u8> {
  var bytes: List<u8> = [0xFF, 0xFE]
  for unit in text.to_utf16() { bytes.put_le16(unit) }
  bytes
}

fn outcome(bytes: [u8]) -> Text {
  decode(bytes) catch fault { fault.text() }
}

test "each encoding is read" {
  expect outcome("<é/>") == "<é/>"
  expect outcome("\u{FEFF}<é/>") == "<é/>"
  expect outcome(concat([declaring("iso-8859-1"), [0xE9]])).ends_with("\né")
  expect outcome(declaring("US-ASCII") + "<a/>").ends_with("\n<a/>")
  expect outcome(little_endian(declaring("UTF-16") + "é🌊")).ends_with("\né🌊")
  expect outcome([0xFE, 0xFF, 0x00, 0xE9]) == "é"
}

test "bytes that don't fit their encoding are pinpointed" {
  expect outcome(concat(["<a>\né", [0xE9]])) == "2:2: this byte isn't UTF-8"
  expect outcome(declaring("US-ASCII") + "<é/>") == "2:2: this byte isn't ASCII"
  expect outcome(concat([little_endian("<a>"), [0x00, 0xD8]])) == "1:4: this character isn't UTF-16"
  expect outcome(concat([little_endian("<a>"), [0x00]]))
    == "1:4: the file ends in the middle of a character"
}

test "a wrong or unknown encoding is refused" {
  expect outcome(declaring("Shift_JIS")) == "1:1: the encoding Shift_JIS isn't supported"
  expect outcome(declaring("utf-16")) == "1:1: the file declares UTF-16, but has no byte-order mark"
  expect outcome(little_endian(declaring("UTF-8")))
    == "1:1: the file declares UTF-8, but is in UTF-16"
}

test "a bad byte is pinpointed in a file whose lines end with CR" {
  expect outcome(concat(["<a>\r<b>\rFl", [0xE9]])) == "3:3: this byte isn't UTF-8"
}

fn place_of_fault(bytes: [u8]) -> Text {
  _ = xml.parse(decode(bytes)) catch fault {
    return "{fault.position.line}:{fault.position.column}"
  }

  "no fault"
}

test "each kind of fault has the same place, however the lines end and the text is encoded" {
  (first_end, second_end) = (each("\n", "\r\n", "\r"), each("\n", "\r\n", "\r"))
  before = "<a>{first_end}é{second_end}é🌊"
  in_ascii = "<?xml version='1.0'{first_end}encoding='US-ASCII'?>{second_end}  "
  in_declaration = "<?xml{first_end}version='1.0'{second_end}éé?>"
  files = [
    concat([before, "&"]),
    concat([before, [0xE9]]),
    concat(["\u{FEFF}", before, [0xE9]]),
    concat([in_ascii, [0xE9]]),
    concat([in_declaration]),
    little_endian(in_declaration),
    little_endian(before + "&"),
    concat([little_endian(before), [0x00, 0xD8]]),
    concat([little_endian(before), [0x00]]),
  ]

  expect files.map(bytes => place_of_fault(bytes)) == List.filled(files.size, "3:3")
}
