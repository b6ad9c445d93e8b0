fn declaring(encoding: Str) -> Text { "<?xml version='1.0' encoding='{encoding}'?>\n" }

fn little_endian(text: Str) -> List<u8> {
  var bytes: List<u8> = [0xFF, 0xFE]
  for unit in text.to_utf16() { bytes.put_le16(unit) }
  bytes
}

fn outcome(bytes: [u8]) -> Text {
  decode(bytes) catch fault { fault.text() }
}

test "each encoding is read" {
  expect outcome("<é/>") == "<é/>"
  expect outcome("\u{FEFF}<é/>") == "<é/>"
  expect outcome(concat([declaring("iso-8859-1"), [0xE9]])).ends_with("\né")
  expect outcome(declaring("US-ASCII") + "<a/>").ends_with("\n<a/>")
  expect outcome(little_endian(declaring("UTF-16") + "é🌊")).ends_with("\né🌊")
  expect outcome([0xFE, 0xFF, 0x00, 0xE9]) == "é"
}

test "bytes that don't fit their encoding are pinpointed" {
  expect outcome(concat(["<a>\né", [0xE9]])) == "2:2: this byte isn't UTF-8"
  expect outcome(declaring("US-ASCII") + "<é/>") == "2:2: this byte isn't ASCII"
  expect outcome(concat([little_endian("<a>"), [0x00, 0xD8]])) == "1:4: this character isn't UTF-16"
  expect outcome(concat([little_endian("<a>"), [0x00]]))
    == "1:4: the file ends in the middle of a character"
}

test "a wrong or unknown encoding is refused" {
  expect outcome(declaring("Shift_JIS")) == "1:1: the encoding Shift_JIS isn't supported"
  expect outcome(declaring("utf-16")) == "1:1: the file declares UTF-16, but has no byte-order mark"
  expect outcome(little_endian(declaring("UTF-8")))
    == "1:1: the file declares UTF-8, but is in UTF-16"
}

test "a bad byte is pinpointed in a file whose lines end with CR" {
  expect outcome(concat(["<a>\r<b>\rFl", [0xE9]])) == "3:3: this byte isn't UTF-8"
}
