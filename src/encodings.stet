// Turns an XML file's bytes into text, going by its byte-order mark and its declaration.
import ./faults { Fault, fault_at }
import ./xml

pub fn decode(bytes: [u8]) -> Text fails Fault {
  match bytes {
    [0xEF, 0xBB, 0xBF, ..] => if_declared_as("UTF-8", from_utf8(bytes[3..]))
    [0xFE, 0xFF, ..] => if_declared_as("UTF-16", from_utf16(bytes[2..], is_big_endian: true))
    [0xFF, 0xFE, ..] => if_declared_as("UTF-16", from_utf16(bytes[2..], is_big_endian: false))
    else => decode_unmarked(bytes)
  }
}

fn decode_unmarked(bytes: [u8]) -> Text {
  // A declaration is in ASCII, so it reads the same in each of these encodings.
  encoding = xml.declared_encoding(bytes.utf8_lossy()) else "UTF-8"
  match encoding.upper_ascii() {
    "UTF-8" => from_utf8(bytes)
    "ISO-8859-1" => Text.from_latin1(bytes)
    "US-ASCII" => {
      text = Text.from_latin1(bytes)
      at = bytes.find_where(byte => byte > 127) else return text
      fail fault_at(text, at, "this byte isn't ASCII")
    }
    "UTF-16" => fail fault_at("", 0, "the file declares UTF-16, but has no byte-order mark")
    else => fail fault_at("", 0, "the encoding {encoding} isn't supported")
  }
}

fn if_declared_as(actual: Str, take text: Text) -> Text {
  declared = xml.declared_encoding(text) else return text
  if not declared.equals_no_case_ascii(actual) {
    fail fault_at(text, 0, "the file declares {declared}, but is in {actual}")
  }

  text
}

fn from_utf8(bytes: [u8]) -> Text {
  text = bytes.utf8_lossy()
  if bytes.find_invalid_utf8() is some(at) { fail fault_at(text, at, "this byte isn't UTF-8") }
  text
}

fn from_utf16(bytes: [u8], is_big_endian: Bool) -> Text {
  var units = List<u16>()
  for pair in bytes.chunks(2) {
    unit = if is_big_endian { pair.be16(0) } else { pair.le16(0) }
    units.push(unit else fail fault_after(units, "the file ends in the middle of a character"))
  }

  // Decoding replaces half of a surrogate pair, so that's where a round trip differs.
  text = Text.from_utf16(units)
  encoded = text.to_utf16()
  for at, unit in units {
    if encoded.get(at) != unit { fail fault_after(units[..at], "this character isn't UTF-16") }
  }

  text
}

fn fault_after(units: [u16], message: Str) -> Fault {
  before = Text.from_utf16(units)
  fault_at(before, before.size, message)
}
