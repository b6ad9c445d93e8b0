// Numbers as CAP writes them: an optional sign, and digits with an optional decimal point.

pub const billion = 1_000_000_000
const places = 9

// Splits a number into its digits before and after the point, or returns none if it isn't one.
fn digits_of(text: Str) -> (Str, Str)? {
  unsigned = text.strip_prefix("-") else text.trim_prefix("+")
  (whole, after_point) = unsigned.cut('.')
  fraction = after_point else ""
  if whole.is_empty() and fraction.is_empty() { return none }
  if not whole.bytes.all(b => b.is_digit()) { return none }
  if not fraction.bytes.all(b => b.is_digit()) { return none }
  (whole, fraction)
}

pub fn is_decimal(text: Str) -> Bool { digits_of(text) is not none }

// Reads a number as a count of billionths, and drops any finer digits. Returns none if it isn't a
// number, or if the count doesn't fit in an Int.
pub fn billionths(text: Str) -> Int? {
  (whole, fraction) = try digits_of(text)
  sign = if text.starts_with("-") { "-" } else { "" }
  "{sign}{whole}{fraction.first_bytes(places).pad_end(places, '0')}".to_int()
}

test billionths {
  "0"                    => 0
  "-120.14"              => -120_140_000_000
  "+.5"                  => 500_000_000
  "007."                 => 7_000_000_000
  "1.0000000019"         => 1_000_000_001
  "99999999999999999999" => none
}

test "other spellings aren't numbers" {
  text = each("", ".", "-", "-+1", "+-1", "1e3", "NaN", "inf", "0x1", " 1", "1.2.3", "1_0", "١")
  expect not is_decimal(text) and billionths(text) is none
}
