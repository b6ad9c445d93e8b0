// Codes for counties, zones and the like: those that a warning has, and those that a shelter lists.

// A kind of code, which CAP calls a valueName. Schemes are compared by their keys.
pub type Scheme { pub readonly spelling: Text, pub readonly key: Text }

pub fn Scheme.new(spelling: Str) -> Scheme { Scheme { spelling, key: spelling.lower_ascii() } }

pub data Geocode { scheme: Scheme, value: Text }

const code_chars = ascii_set_where(c => c.is_letter() or c.is_digit() or c is '-' | '_' | '.' | ':')

// Whether the value has the form of one code, and so isn't several, a pattern or a remark.
pub fn is_code(value: Str) -> Bool {
  first = value.bytes.first() else return false
  (first.is_letter() or first.is_digit()) and value.bytes.all(c => code_chars.has(c))
}

// A shelter's values in one column of the list. A column's cells share its scheme.
pub data Cell { scheme: Frozen<Scheme>, values: Set<Text> }

pub spec fn lists(cells: [Cell], code: Geocode) -> Bool {
  any cell in cells {
    cell.scheme.key == code.scheme.key and cell.values.has(code.value)
  }
}

pub spec fn leaves_empty(cells: [Cell], scheme: Scheme) -> Bool {
  any cell in cells { cell.scheme.key == scheme.key and cell.values.size == 0 }
}

pub fn lists_any(cells: [Cell], codes: [Geocode]) -> Bool {
  claim result == any code in codes { lists(cells, code) }

  cells.any(cell => {
    codes.any(code => code.scheme.key == cell.scheme.key and cell.values.has(code.value))
  })
}

// Whether the cell is empty, and one of these codes is in its scheme.
pub fn Cell.is_missing_for(self, codes: [Geocode]) -> Bool {
  @values.is_empty() and codes.any(code => code.scheme.key == @scheme.key)
}

// The two may differ in the order of their columns, and of the values in each.
pub spec fn have_same_codes(a: [Cell], b: [Cell]) -> Bool {
  (every cell in a { b.has(cell) }) and every cell in b { a.has(cell) }
}
