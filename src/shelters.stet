// The list of shelters, which is CSV with the columns name, latitude and longitude, and then one
// for each scheme of geocodes.
import csv
import unicode
import ./geo { Point }
import ./geocodes { Cell, Scheme, is_code }

// `coordinates` is the place as the list spells it, such as "38.60, -121.5".
pub data Shelter { name: Text, place: Point, coordinates: Text, codes: List<Cell> = [] }
pub data BadList { line: Int, reason: Text }

// One bad row fails the whole list, since a shelter that's left out would get no warnings.
pub fn parse(text: Str) -> List<Shelter> fails BadList {
  var shelters = List<Shelter>(), schemes = List<Frozen<Scheme>>(), is_first = true
  var lines = List<Int>()
  for_each_row(text, (cells, line) => {
    if is_first and cells.size > 3 and is_header(cells[..3]) {
      schemes = parse_header(cells, line)
    } else if not (schemes.is_empty() and is_header(cells)) {
      shelters.push(parse_row(cells, schemes, line))
      lines.push(line)
    }

    is_first = false
  })

  if shelters.is_empty() { fail BadList { line: 1, reason: "there are no shelters" } }
  check_codes(shelters, lines)
  shelters
}

// A mistyped code matches no warning, so its shelter would look clear. `lines` has each row's
// first.
fn check_codes(shelters: [Shelter], lines: [Int]) {
  longest = longest_spellings(shelters)
  for row, shelter in shelters {
    for column, cell in shelter.codes {
      for value in cell.values {
        full = longest[(column, without_zeros(value))]
        problem = if not is_code(value) {
          "isn't a code, which has only ASCII letters and digits, or - _ . : after the first"
        } else if full != value {
          "is \"{full}\" with leading zeros dropped"
        } else {
          continue
        }

        reason = "\"{value}\" in the column {cell.scheme.spelling} {problem}"
        fail BadList { line: lines[row], reason }
      }
    }
  }
}

// For each column, and each value without its leading zeros, the spelling that has the most.
fn longest_spellings(shelters: [Shelter]) -> Map<(Int, Text), Text> {
  var longest = Map<(Int, Text), Text>()
  for shelter in shelters {
    for column, cell in shelter.codes {
      for value in cell.values {
        edit known = longest.get_or_insert((column, without_zeros(value)), value)
        if value.size > known.size { known = value }
      }
    }
  }

  longest
}

fn without_zeros(value: Str) -> Str { value.trim_start_chars("0") }

// Passes on the cells of each row of CSV, without their surrounding spaces, and its line number.
pub fn for_each_row(text: Str, handle: fn([Str], Int) fails BadList) {
  var reader = csv.reader(text, ',')
  while reader.next() catch e { fail BadList { line: e.line, reason: "{e.kind.message()}" } } {
    handle(reader.row.map(cell => unicode.trim(cell)), reader.line)
  }
}

// A header is optional. Any other one is an error, as its columns may be in another order.
fn is_header(cells: [Str]) -> Bool {
  cells.join(",").lower_ascii() is "name,latitude,longitude" | "name,lat,lon"
}

fn parse_header(names: [Str], line: Int) -> List<Frozen<Scheme>> {
  var seen = Set<Text>()
  for name in names {
    if name.is_empty() { fail BadList { line, reason: "a column has no name" } }
    if not seen.add(name.lower_ascii()) {
      fail BadList { line, reason: "the column {name} is repeated" }
    }
  }

  names[3..].map(name => Frozen.of(Scheme(name)))
}

fn parse_row(cells: [Str], schemes: [Frozen<Scheme>], line: Int) -> Shelter {
  if cells.size != 3 + schemes.size {
    further = schemes.map(scheme => ",{scheme.spelling}").join("")
    fail BadList { line, reason: "expected name,latitude,longitude{further}" }
  }

  (name, latitude, longitude) = (cells[0], cells[1], cells[2])
  if name.is_empty() { fail BadList { line, reason: "the shelter has no name" } }
  place = Point.parse(latitude, longitude) catch e { fail BadList { line, reason: e.message } }
  codes = List.filled_by(schemes.size, i => {
    Cell { scheme: schemes[i], values: Set.of(unicode.words(cells[3 + i]).map(word => "{word}")) }
  })

  Shelter { name, place, coordinates: "{latitude}, {longitude}", codes }
}
