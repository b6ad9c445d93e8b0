// The list of shelters, which is CSV with the columns name, latitude and longitude.
import csv
import unicode
import ./geo { Point }

// `coordinates` is the place as the list spells it, such as "38.60, -121.5".
pub data Shelter { name: Text, place: Point, coordinates: Text }
pub data BadList { line: Int, reason: Text }

// One bad row fails the whole list, since a shelter that's left out would get no warnings.
pub fn parse(text: Str) -> List<Shelter> fails BadList {
  var reader = csv.reader(text, ','), shelters = List<Shelter>()
  while reader.next() catch e { fail BadList { line: e.line, reason: "{e.kind.message()}" } } {
    cells = reader.row.map(cell => unicode.trim(cell))
    if not is_header(cells) { shelters.push(parse_row(cells, reader.line)) }
  }

  if shelters.is_empty() { fail BadList { line: 1, reason: "there are no shelters" } }
  shelters
}

// A header is optional. Any other one is an error, as its columns may be in another order.
fn is_header(cells: [Str]) -> Bool {
  cells.join(",").lower_ascii() is "name,latitude,longitude" | "name,lat,lon"
}

fn parse_row(cells: [Str], line: Int) -> Shelter {
  [name, latitude, longitude] = cells
    else fail BadList { line, reason: "expected name,latitude,longitude" }
  if name.is_empty() { fail BadList { line, reason: "the shelter has no name" } }
  place = Point.parse(latitude, longitude) catch e { fail BadList { line, reason: e.message } }
  Shelter { name, place, coordinates: "{latitude}, {longitude}" }
}
