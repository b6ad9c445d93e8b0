import ./samples

test "shelters are read in order, with or without a header" {
  header = each("", "Name,Latitude,Longitude\r\n", "\u{FEFF}name,lat,lon\n")
  expect parse("{header}Gym, 38.5, -120\n\n\"Hall, east\",-1,2\n") == [
    Shelter { name: "Gym", place: Point.parse("38.5", "-120"), coordinates: "38.5, -120" },
    Shelter { name: "Hall, east", place: Point.parse("-1", "2"), coordinates: "-1, 2" },
  ]
}

test "further columns hold each shelter's codes" {
  listed = parse("\nname,lat,lon, Same ,UGC\nGym,1,2,006, b  a\tc\u{A0}a \nHall,1,2, ,\"A\nB\"")
  expect listed[0].codes == [samples.cell("Same", ["006"]), samples.cell("UGC", ["a", "b", "c"])]
  expect listed[1].codes == [samples.cell("Same", []), samples.cell("UGC", ["A", "B"])]
}

test "a list of three columns may repeat its header" {
  expect parse("name,lat,lon\nGym,1,2\nname,lat,lon\nHall,1,2") == parse("Gym,1,2\nHall,1,2")
}

fn fault_in(text: Str) -> Text {
  _ = parse(text) catch e { return "{e.line}: {e.reason}" }
  "no fault"
}

test fault_in {
  "name,lat,lon\n"        => "1: there are no shelters"
  "name,lon,lat\nGym,1,2" => "1: the latitude must be a number from -90 to 90"
  "Gym,1,2\n\nHall,1,181" => "3: the longitude must be a number from -180 to 180"
  "Gym,38,5,-120,1"       => "1: expected name,latitude,longitude"
  " ,1,2"                 => "1: the shelter has no name"
}

test "code columns have names of their own, in the first row, and every row has them all" {
  expect fault_in("name,lat,lon,A, \nGym,1,2,,") == "1: a column has no name"
  expect fault_in("\nname,lat,lon,A,B, a\nGym,1,2,,,") == "2: the column a is repeated"
  expect fault_in("name,lat,lon,Name\nGym,1,2,") == "1: the column Name is repeated"
  expect fault_in("Gym,1,2\nname,lat,lon,A") == "2: expected name,latitude,longitude"
  expect fault_in("name,lat,lon,A\n{each("Gym,1,2", "Gym,1,2,3,4", "name,lat,lon")}")
    == "2: expected name,latitude,longitude,A"
}

test "broken quoting is reported at its line" {
  expect fault_in("Gym,1,2\n\"Hall,1,2").starts_with("2: ")
}

test "ditto marks for two names pair up as one name, so the list is a shelter short" {
  expect parse("Gym,1,2\n\",3,4\n\",5,6\n").map(shelter => shelter.coordinates) == ["1, 2", "5, 6"]
}

const alphanumerics = "ABCDEFGHIJKLMNOPQRSTUVWXYZabcdefghijklmnopqrstuvwxyz0123456789"

fn quoted(cell: Str) -> Text { "\"{cell.replace("\"", "\"\"")}\"" }

test "a code starts with an ASCII letter or digit, and then may have - _ . or : too" {
  for point in List.filled_by(0x180, n => n) + [0x200B, 0x2010, 0xFEFF, 0xFF11] {
    c = Char.of(u32(point)) else panic("none of those is a surrogate")
    if c.is_space() { continue }
    may_start = alphanumerics.contains("{c}")
    may_follow = may_start or "-_.:".contains("{c}")
    for (value, is_valid) in [
      ("{c}", may_start),
      ("{c}7", may_start),
      ("7{c}", may_follow),
      ("7{c}7", may_follow),
    ] {
      fault = fault_in("name,lat,lon,A,B\nGym,1,2,,\nHall,1,2,x,{quoted("x {value} y")}")
      start = if is_valid { "no fault" } else { "3: \"{value}\" in the column B isn't a code" }
      expect fault.starts_with(start)
    }
  }
}

type Zeros = Int where 0 <= it <= 3

table Stem | text: Str {
  nothing  | ""
  one      | "1"
  ten      | "10"
  spread   | "101"
  capital  | "A"
  small    | "a"
}

table Gap  | text: Str {
  space    | " "
  tab      | "\t"
  no_break | "\u{A0}"
  line     | "\n"
  windows  | "\r\n"
}

data Value { zeros: Zeros, stem: Stem, gap: Gap }

test "a list of codes is refused just where one is another of its column, short of zeros" (
  rows: [[[Value?; 2]; 2]; 3],
) {
  var list = "name,lat,lon,A,B\n", listed = List<(Int, Text, Text)>()
  for row in rows {
    line = list.count("\n") + 1
    list.add("Gym,1,2")
    for i, slots in row {
      var cell = ""
      for value in slots.filter_map(slot => slot) {
        code = "0".repeat(value.zeros) + value.stem.text
        cell.add("{code}{value.gap.text}")
        if code != "" { listed.push((line, ["A", "B"][i], code)) }
      }

      list.add(",{quoted(cell)}")
    }

    list.add("\n")
  }

  first_short = listed.first_where(((_, column, code)) => {
    listed.any(
      other => other.1 == column and ["0", "00", "000"].any(zeros => zeros + code == other.2)
    )
  })

  if first_short is some((line, column, code)) {
    expect fault_in(list).starts_with("{line}: \"{code}\" in the column {column} is \"0")
  } else {
    expect parse(list).size == rows.size
  }
}
