test "shelters are read in order, with or without a header" {
  header = each("", "Name,Latitude,Longitude\r\n", "\u{FEFF}name,lat,lon\n")
  expect parse("{header}Gym, 38.5, -120\n\n\"Hall, east\",-1,2\n") == [
    Shelter { name: "Gym", place: Point.parse("38.5", "-120"), coordinates: "38.5, -120" },
    Shelter { name: "Hall, east", place: Point.parse("-1", "2"), coordinates: "-1, 2" },
  ]
}

fn fault_in(text: Str) -> Text {
  _ = parse(text) catch e { return "{e.line}: {e.reason}" }
  "no fault"
}

test fault_in {
  "name,lat,lon\n"        => "1: there are no shelters"
  "name,lon,lat\nGym,1,2" => "1: the latitude must be a number from -90 to 90"
  "Gym,1,2\n\nHall,1,181" => "3: the longitude must be a number from -180 to 180"
  "Gym,38,5,-120,1"       => "1: expected name,latitude,longitude"
  " ,1,2"                 => "1: the shelter has no name"
}

test "broken quoting is reported at its line" {
  expect fault_in("Gym,1,2\n\"Hall,1,2").starts_with("2: ")
}
