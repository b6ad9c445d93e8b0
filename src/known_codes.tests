import ./samples { geocode }
import ./shelters

const list = "name,lat,lon,SAME,Zoné\nGym,1,2,006113 7,CAZ017\nHall,1,2,,"

fn knows(elsewhere: Str, scheme: Str, value: Str) -> Bool {
  listed = shelters.parse(list)
  KnownCodes(listed, parse_elsewhere(elsewhere, listed)).has(geocode(scheme, value))
}

test knows {
  "", "same", "006113"                => true
  "", "SAME", "6113"                  => false
  "", "SAME", "CAZ017"                => false
  "", "ZONé", "CAZ017"                => true
  "", "ZONÉ", "CAZ017"                => false
  "", "Zoné", "caz017"                => false
  "", "SAME", ""                      => false
  "", "SAME", "7"                     => true
  "", "SAME", "71"                    => false
  "\u{FEFF} same , 03 ", "SAME", "03" => true
  "SAME,03", "SAME", "032"            => false
  "SAME,03*", "SAME", "032"           => true
  "SAME,03*", "SAME", "03"            => true
  "SAME,03*", "SAME", "0"             => false
  "SAME,03*", "SAME", "103"           => false
  "SAME,03*", "Zoné", "032"           => false
  "SAME,*", "SAME", ""                => false
  "SAME,*", "SAME", "0"               => true
  "SAME,0*2", "SAME", "032"           => false
  "SAME,0**", "SAME", "032"           => false
  "SAME,0**", "SAME", "0*2"           => false
  "SAME,e*\nSAME,è*", "SAME", "é1"    => false
  "SAME,e*\nSAME,é*", "SAME", "é1"    => false
  "SAME,e*\nSAME,é*", "SAME", "e1"    => true
  "SAME,1 2", "SAME", "1"             => false
}

fn fault_in(elsewhere: Str, shelter_list: Str = list) -> Text {
  listed = shelters.parse(shelter_list)
  _ = parse_elsewhere(elsewhere, listed) catch e { return "{e.line}: {e.reason}" }
  "no fault"
}

test "each row has one of the list's schemes, and a value" {
  expect fault_in("SAME,1\n\n{each("SAME", "SAME,1,2")}") == "3: expected scheme,value"
  expect fault_in("SAME, ") == "1: the value is blank"
  expect fault_in("SAME,1\n\"SAME,2").starts_with("2: ")
  expect fault_in("SAME,1", "Gym,1,2") == `1: the shelter list has no scheme "SAME"`
  name = each("", "scheme", "name", "UGC")
  expect fault_in("{name},1") == "1: the shelter list has no scheme \"{name}\""
}

test "a * only stands for the rest of a code" {
  value = each("03 1", "03\n1", "03,1", "03;1", "03/1", "03*", "03é", "03\u{200B}")
  expect not knows(each("SAME,*", "SAME,03*", "SAME,\"{value}*\""), "SAME", value)
  expect knows("SAME,\"{value}\"", "SAME", value) == not value.ends_with("*")
  expect not knows("SAME,*", "SAME", each("\u{200B}", "-1"))
  expect knows("SAME,03*", "SAME", "03-a_B.c:1")
}
