fn utc(text: Str) -> Text {
  "{moment(text)}" catch e { e.reason.cut_last('"').1 else "" }
}

test utc {
  "2002-05-24T16:49:00-07:00"    => "2002-05-24T23:49:00.000Z"
  " 2024-02-29T00:10:00+05:45\n" => "2024-02-28T18:25:00.000Z"
  "2026-12-31T24:00:00-00:00"    => "2027-01-01T00:00:00.000Z"
  "2027-01-01T14:00:00+14:00"    => "2027-01-01T00:00:00.000Z"
  "2027-02-29T00:00:00-00:00"    => " has a date that doesn't exist"
  "2027-01-01T24:00:01-00:00"    => " has a time that doesn't exist"
  "2016-12-31T23:59:60-00:00"    => " has a time that doesn't exist"
  "2027-01-01T00:00:00+14:01"    => " has an impossible UTC offset"
  "2027-01-01T00:00:00-00:60"    => " has an impossible UTC offset"
}

test "CAP has no Z, no fraction and no local time" {
  ending = each("Z", "", ".5-00:00", "-0700", "-07:0é")
  expect utc("2027-01-01T00:00:00{ending}").starts_with(" isn't in the form")
}

test "a name has no separators" {
  expect name("hsas@dhs.gov") == "hsas@dhs.gov"
  expect name(each("", "a b", " a", "a\n", "a,b", "a<", "a&b")) fails BadValue { .. }
}

test "a reference names an instant, however it's written" {
  expect reference("me,1,2027-01-01T02:00:00+02:00") == reference("me,1,2027-01-01T00:00:00-00:00")
  expect reference(
    each("me,1", "me,,2027-01-01T00:00:00-00:00", "me,1,today", "a,b,c,d")
  ) fails BadValue { .. }
}

fn polygon_fault(text: Str) -> Text {
  _ = polygon(text) catch e { return e.reason }
  "no fault"
}

test polygon_fault {
  "\n 1,1 1,2\t2,2\n1.0,+1 " => "no fault"
  "1,1 1,2 1,1"              => "it needs at least 4 points, but has 3"
  "1,1 1,2 2,2 2,1"          => "its last point must repeat its first"
  "1,1 1, 2"                 => `at point 2, "1," isn't on the map: the longitude must be a number from -180 to 180`
  "-120,38"                  => `at point 1, "-120,38" isn't on the map: the latitude must be a number from -90 to 90`
  "1,1,0"                    => `at point 1, "1,1,0" isn't in the form latitude,longitude`
}

test "a circle is a center and a radius" {
  expect circle(" 1,2 0.5 ") == Circle { center: Point.parse("1", "2"), radius: 500_000_000 }
  expect circle(each("1,2", "1,2 -1", "1,2 5km", "1 2 3", "91,2 5", "1,2 NaN")) fails BadValue {
    ..,
  }
}

test "a fault quotes only the start of a long value" {
  expect bad("é".repeat(80), "is odd").reason == "\"{"é".repeat(80)}\" is odd"
  expect bad("é".repeat(81), "is odd").reason == "\"{"é".repeat(80)}…\" is odd"
}

test "a language is a tag" {
  expect language(" es-419 ") == "es-419"
  expect language(each("en_US", "en-", "1n", "überall", "toolongatag")) fails BadValue { .. }
}
