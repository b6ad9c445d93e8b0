fn circle(latitude: Str, longitude: Str, km: Str) -> Circle {
  radius = decimals.billionths(km) else panic("a test's radius is a number")
  Circle { center: Point.parse(latitude, longitude), radius }
}

test "coordinates must be on the globe" {
  expect Point.parse("-90", "180") == Point { latitude: -90 * billion, longitude: 180 * billion }
  expect Point.parse(each("90.000000001", "-91", "north", ""), "0") fails :bad_latitude
  expect Point.parse("0", each("180.1", "-181", "1e2")) fails :bad_longitude
}

// On WGS 84, the first degree of latitude is 110.5744 km, the last is 111.6939 km, and a degree
// along the equator is 111.3195 km.
test "a circle's rim is right to the meter" {
  expect circle("0", "0", "110.575").covers(Point.parse("1", "0"))
  expect not circle("0", "0", "110.574").covers(Point.parse("1", "0"))
  expect circle("90", "77", "111.694").covers(Point.parse("89", "-5"))
  expect not circle("90", "77", "111.693").covers(Point.parse("89", "-5"))
  expect circle("0", "179.5", "111.320").covers(Point.parse("0", "-179.5"))
  expect not circle("0", "179.5", "111.319").covers(Point.parse("0", "-179.5"))
}

// Vincenty's example, from Flinders Peak to Buninyong, is 54.972271 km.
test "a slanting distance matches a surveyor's" {
  peak = Point.parse("-37.951033417", "144.424867889")
  town = Point.parse("-37.652821139", "143.926495528")
  expect (distance_km(peak, town) - 54.972_271).abs() < 0.000_01
}

test "a circle covers its center, and one as large as the earth covers everything" (
  center: Point,
  place: Point,
) {
  expect Circle { center, radius: 0 }.covers(center)
  expect Circle { center, radius: 20_004 * billion }.covers(place)
}
