fn circle(latitude: Str, longitude: Str, km: Str) -> Circle {
  radius = decimals.billionths(km) else panic("a test's radius is a number")
  Circle { center: Point.parse(latitude, longitude), radius }
}

test "coordinates must be on the globe" {
  expect Point.parse("-90", "180") == Point { latitude: -90 * billion, longitude: 180 * billion }
  expect Point.parse(each("90.000000001", "-91", "north", ""), "0") fails :bad_latitude
  expect Point.parse("0", each("180.1", "-181", "1e2")) fails :bad_longitude
}

// On WGS 84, the first degree of latitude is 110.5744 km, the last is 111.6939 km, and a degree
// along the equator is 111.3195 km.
test "a circle's rim is right to the meter" {
  expect circle("0", "0", "110.575").covers(Point.parse("1", "0"))
  expect not circle("0", "0", "110.574").covers(Point.parse("1", "0"))
  expect circle("90", "77", "111.694").covers(Point.parse("89", "-5"))
  expect not circle("90", "77", "111.693").covers(Point.parse("89", "-5"))
  expect circle("0", "179.5", "111.320").covers(Point.parse("0", "-179.5"))
  expect not circle("0", "179.5", "111.319").covers(Point.parse("0", "-179.5"))
}

// Vincenty's example, from Flinders Peak to Buninyong, is 54.972271 km.
test "a slanting distance matches a surveyor's" {
  peak = Point.parse("-37.951033417", "144.424867889")
  town = Point.parse("-37.652821139", "143.926495528")
  expect (distance_km(peak, town) - 54.972_271).abs() < 0.000_01
}

test "a circle covers its center, and one as large as the earth covers everything" (
  center: Point,
  place: Point,
) {
  expect Circle { center, radius: 0 }.covers(center)
  expect Circle { center, radius: 20_004 * billion }.covers(place)
}

test "a huge circle errs far outward" {
  expect circle("90", "0", "18630").covers(Point.parse("-90", "0"))
  expect not circle("90", "0", "18620").covers(Point.parse("-90", "0"))
}

// The model walks over the ellipsoid in short steps, by the equations of a geodesic. Its angles are
// latitude, longitude and bearing, in radians. It has its own copy of WGS 84's two defining
// numbers.
type Course = [F64; 3]

fn change_per_km(course: Course) -> Course {
  (north, bearing) = (course[0], course[2])
  flattening = 1.0 / 298.257_223_563
  squash = 1.0 - flattening * (2.0 - flattening) * north.sin().powi(2)
  east_west_km = 6378.137 / squash.sqrt()
  north_south_km = east_west_km * (1.0 - flattening).powi(2) / squash
  eastward = bearing.sin() / (east_west_km * north.cos())
  [bearing.cos() / north_south_km, eastward, eastward * north.sin()]
}

fn moved(course: Course, change: Course, km: F64) -> Course {
  [course[0] + change[0] * km, course[1] + change[1] * km, course[2] + change[2] * km]
}

fn walk(start: Point, bearing: Int, km: F64) -> Point {
  var course: Course = [
    (F64(start.latitude) / 1e9).to_radians(),
    (F64(start.longitude) / 1e9).to_radians(),
    F64(bearing).to_radians(),
  ]

  step = km / 2000.0
  for _ in 0..2000 {
    halfway = moved(course, change_per_km(course), step / 2.0)
    course = moved(course, change_per_km(halfway), step)
  }

  east = (course[1].sin()).atan2(course[1].cos())
  Point.parse(course[0].to_degrees().to_fixed(9), east.to_degrees().to_fixed(9))
}

// A walk from here stays clear of the poles, where its equations break down.
type Temperate = Int where -75 <= it <= 75
type Bearing = Int where 0 <= it < 360

test "a circle reaches its rim in every direction, and little further" (
  north: Temperate,
  longitude: Longitude,
  bearing: Bearing,
) {
  // These are the margins in NOTES.md, plus the millimeter that's allowed for rounding.
  (km, margin_km) = each((1, 0.000_002), (100, 0.000_031), (1000, 0.025))
  center = Point { latitude: north * billion, longitude }
  disc = Circle { center, radius: km * billion }
  expect disc.covers(walk(center, bearing, F64(km)))
  expect not disc.covers(walk(center, bearing, F64(km) + margin_km))
}
