// Places on the WGS 84 globe, and circles around them.
import ./decimals { billion }

// Angles are whole billionths of a degree, so that comparing them is exact.
pub type Latitude = Int where -90 * billion <= it <= 90 * billion
pub type Longitude = Int where -180 * billion <= it <= 180 * billion
pub data Point { latitude: Latitude, longitude: Longitude }

pub table PointError | message: Str {
  bad_latitude       | "the latitude must be a number from -90 to 90"
  bad_longitude      | "the longitude must be a number from -180 to 180"
}

// Reads decimal degrees.
pub fn Point.parse(latitude: Str, longitude: Str) -> Point {
  north = decimals.billionths(latitude) else fail PointError.bad_latitude
  east = decimals.billionths(longitude) else fail PointError.bad_longitude
  Point {
    latitude: Latitude.of(north) else fail PointError.bad_latitude,
    longitude: Longitude.of(east) else fail PointError.bad_longitude,
  }
}

// In billionths of a kilometer.
pub type Radius = Int where it >= 0
pub data Circle { center: Point, radius: Radius }

// Allows for rounding, so that a place on the rim counts as inside.
const rim_km = 0.000_001

pub fn Circle.covers(self, place: Point) -> Bool {
  distance_km(@center, place) <= from_billionths(@radius) + rim_km
}

const equator_radius_km = 6378.137
const eccentricity_squared = 0.006_694_379_990_14

// The earth is flattest at its poles, where it curves like a sphere of this radius.
const flattest_radius_km = 6399.594

// The distance over the ground, erring on the short side so that a circle never misses a place.
// It bends the exact straight line between the points as little as the earth ever bends. That's
// short by at most 3 cm in 100 km, and 25 m in 1,000 km. Treating the earth as a sphere would be
// out by up to 560 m in 100 km, either way.
fn distance_km(a: Point, b: Point) -> F64 {
  (ax, ay, az) = a.in_space()
  (bx, by, bz) = b.in_space()
  chord = (ax - bx).hypot(ay - by).hypot(az - bz)
  2.0 * flattest_radius_km * (chord / (2.0 * flattest_radius_km)).asin()
}

// Kilometers from the earth's center along three axes.
fn Point.in_space(self) -> (F64, F64, F64) {
  north = from_billionths(@latitude).to_radians()
  east = from_billionths(@longitude).to_radians()
  normal = equator_radius_km / (1.0 - eccentricity_squared * north.sin().powi(2)).sqrt()
  from_axis = normal * north.cos()
  height = normal * (1.0 - eccentricity_squared) * north.sin()
  (from_axis * east.cos(), from_axis * east.sin(), height)
}

fn from_billionths(count: Int) -> F64 { F64(count) / F64(billion) }
