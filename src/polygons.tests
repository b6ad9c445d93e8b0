import random

fn point(pair: Str) -> Point {
  (latitude, longitude) = pair.cut(',')
  Point.parse(latitude, longitude else "") catch _ { panic("a test's point is valid") }
}

fn polygon(pairs: Str) -> Polygon { Polygon(pairs.words().map(pair => point(pair))) }

test "a concave polygon covers its inside, edges and corners, but not its notch" {
  notched = polygon(each("0,0 0,4 4,4 2,2 4,0 0,0", "0,0 4,0 2,2 4,4 0,4 0,0"))
  expect notched.flaw is none
  for inside in ["1,1", "2,1", "2,3", "2,2", "0,0", "0,2", "3,3", "4,4"] {
    expect notched.covers(point(inside))
  }

  for outside in ["3,2", "4,2", "2,-1", "0,5", "2.000000001,2", "-0.000000001,2"] {
    expect not notched.covers(point(outside))
  }
}

test "a place on a slanting edge is covered, though floats would miss it" {
  expect polygon("0.1,0.1 0.7,0.4 0.7,0.1 0.1,0.1").covers(point("0.3,0.2"))
}

test "a polygon may cross the 180th meridian" {
  fiji = polygon("-15,177 -15,-178 -20,-178 -20,177 -15,177")
  expect fiji.flaw is none
  expect fiji.covers(point(each("-17,178", "-17,180", "-17,-180", "-17,-179")))
  expect not fiji.covers(point(each("-17,0", "-17,176", "-17,-177")))
}

test "180 east and 180 west are the same meridian" {
  expect polygon("0,170 0,180 5,180 5,170 0,170").covers(point("2,-180"))
  expect polygon("0,-170 0,-180 5,-180 5,-170 0,-170").covers(point("2,180"))
}

test "a pole is one place, whatever longitude it's written with" {
  wedge = polygon(each("-90,10 -80,10 -80,20 -90,20 -90,10", "-90,10 -80,10 -80,20 -90,10"))
  expect wedge.flaw is none
  expect wedge.covers(point(each("-90,0", "-90,10", "-90,-139")))
  expect not wedge.covers(point(each("90,10", "-89.999,0")))
  expect polygon("90,10 80,10 80,20 90,10").covers(point("90,0"))
}

test "a polygon that can't be trusted has a flaw" {
  expect polygon("80,0 80,120 80,-120 80,0").flaw == :ambiguous
  expect polygon("0,-100 0,100 9,100 9,-100 0,-100").flaw == :ambiguous
  expect polygon("-90,-180 -90,180 90,180 90,-180 -90,-180").flaw == :ambiguous
  expect polygon("-85,-179.9 -85,179.9 85,179.9 85,-179.9 -85,-179.9").flaw == :ambiguous
  expect polygon("-9,-180 -9,180 9,180 9,-180 -9,-180").flaw == :flat
  expect polygon(each("1,1 1,1 1,1 1,1", "0,0 1,1 2,2 0,0", "0,0 0,1 1,1 0,1 0,0")).flaw == :flat
  expect polygon(each("0,0 2,2 2,0 0,2 0,0", "0,0 9,5 9,0 0,2 0,0")).flaw == :crossed
}

test "a ring that crosses or touches itself at a corner has a flaw" {
  expect polygon(
    each(
      "0,0 4,4 4,0 1,1 0,2 0,0",                // A corner on the edge that it crosses.
      "0,0 4,4 4,0 1,1.01 0,2 0,0",             // The same, just off that edge.
      "0,0 1,1 4,4 4,0 1,1 0,2 0,0",            // A corner on a corner.
      "0,0 1,1 2,2 2,0 1,1 0,2 0,0",            // The same, with halves that cancel out.
      "1,0 1,4 3,4 1,1 0,0 1,0",                // Through an edge that follows a parallel.
      "0,0 1,1 2,2 5,2 2,5 2,2 1,1 1,0 0,0",    // Along a stretch that both ways share.
      "0,0 0,4 4,4 0,0 0,4 4,4 0,0",            // Twice around.
      "0,0 0,4 4,4 0,2 4,0 0,0",                // A touch, from inside.
      "0,0 0,4 0,2 4,2 0,0",                    // A spike.
      "0,179 4,-177 4,179 1,180 0,-179 0,179",  // On the 180th meridian.
    )
  ).flaw == :crossed
}

test "a repeated corner, a corner on a straight side and a near miss are no flaw" {
  expect polygon(
    each(
      "0,0 0,0 0,4 4,4 4,4 4,4 0,0 0,0",
      "0,0 0,1 0,2 0,4 2,4 4,4 3,3 0,0",
      "0,0 0,4 4,4 0.000000001,2 4,0 0,0",
      "0,179 0,180 0,-180 0,-179 4,180 0,179",
    )
  ).flaw is none
}

test "a star's middle is covered, though the ring goes around it twice" {
  expect polygon("10,0 -8,6 3,-10 3,10 -8,-6 10,0").covers(point("0,0"))
}

type Small = Int where -3 <= it <= 3
data Cell { north: Small, east: Small }

// The model: a triangle covers the places that split it into three parts with the same total area.
fn twice_area(a: Cell, b: Cell, c: Cell) -> Int {
  (a.east * (b.north - c.north) + b.east * (c.north - a.north) + c.east * (a.north - b.north)).abs()
}

fn Cell.around(self, meridian: Int) -> Point {
  east = meridian + @east
  point("{@north},{if east > 180 { east - 360 } else { east }}")
}

test "any triangle agrees with a model, on either side of the globe" (a: Cell, b: Cell, c: Cell) {
  meridian = each(0, 180)
  triangle = Polygon([a, b, c, a].map(cell => cell.around(meridian)))
  whole = twice_area(a, b, c)
  expect triangle.flaw == if whole == 0 { :flat } else { none }
  if whole == 0 { return }

  for north in -3..=3 {
    for east in -3..=3 {
      cell = Cell { north, east }
      parts = twice_area(cell, b, c) + twice_area(a, cell, c) + twice_area(a, b, cell)
      expect triangle.covers(cell.around(meridian)) == (parts == whole)
    }
  }
}

test "a polygon anywhere covers its own corners, or has a flaw" (first: Point, rest: List<Point>) {
  ring = [first] + rest + [first]
  shape = Polygon(ring)
  expect shape.flaw == :ambiguous or ring.all(corner => shape.covers(corner))
}

// The model of a sound ring, which walks each side in turn and solves for where it meets the
// others. It shares nothing with the sweep.
fn Cell.minus(self, other: Cell) -> (Int, Int) { (@east - other.east, @north - other.north) }
fn cross(a: (Int, Int), b: (Int, Int)) -> Int { a.0 * b.1 - a.1 * b.0 }
fn dot(a: (Int, Int), b: (Int, Int)) -> Int { a.0 * b.0 + a.1 * b.1 }

type Overlap = nothing | one_point | a_stretch

// What the sides from a to b and from c to d have in common, counting both ends of each.
fn overlap(a: Cell, b: Cell, c: Cell, d: Cell) -> Overlap {
  (ab, cd, ac) = (b.minus(a), d.minus(c), c.minus(a))
  divisor = cross(ab, cd)
  if divisor != 0 {
    fractions = [cross(ac, cd), cross(ac, ab)].map(part => F64(part) / F64(divisor))
    return if fractions.all(along => 0.0 <= along <= 1.0) { :one_point } else { :nothing }
  }

  if cross(ac, ab) != 0 { return :nothing }
  (to_c, to_d) = (dot(ac, ab), dot(d.minus(a), ab))
  length = min(dot(ab, ab), max(to_c, to_d)) - max(0, min(to_c, to_d))
  if length > 0 { :a_stretch } else if length == 0 { :one_point } else { :nothing }
}

// Each side shares one point with the sides next to it, and nothing with any other.
fn is_simple_ring(cells: [Cell]) -> Bool {
  var ring = cells + [cells[0]]
  ring.dedup()
  sides = ring.size - 1
  for j in 0..sides {
    for i in 0..j {
      allowed: Overlap = if j - i == 1 or j - i == sides - 1 { :one_point } else { :nothing }
      if overlap(ring[i], ring[i + 1], ring[j], ring[j + 1]) != allowed { return false }
    }
  }

  sides >= 3
}

// Seen from inside, the sides' angles add up to a full turn. On a side, one of them is a half turn.
fn is_within(cells: [Cell], spot: Cell) -> Bool {
  var angle = 0.0
  for i, cell in cells {
    (here, next) = (cell.minus(spot), cells[(i + 1) % cells.size].minus(spot))
    if cross(here, next) == 0 and dot(here, next) <= 0 { return true }
    angle += F64(cross(here, next)).atan2(F64(dot(here, next)))
  }

  angle.abs() > 1.0
}

fn polygon_of(cells: [Cell], meridian: Int) -> Polygon {
  Polygon((cells + [cells[0]]).map(cell => cell.around(meridian)))
}

fn grid(low: Small, high: Small) -> List<Cell> {
  var cells = List<Cell>()
  for north in low..=high {
    for east in low..=high { cells.push(Cell { north, east }) }
  }

  cells
}

test "every ring of five corners on a small grid has a flaw unless it's simple" {
  cells = grid(-1, 1)
  first = cells[each(0..9)]
  for choice in 0..9.pow(4) {
    ring = [first] + [1, 9, 81, 729].map(digit => cells[choice / digit % 9])
    expect (polygon_of(ring, 0).flaw is none) == is_simple_ring(ring)
  }
}

// Random corners nearly always cross, so this grows a simple ring, and tries each way to add to it.
test "larger rings agree with a model, on their flaws and on what they cover" (seed: u64) {
  meridian = each(0, 180)
  cells = grid(-3, 3)
  var rng = random.new(seed)
  var ring: List<Cell> = [cells[16], cells[18], cells[31]]
  for _ in 0..40 {
    var larger = copy ring
    larger.insert(rng.below(ring.size), cells[rng.below(cells.size)])
    shape = polygon_of(larger, meridian)
    expect (shape.flaw is none) == is_simple_ring(larger)
    spot = cells[rng.below(cells.size)]
    expect shape.covers(spot.around(meridian)) == is_within(larger, spot)
    if is_simple_ring(larger) { ring = larger }
  }
}
