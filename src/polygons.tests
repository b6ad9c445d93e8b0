fn point(pair: Str) -> Point {
  (latitude, longitude) = pair.cut(',')
  Point.parse(latitude, longitude else "") catch _ { panic("a test's point is valid") }
}

fn polygon(pairs: Str) -> Polygon { Polygon(pairs.words().map(pair => point(pair))) }

test "a concave polygon covers its inside, edges and corners, but not its notch" {
  notched = polygon(each("0,0 0,4 4,4 2,2 4,0 0,0", "0,0 4,0 2,2 4,4 0,4 0,0"))
  expect notched.flaw is none
  for inside in ["1,1", "2,1", "2,3", "2,2", "0,0", "0,2", "3,3", "4,4"] {
    expect notched.covers(point(inside))
  }

  for outside in ["3,2", "4,2", "2,-1", "0,5", "2.000000001,2", "-0.000000001,2"] {
    expect not notched.covers(point(outside))
  }
}

test "a place on a slanting edge is covered, though floats would miss it" {
  expect polygon("0.1,0.1 0.7,0.4 0.7,0.1 0.1,0.1").covers(point("0.3,0.2"))
}

test "a polygon may cross the 180th meridian" {
  fiji = polygon("-15,177 -15,-178 -20,-178 -20,177 -15,177")
  expect fiji.flaw is none
  expect fiji.covers(point(each("-17,178", "-17,180", "-17,-180", "-17,-179")))
  expect not fiji.covers(point(each("-17,0", "-17,176", "-17,-177")))
}

test "180 east and 180 west are the same meridian" {
  expect polygon("0,170 0,180 5,180 5,170 0,170").covers(point("2,-180"))
  expect polygon("0,-170 0,-180 5,-180 5,-170 0,-170").covers(point("2,180"))
}

test "a polygon that can't be trusted has a flaw" {
  expect polygon("80,0 80,120 80,-120 80,0").flaw == :ambiguous
  expect polygon("0,-100 0,100 9,100 9,-100 0,-100").flaw == :ambiguous
  expect polygon("-90,-180 -90,180 90,180 90,-180 -90,-180").flaw == :ambiguous
  expect polygon("-85,-179.9 -85,179.9 85,179.9 85,-179.9 -85,-179.9").flaw == :ambiguous
  expect polygon("-9,-180 -9,180 9,180 9,-180 -9,-180").flaw == :flat
  expect polygon(each("1,1 1,1 1,1 1,1", "0,0 1,1 2,2 0,0", "0,0 0,1 1,1 0,1 0,0")).flaw == :flat
  expect polygon(each("0,0 2,2 2,0 0,2 0,0", "0,0 9,5 9,0 0,2 0,0")).flaw == :crossed
}

test "a star's middle is covered, though the ring goes around it twice" {
  expect polygon("10,0 -8,6 3,-10 3,10 -8,-6 10,0").covers(point("0,0"))
}

type Small = Int where -3 <= it <= 3
data Cell { north: Small, east: Small }

// The model: a triangle covers the places that split it into three parts with the same total area.
fn twice_area(a: Cell, b: Cell, c: Cell) -> Int {
  (a.east * (b.north - c.north) + b.east * (c.north - a.north) + c.east * (a.north - b.north)).abs()
}

fn Cell.around(self, meridian: Int) -> Point {
  east = meridian + @east
  point("{@north},{if east > 180 { east - 360 } else { east }}")
}

test "any triangle agrees with a model, on either side of the globe" (a: Cell, b: Cell, c: Cell) {
  meridian = each(0, 180)
  triangle = Polygon([a, b, c, a].map(cell => cell.around(meridian)))
  whole = twice_area(a, b, c)
  expect triangle.flaw == if whole == 0 { :flat } else { none }
  if whole == 0 { return }

  for north in -3..=3 {
    for east in -3..=3 {
      cell = Cell { north, east }
      parts = twice_area(cell, b, c) + twice_area(a, cell, c) + twice_area(a, b, cell)
      expect triangle.covers(cell.around(meridian)) == (parts == whole)
    }
  }
}

test "a polygon anywhere covers its own corners, or has a flaw" (first: Point, rest: List<Point>) {
  ring = [first] + rest + [first]
  shape = Polygon(ring)
  expect shape.flaw == :ambiguous or ring.all(corner => shape.covers(corner))
}
