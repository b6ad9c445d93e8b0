// Polygons whose edges are straight on a plain grid of latitude and longitude. All the arithmetic
// is exact.
import ./decimals { billion }
import ./geo { Latitude, Point }

const quarter_turn = 90 * billion
const half_turn = 180 * billion
const full_turn = 360 * billion

// A longitude that may run on past the 180th meridian.
type Easting = Int where -half_turn - full_turn <= it <= half_turn + full_turn
data Corner { x: Easting, y: Latitude }
data Edge { start: Corner, end: Corner }

// Why a polygon may not show the place that its author meant.
pub table Flaw | message: Str {
  ambiguous    | "has a polygon that could go either way around the globe"
  crossed      | "has a polygon that touches or crosses itself"
  flat         | "has a polygon that encloses nothing"
}

pub type Polygon { edges: List<Edge>, pub readonly flaw: Flaw? }

pub Polygon is Equal

// `ring` ends with the point that it starts with.
pub fn Polygon.new(ring: [Point]) -> Polygon {
  require ring.first() == ring.last()

  claim result.flaw == :ambiguous or follows(result.edges, ring)
  claim if result.flaw is none { is_simple(sides_of(result.edges)) }
  claim if result.flaw == :crossed { not is_simple(sides_of(result.edges)) }

  edges = flatten(ring) else return Polygon { edges: [], flaw: :ambiguous }
  Polygon { flaw: flaw_of(edges), edges }
}

// An edge that jumps more than halfway around the globe is taken to cross the 180th meridian. If
// there are still very long edges on that reading, as around a pole or in a box that's meant for
// the whole world, this returns none.
fn flatten(ring: [Point]) -> List<Edge>? {
  plain = edges_of(ring.map(point => Corner { x: point.longitude, y: point.latitude }))
  if plain.all(edge => edge.width() <= half_turn) { return plain }

  pacific = edges_of(ring.map(point => {
    Corner { x: point.longitude.floor_mod(full_turn), y: point.latitude }
  }))

  if pacific.all(edge => max(edge.width(), edge.height()) < quarter_turn) { pacific } else { none }
}

fn edges_of(corners: [Corner]) -> List<Edge> {
  var edges = List<Edge>()
  for i in 1..corners.size { edges.push(Edge { start: corners[i - 1], end: corners[i] }) }
  edges
}

fn flaw_of(edges: [Edge]) -> Flaw? {
  // A corner that's written twice in a row is harmless.
  sides = edges.filter(edge => edge.start != edge.end)
  if encloses_nothing(sides) { return :flat }
  if meets_itself(sides) { :crossed } else { none }
}

// Whether the ring keeps to one line, or comes back along every edge that it went out by.
fn encloses_nothing(edges: [Edge]) -> Bool {
  first = edges.first() else return true
  if edges.all(edge => first.turn_to(edge.end) == 0) { return true }

  // No area isn't enough by itself, since the halves of an even bow tie cancel out.
  var twice_the_area: i128 = 0
  for i, edge in edges {
    invariant twice_the_area.abs() <= i * 2 * (3 * full_turn) * half_turn

    twice_the_area += edge.turn_to(first.start)
  }

  if twice_the_area != 0 { return false }
  drawn = Set.of(edges)
  edges.all(edge => drawn.has(Edge { start: edge.end, end: edge.start }))
}

// Sweeps northward, so that an edge is only compared with those that share some latitude with it.
// Longitude breaks the ties, or a long border that follows a parallel would be slow.
fn meets_itself(edges: [Edge]) -> Bool {
  claim result == not is_simple(edges)

  northward = edges.sorted_by(edge => (edge.south(), edge.west()))
  for i, edge in northward {
    invariant every k in 0..i {
      every j in k + 1..northward.size { not clash(northward[k], northward[j]) }
    }

    if meets_any(edge, northward[i + 1..]) { return true }
  }

  false
}

// Stops at the first edge that begins beyond this one, since all the rest do too.
fn meets_any(edge: Edge, northward: [Edge]) -> Bool {
  proved require every j in 0..northward.size {
    every i in 0..j {
      (northward[i].south(), northward[i].west()) <= (northward[j].south(), northward[j].west())
    }
  }

  claim result == any other in northward { clash(edge, other) }

  for other in northward {
    if (other.south(), other.west()) > (edge.north(), edge.east()) { break }
    if edge.meets(other) { return true }
  }

  prove every other in northward {
    if clash(edge, other) {
      other.west() <= edge.east() and other.south() <= edge.north()
    }
  } by {
    clashing_edges_overlap(edge, other)
  }

  false
}

// A place on an edge is covered, and so is one that the ring winds around more than once.
pub fn Polygon.covers(self, place: Point) -> Bool {
  claim every edge in @edges {
    every spot: Corner {
      if is_at(spot, place) and lies_on(spot, edge) { result }
    }
  }

  // Every longitude meets at a pole.
  is_pole = place.latitude.abs() == quarter_turn
  if is_pole and @edges.any(edge => edge.start.y == place.latitude) { return true }

  [0, full_turn, -full_turn].any(shift => {
    @winds_around(Corner { x: place.longitude + shift, y: place.latitude })
  })
}

fn Polygon.winds_around(self, spot: Corner) -> Bool {
  claim if any edge in @edges { lies_on(spot, edge) } { result }

  var windings = 0
  for edge in @edges {
    if spot.y < edge.south() or spot.y > edge.north() { continue }
    turn = edge.turn_to(spot)
    if turn == 0 and edge.west() <= spot.x <= edge.east() { return true }
    if edge.start.y <= spot.y < edge.end.y and turn > 0 { windings += 1 }
    if edge.end.y <= spot.y < edge.start.y and turn < 0 { windings -= 1 }
  }

  windings != 0
}

// Positive if the spot is to the left of the edge's line, negative to its right, and 0 on it.
fn Edge.turn_to(self, spot: Corner) -> i128 {
  i128(@end.x - @start.x) * (spot.y - @start.y) - i128(@end.y - @start.y) * (spot.x - @start.x)
}

// An edge's end belongs to the edge after it, so that neighbors don't meet just by being joined.
fn Edge.meets(self, other: Edge) -> Bool {
  claim result == clash(self, other)

  if other.west() > @east() or other.east() < @west() { return false }
  @passes(other.start)
    or other.passes(@start)
    or (@separates_ends_of(other) and other.separates_ends_of(self))
}

fn Edge.passes(self, spot: Corner) -> Bool {
  @west() <= spot.x <= @east()
    and @south() <= spot.y <= @north()
    and spot != @end
    and @turn_to(spot) == 0
}

fn Edge.separates_ends_of(self, other: Edge) -> Bool {
  @turn_to(other.start).sign() * @turn_to(other.end).sign() < 0
}

fn Edge.south(self) -> Latitude { min(@start.y, @end.y) }
fn Edge.north(self) -> Latitude { max(@start.y, @end.y) }
fn Edge.west(self) -> Easting { min(@start.x, @end.x) }
fn Edge.east(self) -> Easting { max(@start.x, @end.x) }
fn Edge.width(self) -> Int { @east() - @west() }
fn Edge.height(self) -> Int { @north() - @south() }

// What the claims above mean, written apart from the code that they check.

// Positive if going from a to b to c turns left, negative if it turns right, and 0 on a line.
spec fn bend(a: Corner, b: Corner, c: Corner) -> Int {
  (b.x - a.x) * (c.y - a.y) - (b.y - a.y) * (c.x - a.x)
}

spec fn lies_on(spot: Corner, edge: Edge) -> Bool {
  bend(edge.start, edge.end, spot) == 0
    and min(edge.start.x, edge.end.x) <= spot.x <= max(edge.start.x, edge.end.x)
    and min(edge.start.y, edge.end.y) <= spot.y <= max(edge.start.y, edge.end.y)
}

// Whether the ends of `a` are on opposite sides of the line through `b`.
spec fn straddles(a: Edge, b: Edge) -> Bool {
  (first, second) = (bend(b.start, b.end, a.start), bend(b.start, b.end, a.end))
  first < 0 < second or second < 0 < first
}

spec fn starts_on(a: Edge, b: Edge) -> Bool { lies_on(a.start, b) and a.start != b.end }

// Whether two edges of a ring touch or cross, other than where one leads into the other.
spec fn clash(a: Edge, b: Edge) -> Bool {
  starts_on(a, b) or starts_on(b, a) or (straddles(a, b) and straddles(b, a))
}

spec fn is_simple(edges: [Edge]) -> Bool {
  every i, a in edges {
    every j, b in edges { i == j or not clash(a, b) }
  }
}

spec fn sides_of(edges: [Edge]) -> [Edge] { edges.filter(edge => edge.start != edge.end) }

spec fn is_at(corner: Corner, point: Point) -> Bool {
  corner.y == point.latitude
    and (corner.x == point.longitude or corner.x == point.longitude + full_turn)
}

// Whether the edges join each point of the ring to the next.
spec fn follows(edges: [Edge], ring: [Point]) -> Bool {
  edges.size == max(ring.size - 1, 0)
    and every i, edge in edges { is_at(edge.start, ring[i]) and is_at(edge.end, ring[i + 1]) }
}

// Edges that clash have a point in common, so neither is wholly north or east of the other.
proof fn clashing_edges_overlap(a: Edge, b: Edge) {
  require clash(a, b)

  claim b.west() <= a.east() and b.south() <= a.north()

  if straddles(a, b) and straddles(b, a) {
    (p, q) = (bend(b.start, b.end, a.start), bend(b.start, b.end, a.end))
    (r, s) = (bend(a.start, a.end, b.start), bend(a.start, a.end, b.end))
    if p > 0 {
      means_overlap(a.start.x, a.end.x, -q, p, b.start.x, b.end.x, s, -r)
      means_overlap(a.start.y, a.end.y, -q, p, b.start.y, b.end.y, s, -r)
    } else {
      means_overlap(a.start.x, a.end.x, q, -p, b.start.x, b.end.x, -s, r)
      means_overlap(a.start.y, a.end.y, q, -p, b.start.y, b.end.y, -s, r)
    }
  }
}

// If a weighted mean of a and b is also one of c and d, the two ranges overlap.
proof fn means_overlap(a: Int, b: Int, wa: Int, wb: Int, c: Int, d: Int, wc: Int, wd: Int) {
  require wa > 0, wb > 0, wc > 0, wd > 0, wa + wb == wc + wd
  require a * wa + b * wb == c * wc + d * wd

  claim min(c, d) <= max(a, b)
}
