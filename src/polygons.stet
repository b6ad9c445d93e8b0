// Polygons whose edges are straight on a plain grid of latitude and longitude. All the arithmetic
// is exact.
import ./decimals { billion }
import ./geo { Latitude, Point }

const quarter_turn = 90 * billion
const half_turn = 180 * billion
const full_turn = 360 * billion

// A longitude that may run on past the 180th meridian.
type Easting = Int where -half_turn - full_turn <= it <= half_turn + full_turn
data Corner { x: Easting, y: Latitude }
data Edge { start: Corner, end: Corner }

// Why a polygon may not show the place that its author meant.
pub table Flaw | message: Str {
  ambiguous    | "has a polygon that could go either way around the globe"
  crossed      | "has a polygon that touches or crosses itself"
  flat         | "has a polygon that encloses nothing"
}

pub type Polygon { edges: List<Edge>, pub readonly flaw: Flaw? }

pub Polygon is Equal

// `ring` ends with the point that it starts with.
pub fn Polygon.new(ring: [Point]) -> Polygon {
  require ring.first() == ring.last()

  edges = flatten(ring) else return Polygon { edges: [], flaw: :ambiguous }
  Polygon { flaw: flaw_of(edges), edges }
}

// An edge that jumps more than halfway around the globe is taken to cross the 180th meridian. If
// there are still very long edges on that reading, as around a pole or in a box that's meant for
// the whole world, this returns none.
fn flatten(ring: [Point]) -> List<Edge>? {
  plain = edges_of(ring.map(point => Corner { x: point.longitude, y: point.latitude }))
  if plain.all(edge => edge.width() <= half_turn) { return plain }

  pacific = edges_of(ring.map(point => {
    Corner { x: point.longitude.floor_mod(full_turn), y: point.latitude }
  }))

  if pacific.all(edge => max(edge.width(), edge.height()) < quarter_turn) { pacific } else { none }
}

fn edges_of(corners: [Corner]) -> List<Edge> {
  var edges = List<Edge>()
  for i in 1..corners.size { edges.push(Edge { start: corners[i - 1], end: corners[i] }) }
  edges
}

fn flaw_of(edges: [Edge]) -> Flaw? {
  // A corner that's written twice in a row is harmless.
  sides = edges.filter(edge => edge.start != edge.end)
  if encloses_nothing(sides) { return :flat }
  if meets_itself(sides) { :crossed } else { none }
}

// Whether the ring keeps to one line, or comes back along every edge that it went out by.
fn encloses_nothing(edges: [Edge]) -> Bool {
  first = edges.first() else return true
  if edges.all(edge => first.turn_to(edge.end) == 0) { return true }

  // No area isn't enough by itself, since the halves of an even bow tie cancel out.
  if edges.sum(edge => edge.turn_to(first.start)) != 0 { return false }
  drawn = Set.of(edges)
  edges.all(edge => drawn.has(Edge { start: edge.end, end: edge.start }))
}

// Sweeps northward, so that an edge is only compared with those that share some latitude with it.
// Longitude breaks the ties, or a long border that follows a parallel would be slow.
fn meets_itself(edges: [Edge]) -> Bool {
  northward = edges.sorted_by(edge => (edge.south(), edge.west()))
  for i, edge in northward {
    for other in northward[i + 1..] {
      if (other.south(), other.west()) > (edge.north(), edge.east()) { break }
      if edge.meets(other) { return true }
    }
  }

  false
}

// A place on an edge is covered, and so is one that the ring winds around more than once.
pub fn Polygon.covers(self, place: Point) -> Bool {
  [0, full_turn, -full_turn].any(shift => {
    @winds_around(Corner { x: place.longitude + shift, y: place.latitude })
  })
}

fn Polygon.winds_around(self, spot: Corner) -> Bool {
  var windings = 0
  for edge in @edges {
    if spot.y < edge.south() or spot.y > edge.north() { continue }
    turn = edge.turn_to(spot)
    if turn == 0 and edge.west() <= spot.x <= edge.east() { return true }
    if edge.start.y <= spot.y < edge.end.y and turn > 0 { windings += 1 }
    if edge.end.y <= spot.y < edge.start.y and turn < 0 { windings -= 1 }
  }

  windings != 0
}

// Positive if the spot is to the left of the edge's line, negative to its right, and 0 on it.
fn Edge.turn_to(self, spot: Corner) -> i128 {
  i128(@end.x - @start.x) * (spot.y - @start.y) - i128(@end.y - @start.y) * (spot.x - @start.x)
}

// An edge's end belongs to the edge after it, so that neighbors don't meet just by being joined.
fn Edge.meets(self, other: Edge) -> Bool {
  if other.west() > @east() or other.east() < @west() { return false }
  @passes(other.start)
    or other.passes(@start)
    or (@separates_ends_of(other) and other.separates_ends_of(self))
}

fn Edge.passes(self, spot: Corner) -> Bool {
  @west() <= spot.x <= @east()
    and @south() <= spot.y <= @north()
    and spot != @end
    and @turn_to(spot) == 0
}

fn Edge.separates_ends_of(self, other: Edge) -> Bool {
  @turn_to(other.start).sign() * @turn_to(other.end).sign() < 0
}

fn Edge.south(self) -> Latitude { min(@start.y, @end.y) }
fn Edge.north(self) -> Latitude { max(@start.y, @end.y) }
fn Edge.west(self) -> Easting { min(@start.x, @end.x) }
fn Edge.east(self) -> Easting { max(@start.x, @end.x) }
fn Edge.width(self) -> Int { @east() - @west() }
fn Edge.height(self) -> Int { @north() - @south() }
