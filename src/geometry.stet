// Points on the page. x grows to the right and y grows downward, so a positive angle is clockwise.
import vectors { Vec2 }

pub type Point = Vec2<F64>

pub fn point(x: F64, y: F64) -> Point { Vec2 { x, y } }

// `turn` is in radians.
pub fn turned(offset: Point, turn: F64) -> Point { offset.rotate(point(turn.cos(), turn.sin())) }

// What's drawn has whole coordinates, so that it's saved and restored exactly.
pub const page_edge = 1000

pub type Coordinate = Int where -page_edge <= it <= page_edge
pub data Spot { x: Coordinate, y: Coordinate }

pub fn spot(x: Coordinate, y: Coordinate) -> Spot { Spot { x, y } }

pub fn Spot.point(self) -> Point { point(F64(@x), F64(@y)) }

// Returns the nearest spot, or none if the point is off the page.
pub fn Spot.near(at: Point) -> Spot? {
  x = try at.x.round().to_int(-page_edge, page_edge)
  y = try at.y.round().to_int(-page_edge, page_edge)
  Spot { x, y }
}

expect Spot.near(point(1.6, -2.4)) == spot(2, -2)
expect Spot.near(point(0.0, 1000.6)) is none

// Returns the nearest spot, which is on the page's edge if the point is beyond it.
pub fn Spot.clamped(at: Point) -> Spot {
  Spot {
    x: at.x.round().to_int_clamped(-page_edge, page_edge),
    y: at.y.round().to_int_clamped(-page_edge, page_edge),
  }
}

pub data Segment { from: Point, to: Point }

pub fn Segment.nearest_to(self, at: Point) -> Point {
  along = @to - @from
  if along.length_squared() == 0.0 { return @from }
  @from + along * ((at - @from).dot(along) / along.length_squared()).clamp(0.0, 1.0)
}

pub fn Segment.distance_to(self, at: Point) -> F64 { (@nearest_to(at) - at).length() }

// Returns whether each has an end on either side of the other. Touching isn't crossing.
pub fn Segment.crosses(self, other: Segment) -> Bool { @separates(other) and other.separates(self) }

fn Segment.separates(self, other: Segment) -> Bool {
  along = @to - @from
  along.cross(other.from - @from) * along.cross(other.to - @from) < 0.0
}

// How far along the segment a point is, from 0 to 1, if it lies exactly on it and between its ends.
fn Segment.part_at(self, at: Point) -> F64? {
  (along, offset) = (@to - @from, at - @from)
  is_on_it = along.cross(offset) == 0.0 and 0.0 < along.dot(offset) < along.length_squared()
  if is_on_it { along.dot(offset) / along.length_squared() } else { none }
}

// The x at which the segment passes height `y`. Its upper end counts and its lower end doesn't, so
// a polygon always passes a height an even number of times.
pub fn Segment.x_at(self, y: F64) -> F64? {
  if (@from.y > y) == (@to.y > y) { return none }
  @from.x + (y - @from.y) / (@to.y - @from.y) * (@to.x - @from.x)
}

// What passing the segment adds to the count of laps around a place, which is 1 if it runs
// downward.
pub fn Segment.winding(self) -> Int {
  if @to.y > @from.y { 1 } else { -1 }
}

pub type Polygon { pub readonly edges: List<Segment> }

pub fn Polygon.new(points: [Point]) -> Polygon {
  edges =
    List.filled_by(points.size, i => Segment { from: points[i], to: points[(i + 1) % points.size] })
  Polygon { edges }
}

// Inside is wherever the edges go round, however many times, which is what the screen fills.
pub fn Polygon.contains(self, at: Point) -> Bool {
  @edges.sum(edge => if edge.x_at(at.y) is some(x) and x > at.x { edge.winding() } else { 0 }) != 0
}

// The edges themselves count as inside. A segment can leave by a corner without crossing an edge,
// so each stretch between the corners that it passes is tried.
pub fn Polygon.encloses(self, segment: Segment) -> Bool {
  if @edges.any(edge => edge.crosses(segment)) { return @stays_inside_across_edges(segment) }
  corners = @edges.filter_map(edge => segment.part_at(edge.from))
  var start = 0.0
  for end in corners.sorted_by(part => part) + [1.0] {
    middle = segment.from.mix(segment.to, (start + end) / 2.0)
    if not @contains(middle) and not @has_on_edge(middle) { return false }
    start = end
  }

  true
}

// A tangle may be crossed hundreds of times, which is too many stretches to try one by one.
fn Polygon.stays_inside_across_edges(self, segment: Segment) -> Bool {
  @gaps_beside(segment).all(((start, end)) => {
    @has_on_edge(segment.from.mix(segment.to, (start + end) / 2.0))
  })
}

// The edges that have the outside on one side, all the way along. To cross one is to leave.
pub fn Polygon.rims(self) -> List<Segment> {
  @edges.filter(edge => {
    @gaps_beside(edge).has((0.0, 1.0))
      or @gaps_beside(Segment { from: edge.to, to: edge.from }).has((0.0, 1.0))
  })
}

// The stretches of a segment, from 0 to 1 along it, that have the outside just to their right. Each
// ends at the next edge or corner, so an edge lies along either all of it or none.
fn Polygon.gaps_beside(self, segment: Segment) -> List<(F64, F64)> {
  along = segment.to - segment.from

  // Along the segment's whole line, each edge that's passed adds a lap or takes one away.
  var laps = 0, cuts: List<(F64, Int)> = [(1.0, 0)]
  for edge in @edges {
    (from, to) = (along.cross(edge.from - segment.from), along.cross(edge.to - segment.from))
    if from != 0.0 and (from > 0.0) == (to > 0.0) { continue }
    change = if to > 0.0 { 1 } else if from > 0.0 { -1 } else { 0 }
    meeting = if from == 0.0 { edge.from } else { edge.from.mix(edge.to, from / (from - to)) }
    part = along.dot(meeting - segment.from) / along.length_squared()
    if part <= 0.0 { laps += change } else if part < 1.0 { cuts.push((part, change)) }
  }

  var gaps = List<(F64, F64)>(), start = 0.0
  for (end, change) in cuts.sorted_by(cut => cut.0) {
    if laps == 0 and start < end { gaps.push((start, end)) }
    laps += change
    start = end
  }

  gaps
}

// Most edges are ruled out by their line, which is much quicker than finding their distance.
fn Polygon.has_on_edge(self, at: Point) -> Bool {
  @edges.any(
    edge => (edge.to - edge.from).cross(at - edge.from).abs() < 1.0 and edge.distance_to(at) < 1e-9
  )
}

test "a line across a notch isn't inside the shape" {
  notched = Polygon.new([
    point(0.0, 0.0),
    point(5.0, 8.0),
    point(10.0, 0.0),
    point(10.0, 10.0),
    point(0.0, 10.0),
  ])
  expect notched.encloses(Segment { from: point(1.0, 9.0), to: point(9.0, 9.0) })
  expect not notched.encloses(Segment { from: point(1.0, 5.0), to: point(9.0, 5.0) })
  expect not notched.encloses(Segment { from: point(4.0, 1.0), to: point(6.0, 1.0) })
}
