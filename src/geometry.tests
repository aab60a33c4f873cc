// A leaf has a corner above its middle line and one below it at each of five columns, so it's easy
// to say what's inside. On so small a grid, lines often pass through corners and run along sides.
type Width = Int where 1 <= it <= 3
data Column { above: Width, below: Width }

// A straight line is inside if it is at each column that it reaches. The first end is the left one.
fn is_in_leaf(leaf: [Column], from: (Int, Int), to: (Int, Int)) -> Bool {
  if from.0 < 0 or to.0 >= leaf.size { return false }
  run = to.0 - from.0
  if run == 0 {
    return [from.1, to.1].all(y => -leaf[to.0].above <= y <= leaf[to.0].below)
  }

  for x in from.0..=to.0 {
    height = from.1 * (to.0 - x) + to.1 * (x - from.0)
    if not -leaf[x].above * run <= height <= leaf[x].below * run { return false }
  }

  true
}

fn on_page(at: (Int, Int), is_upright: Bool) -> Point {
  if is_upright { point(F64(at.1), F64(at.0)) } else { point(F64(at.0), F64(at.1)) }
}

test "a line is enclosed just if no part of it is outside" (leaf: [Column; 5], is_upright: Bool) {
  top = List.filled_by(5, x => on_page((x, -leaf[x].above), is_upright))
  bottom = List.filled_by(5, x => on_page((x, leaf[x].below), is_upright))
  shape = Polygon.new(top + bottom.reversed())
  expect shape.rims() == shape.edges
  grid = List.filled_by(7 * 9, i => (i / 9 - 1, i % 9 - 4))
  for index, from in grid {
    for to in grid[index + 1..] {
      (start, end) = (on_page(from, is_upright), on_page(to, is_upright))
      expect shape.encloses(Segment { from: start, to: end }) == is_in_leaf(leaf, from, to)
      expect shape.encloses(Segment { from: end, to: start }) == is_in_leaf(leaf, from, to)
    }
  }
}

// On this grid, outlines cross themselves, go round twice and run back along their own sides.
type GridLine = Int where 0 <= it <= 3
type Tangle = List<(GridLine, GridLine)> where it.size <= 10

// Two places where sides meet a line are at least 1/324 of it apart, so so many samples miss no
// stretch between them.
const samples = 331

// Whether the outline passes through or goes round a place, which is in parts of `1 / samples`.
fn is_on_body(tangle: Tangle, x: Int, y: Int) -> Bool {
  var laps = 0
  for index, corner in tangle {
    next = tangle[(index + 1) % tangle.size]
    (x1, y1) = (corner.0 * samples - x, corner.1 * samples - y)
    (x2, y2) = (next.0 * samples - x, next.1 * samples - y)
    turn = x1 * y2 - x2 * y1
    if turn == 0 and x1 * x2 + y1 * y2 <= 0 { return true }
    if x1 <= 0 < x2 and turn > 0 { laps += 1 }
    if x2 <= 0 < x1 and turn < 0 { laps -= 1 }
  }

  laps != 0
}

test "a line is enclosed just if all of it is on the body, however tangled" (tangle: Tangle) {
  shape = Polygon.new(tangle.map(((x, y)) => point(F64(x), F64(y))))
  rims = shape.rims()
  grid = List.filled_by(16, i => (i / 4, i % 4))
  for index, from in grid {
    for to in grid[index..] {
      is_inside = every step in 0..=samples {
        is_on_body(
          tangle,
          from.0 * samples + (to.0 - from.0) * step,
          from.1 * samples + (to.1 - from.1) * step,
        )
      }

      (start, end) = (on_page(from, false), on_page(to, false))
      expect shape.encloses(Segment { from: start, to: end }) == is_inside
      expect shape.encloses(Segment { from: end, to: start }) == is_inside
      if is_inside {
        expect not rims.any(rim => rim.crosses(Segment { from: start, to: end }))
      }
    }
  }
}
