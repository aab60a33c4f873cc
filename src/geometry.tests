// A leaf has a corner above its middle line and one below it at each of five columns, so it's easy
// to say what's inside. On so small a grid, lines often pass through corners and run along sides.
type Width = Int where 1 <= it <= 3
data Column { above: Width, below: Width }

// A straight line is inside if it is at each column that it reaches. The first end is the left one.
fn is_in_leaf(leaf: [Column], from: (Int, Int), to: (Int, Int)) -> Bool {
  if from.0 < 0 or to.0 >= leaf.size { return false }
  run = to.0 - from.0
  if run == 0 {
    return [from.1, to.1].all(y => -leaf[to.0].above <= y <= leaf[to.0].below)
  }

  for x in from.0..=to.0 {
    height = from.1 * (to.0 - x) + to.1 * (x - from.0)
    if not -leaf[x].above * run <= height <= leaf[x].below * run { return false }
  }

  true
}

fn on_page(at: (Int, Int), is_upright: Bool) -> Point {
  if is_upright { point(F64(at.1), F64(at.0)) } else { point(F64(at.0), F64(at.1)) }
}

test "a line is enclosed just if no part of it is outside" (leaf: [Column; 5], is_upright: Bool) {
  top = List.filled_by(5, x => on_page((x, -leaf[x].above), is_upright))
  bottom = List.filled_by(5, x => on_page((x, leaf[x].below), is_upright))
  shape = Polygon.new(top + bottom.reversed())
  grid = List.filled_by(7 * 9, i => (i / 9 - 1, i % 9 - 4))
  for index, from in grid {
    for to in grid[index + 1..] {
      (start, end) = (on_page(from, is_upright), on_page(to, is_upright))
      expect shape.encloses(Segment { from: start, to: end }) == is_in_leaf(leaf, from, to)
      expect shape.encloses(Segment { from: end, to: start }) == is_in_leaf(leaf, from, to)
    }
  }
}
