import ./geometry { Segment, point }

fn box(left: F64, right: F64) -> List<Point> {
  [point(left, 0.0), point(right, 0.0), point(right, 4.0), point(left, 4.0)]
}

test "a cell is covered by as many dots as are inside" {
  expect covered_dots(Canvas.new(4, 1), Polygon.new(box(1.0, 6.0))) == [4, 8, 8, 0]
}

test "a shape that overlaps itself has no hole" {
  two_laps = box(0.0, 4.0) + [point(0.0, 0.0)] + box(2.0, 6.0) + [point(2.0, 0.0)]
  expect covered_dots(Canvas.new(3, 1), Polygon.new(two_laps)) == [8, 8, 8]
}

test "the cells that are filled are those that a bone is inside in" (corners: [(u8, u8); 9]) {
  shape = Polygon.new(corners[..].map(((x, y)) => point(F64(x % 60), F64(y % 60))))
  for cell, count in covered_dots(Canvas.new(30, 15), shape) {
    middle = point(F64(cell % 30 * 2 + 1), F64(cell / 30 * 4 + 2))

    // A cell that the outline passes through is partly filled.
    if shape.edges.any(edge => edge.distance_to(middle) < 2.0) { continue }
    bone = Segment { from: middle - point(0.5, 1.0), to: middle + point(0.5, 1.0) }
    expect count == if shape.encloses(bone) { 8 } else { 0 }
  }
}

test "levels blend across the inside, and stay out of the outside" {
  levels = spread_inward(Canvas.new(5, 1), [0.0, none, 1.0, none, none], [8, 8, 8, 0, 0])
  expect levels == [0.0, levels[1], 1.0, none, none]
  expect levels[1] is some(middle) and (middle - 0.5).abs() < 0.01
}
