import ./geometry { spot }

expect trace_outline([]).is_empty()
expect trace_outline([spot(3, 4)]) == [spot(3, 4)]

test "a long side gets points along it" {
  expect trace_outline([spot(0, 0), spot(30, 0), spot(30, 5)])
    == [spot(0, 0), spot(10, 0), spot(20, 0), spot(30, 0), spot(30, 5), spot(20, 3), spot(10, 2)]
}

test "the outline has every corner, and no wide gap" (corners: [Spot; 3]) {
  spots = trace_outline(corners)
  for corner in corners { expect spots.has(corner) }
  for index, at in spots {
    expect (spots[(index + 1) % spots.size].point() - at.point()).length() < F64(spacing + 2)
  }
}
