import ./geometry { spot }
import ./helpers { arm, bone }
import ./skin { trace_outline }
import ./weights { Percent }

fn percents_at(at: Spot, corners: [Spot], skeleton: Skeleton) -> List<Percent> {
  spots = trace_outline(corners)
  tie(spots, corners, skeleton)[spots.find(at) else panic("it's on the outline")].percents
}

test "a point follows the bone beside it, and is shared at a joint" {
  sleeve = [spot(-30, -6), spot(90, -6), spot(90, 6), spot(-30, 6)]
  expect percents_at(spot(-30, -6), sleeve, arm()) == [100, 0]
  expect percents_at(spot(30, -6), sleeve, arm()) == [50, 50]
  expect percents_at(spot(90, 6), sleeve, arm()) == [0, 100]
}

test "a bone that's nearer across a gap doesn't pull" {
  // A thick leg and a thin one, side by side.
  legs = [
    spot(0, 0),
    spot(120, 0),
    spot(120, 300),
    spot(105, 300),
    spot(105, 60),
    spot(100, 60),
    spot(100, 300),
    spot(0, 300),
  ]
  var skeleton = Skeleton.new()
  skeleton.move_joint(:root, spot(50, 30))
  skeleton.add(bone(:root, spot(50, 290)))
  skeleton.add(bone(:root, spot(112, 30)))
  skeleton.add(bone(:tip(1), spot(112, 290)))
  expect percents_at(spot(100, 180), legs, skeleton) == [100, 0, 0]
  expect percents_at(spot(105, 180), legs, skeleton) == [0, 0, 100]
}

test "a bone isn't seen through a corner of another leg" {
  // The right leg has a knee at (105, 180), level with a point of the left leg.
  legs = [
    spot(0, 0),
    spot(160, 0),
    spot(160, 300),
    spot(105, 300),
    spot(105, 180),
    spot(105, 60),
    spot(100, 60),
    spot(100, 300),
    spot(0, 300),
  ]
  var skeleton = Skeleton.new()
  skeleton.move_joint(:root, spot(50, 30))
  skeleton.add(bone(:root, spot(50, 290)))
  skeleton.add(bone(:root, spot(130, 30)))
  skeleton.add(bone(:tip(1), spot(130, 290)))
  expect percents_at(spot(100, 180), legs, skeleton) == [100, 0, 0]
}

test "the tip of a star sees the bone in its middle, and not a nearer one that's outside" {
  star = [spot(0, -180), spot(120, 180), spot(-180, -60), spot(180, -60), spot(-120, 180)]
  var skeleton = Skeleton.new()
  skeleton.add(bone(:root, spot(0, -20)))
  skeleton.add(bone(:root, spot(150, -150)))
  skeleton.add(bone(:tip(1), spot(60, -180)))
  expect percents_at(spot(0, -180), star, skeleton)[2] == 0
}

test "an outline that has no bone inside it is tied to the nearest" {
  expect percents_at(spot(200, 0), [spot(200, 0), spot(210, 0), spot(200, 9)], arm())[1] > 50
}

test "any outline can be tied, however tangled" (corners: List<(i8, i8)>) {
  drawn = corners.map(((x, y)) => spot(x, y))
  for weights in tie(trace_outline(drawn), drawn, arm()) { expect weights.percents.sum() == 100 }
}

// On a grid, many lines of sight graze a corner, so the least change in what counts as inside shows
// here. The total is what the program gave while any crossing counted as leaving.
test "outlines that don't cross themselves are tied as they always were" {
  comb = [(0, 0), (1, 2), (2, 0), (3, 3), (4, 1), (6, 0), (6, 6), (4, 4), (3, 6), (2, 3), (0, 5)]
  corners = comb[..].map(((x, y)) => spot(60 * x, 60 * y))
  var total = 0
  for place in 0..49 {
    var skeleton = Skeleton.new()
    skeleton.move_joint(:root, spot(180, 240))
    skeleton.add(bone(:root, spot(place % 7 * 60, place / 7 * 60)))
    skeleton.add(bone(:root, spot(300, 180)))
    for index, weights in tie(trace_outline(corners), corners, skeleton) {
      total += index * weights.percents[0]
    }
  }

  expect total == 35_576_224
}
