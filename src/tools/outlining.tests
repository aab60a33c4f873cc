import /src/geometry { spot }
import /src/helpers { paint_point, sleeve }
import /src/weights { Weights }

test "corners are drawn in order on a blank page" {
  studio = after("N L J H ")
  expect studio.puppet().corners == [spot(0, 0), spot(60, 0), spot(60, 60), spot(0, 60)]
  expect after("N L J H xx").puppet().corners == [spot(0, 0), spot(60, 0)]
  expect after("N xx").message == "There's no corner to remove."
}

test "Space on a corner selects it, and the next corner goes after it" {
  expect after("N LL JJ KKHH KL ").puppet().corners
    == [spot(0, 0), spot(60, -60), spot(120, 0), spot(120, 120)]
}

test "a corner can be picked up and moved" {
  expect after("N L J l\rjj\rJ").puppet().corners == [spot(0, 0), spot(60, 0), spot(60, 84)]
}

test "nothing is drawn off the page" {
  studio = after("N" + "L".repeat(17) + " ")
  expect studio.puppet().corners.is_empty() and studio.message == "That's off the page."
}

test "a drag draws freehand, as one step" {
  var studio = after("N")
  studio.act(:press(point(0.0, 0.0)))
  for x in 1..=10 { studio.act(:drag(point(F64(10 * x), 0.0))) }
  expect studio.puppet().corners.map(corner => corner.x) == [0, 20, 40, 60, 80, 100]
  studio.type_keys("u")
  expect studio.puppet() == Puppet.blank()
}

test "the outline is edited at rest, and the pose is kept" {
  expect after("HJ1").shown_pose().is_rest() and not after("HJ1").puppet().pose.is_rest()
}

test "the Outline tool leaves each side's paint, where the outline passes a spot twice" {
  var puppet = sleeve()
  puppet.set_corners([
    spot(0, 0),
    spot(120, 0),
    spot(0, 0),
    spot(0, 60),
    spot(-60, 60),
    spot(-60, 0),
  ])
  paint_point(edit puppet, 5, Weights.in_proportion([1, 99]))

  // The fifth corner is removed, or moved, or has another put after it.
  edited = after("1\t\t\t\t" + each("x", "\rJ", "H "), puppet).puppet()
  expect edited.corners != puppet.corners
  expect edited.skin[5] == puppet.skin[5] and edited.skin.count(point => point.is_painted) == 1
}
