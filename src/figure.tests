import ./geometry { Spot, spot }
import ./helpers { sleeve }
import ./sample { gecko }

fn posed(puppet: Puppet, pose: Pose, at: Spot) -> Point {
  index = puppet.skin.find_where(each => each.at == at) else panic("it's on the outline")
  Figure.of(puppet, pose).outline()[index]
}

test "a point follows its bone, and one that's shared goes halfway" {
  bent = Pose { angles: [0, 750], shift: spot(0, 0) }
  turn = point(F64(75).to_radians().cos(), F64(75).to_radians().sin())
  expect posed(sleeve(), bent, spot(-12, 24)) == point(-12.0, 24.0)

  end = point(120.0, 0.0) + point(132.0, 24.0).rotate(turn)
  expect (posed(sleeve(), bent, spot(252, 24)) - end).length() < 1e-4

  elbow = point(120.0, 0.0) + (point(0.0, 24.0) + point(0.0, 24.0).rotate(turn)) / 2.0
  expect (posed(sleeve(), bent, spot(120, 24)) - elbow).length() < 1e-4
}

test "the inside of a sharp bend pinches, and nothing does at rest" {
  puppet = sleeve()
  expect Figure.of(puppet, puppet.rest_pose()).pinches(puppet).is_empty()
  pinches = Figure.of(puppet, Pose { angles: [0, 750], shift: spot(0, 0) }).pinches(puppet)
  expect not pinches.is_empty()
  for index in pinches { expect puppet.skin[index].at.y == 24 }
}

test "the gecko comes back exactly after every joint is pulled" {
  var puppet = gecko()
  drawing = puppet.skin.map(each => each.at.point())
  for joint in puppet.skeleton.joints() { puppet.pull(joint, point(333.3, -77.7)) }
  expect Figure.of(puppet, puppet.pose).outline() != drawing
  puppet.return_to_rest()
  expect Figure.of(puppet, puppet.pose).outline() == drawing
}
