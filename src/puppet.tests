import ./geometry { point, spot }
import ./helpers { percents_at, sleeve }

test "the skin is tied whether the outline or the bones come first" {
  var bones_first = sleeve()
  bones_first.set_corners([])
  bones_first.set_corners(sleeve().corners)
  expect bones_first == sleeve()
  expect sleeve().skin[0].weights.percents == [100, 0]
}

test "moving a joint ties the skin again" {
  var puppet = sleeve()
  expect percents_at(puppet, spot(120, -24)) == [50, 50]
  puppet.move_joint(:tip(0), spot(200, 0))
  expect percents_at(puppet, spot(120, -24)) == [100, 0]
}

test "removing a bone removes what it carries, and leaves the other bones' angles" {
  var puppet = sleeve()
  puppet.add_bone("other", :root, spot(0, 20))
  puppet.turn(2, 100)
  puppet.remove_branch(0)
  expect puppet.skeleton.bones.map(bone => bone.name) == ["other"] and puppet.pose.angles == [100]
  puppet.remove_branch(0)
  expect puppet.skin.all(point => point.weights == Weights.untied())
}

test "tightening a limit brings the joint back to it" {
  var puppet = sleeve()
  puppet.turn(1, 5000)
  expect puppet.pose.angles == [0, 750]
  puppet.set_limits(1, Limits { least: 0, most: 200 })
  expect puppet.pose.angles == [0, 200]
}

test "posing and returning to rest changes nothing" {
  var puppet = sleeve()
  puppet.pull(:tip(1), point(100.0, 150.0))
  puppet.pull(:root, point(5.0, 5.0))
  expect puppet != sleeve()
  puppet.return_to_rest()
  expect puppet == sleeve()
}
