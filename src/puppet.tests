import ./geometry { point, spot }
import ./helpers { fork, percents_at, sleeve }

test "the skin is tied whether the outline or the bones come first" {
  var bones_first = sleeve()
  bones_first.set_corners([])
  bones_first.set_corners(sleeve().corners)
  expect bones_first == sleeve()
  expect sleeve().skin[0].weights.percents == [100, 0]
}

test "moving a joint ties the skin again" {
  var puppet = sleeve()
  expect percents_at(puppet, spot(120, -24)) == [50, 50]
  puppet.move_joint(:tip(0), spot(200, 0))
  expect percents_at(puppet, spot(120, -24)) == [100, 0]
}

test "removing a bone removes what it carries, and leaves the other bones' angles" {
  var puppet = sleeve()
  puppet.add_bone("other", :root, spot(0, 20))
  puppet.turn(2, 100)
  puppet.remove_branch(0)
  expect puppet.skeleton.bones.map(bone => bone.name) == ["other"] and puppet.pose.angles == [100]
  puppet.remove_branch(0)
  expect puppet.skin.all(point => point.weights == Weights.untied())
}

test "tightening a limit brings the joint back to it" {
  var puppet = sleeve()
  puppet.turn(1, 5000)
  expect puppet.pose.angles == [0, 750]
  puppet.set_limits(1, Limits { least: 0, most: 200 })
  expect puppet.pose.angles == [0, 200]
}

test "posing and returning to rest changes nothing" {
  var puppet = sleeve()
  puppet.pull(:tip(1), point(100.0, 150.0))
  puppet.pull(:root, point(5.0, 5.0))
  expect puppet != sleeve()
  puppet.return_to_rest()
  expect puppet == sleeve()
}

// A trunk that forks into two arms, whose bones were laid in turn. Every bone has an angle of its
// own in the pose and in the sheet, and the first point has paint from all of them.
fn forked() -> Puppet {
  var puppet = Puppet.blank()
  puppet.set_corners([spot(-50, -40), spot(50, -40), spot(0, 20)])
  for index, bone in fork().bones {
    puppet.add_bone(
      ["trunk", "left", "right", "left hand", "right hand"][index],
      bone.start,
      bone.tip,
    )
    puppet.turn(index, 10 + index)
  }

  puppet.keep_pose("first")
  for bone in 0..5 { puppet.turn(bone, 10) }
  puppet.paint(0, Weights.in_proportion([1, 2, 7, 30, 60]))
  puppet
}

test "the bones that are left keep their parents and angles, and the parent gets the paint" {
  var puppet = forked()
  puppet.remove_branch(1)
  expect puppet.skeleton.bones.map(bone => (bone.name, bone.start))
    == [("trunk", :root), ("right", :tip(0)), ("right hand", :tip(1))]
  expect puppet.pose.angles == [20, 22, 24] and puppet.sheet[0].pose.angles == [10, 12, 14]
  expect puppet.skin[0].weights.percents == [33, 7, 60] and puppet.skin[0].is_painted
}

test "a hand's paint passes to its own arm" {
  (hand, percents) = each((3, [1, 32, 7, 60]), (4, [1, 2, 67, 30]))
  var puppet = forked()
  puppet.remove_branch(hand)
  expect puppet.skin[0].weights.percents == percents
}

test "with no parent, only the points that were painted with the branch are tied afresh" {
  var puppet = forked()
  puppet.add_bone("tail", :root, spot(0, 10))
  puppet.add_bone("tip", :tip(5), spot(0, 15))
  puppet.paint(1, Weights.in_proportion([0, 0, 0, 0, 0, 13, 87]))
  puppet.paint(2, Weights.in_proportion([0, 0, 0, 0, 1, 12, 87]))
  puppet.remove_branch(0)

  var afresh = copy puppet
  afresh.tie_afresh()
  expect puppet.skin[1].weights.percents == [13, 87] and puppet.skin[1].is_painted
  expect puppet.skin[0] == afresh.skin[0] and puppet.skin[2..] == afresh.skin[2..]
}

test "unpainted points are tied as if the branch had never been laid" {
  var puppet = forked()
  puppet.remove_branch(each(0..5))
  var afresh = copy puppet
  afresh.tie_afresh()
  expect puppet.skin[1..] == afresh.skin[1..]
}
