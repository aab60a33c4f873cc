import ./geometry { point, spot }
import ./helpers { fork, paint_point, percents_at, pins_by_name, sleeve }
import ./plain_figure
import ./sample { gecko }
import ./skeleton { Angle }
import ./weights { Percent }

test "the skin is tied whether the outline or the bones come first" {
  var bones_first = sleeve()
  bones_first.set_corners([])
  bones_first.set_corners(sleeve().corners)
  expect bones_first == sleeve()
  expect sleeve().skin[0].weights.percents == [100, 0]
}

test "moving a joint ties the skin again" {
  var puppet = sleeve()
  expect percents_at(puppet, spot(120, -24)) == [50, 50]
  puppet.move_joint(:tip(0), spot(200, 0))
  expect percents_at(puppet, spot(120, -24)) == [100, 0]
}

test "removing a bone removes what it carries, and leaves the other bones' angles" {
  var puppet = sleeve()
  puppet.add_bone("other", :root, spot(0, 20))
  puppet.turn(2, 100)
  puppet.remove_branch(0)
  expect puppet.skeleton.bones.map(bone => bone.name) == ["other"] and puppet.pose.angles == [100]
  puppet.remove_branch(0)
  expect puppet.skin.all(point => point.weights == Weights.untied())
}

test "tightening a limit brings the joint back to it" {
  var puppet = sleeve()
  puppet.turn(1, 5000)
  expect puppet.pose.angles == [0, 750]
  puppet.set_limits(1, Limits { least: 0, most: 200 })
  expect puppet.pose.angles == [0, 200]
}

test "posing and returning to rest changes nothing" {
  var puppet = sleeve()
  puppet.pull(:tip(1), point(100.0, 150.0))
  puppet.pull(:root, point(5.0, 5.0))
  expect puppet != sleeve()
  puppet.return_to_rest()
  expect puppet == sleeve()
}

// A trunk that forks into two arms, whose bones were laid in turn. Every bone has an angle of its
// own in the pose and in the sheet, and the first point has paint from all of them.
fn forked() -> Puppet {
  var puppet = Puppet.blank()
  puppet.set_corners([spot(-50, -40), spot(50, -40), spot(0, 20)])
  for index, bone in fork().bones {
    puppet.add_bone(
      ["trunk", "left", "right", "left hand", "right hand"][index],
      bone.start,
      bone.tip,
    )
    puppet.turn(index, 10 + index)
  }

  puppet.keep_pose("first")
  for bone in 0..5 { puppet.turn(bone, 10) }
  paint_point(edit puppet, 0, Weights.in_proportion([1, 2, 7, 30, 60]))
  puppet
}

test "the bones that are left keep their parents and angles, and the parent gets the paint" {
  var puppet = forked()
  puppet.remove_branch(1)
  expect puppet.skeleton.bones.map(bone => (bone.name, bone.start))
    == [("trunk", :root), ("right", :tip(0)), ("right hand", :tip(1))]
  expect puppet.pose.angles == [20, 22, 24] and puppet.sheet[0].pose.angles == [10, 12, 14]
  expect puppet.skin[0].weights.percents == [33, 7, 60] and puppet.skin[0].is_painted
}

test "a hand's paint passes to its own arm" {
  (hand, percents) = each((3, [1, 32, 7, 60]), (4, [1, 2, 67, 30]))
  var puppet = forked()
  puppet.remove_branch(hand)
  expect puppet.skin[0].weights.percents.map(percent => Int(percent)) == percents
}

test "with no parent, only the points that were painted with the branch are tied afresh" {
  var puppet = forked()
  puppet.add_bone("tail", :root, spot(0, 10))
  puppet.add_bone("tip", :tip(5), spot(0, 15))
  paint_point(edit puppet, 1, Weights.in_proportion([0, 0, 0, 0, 0, 13, 87]))
  paint_point(edit puppet, 2, Weights.in_proportion([0, 0, 0, 0, 1, 12, 87]))
  puppet.remove_branch(0)

  var afresh = copy puppet
  afresh.tie_afresh()
  expect puppet.skin[1].weights.percents == [13, 87] and puppet.skin[1].is_painted
  expect puppet.skin[0] == afresh.skin[0] and puppet.skin[2..] == afresh.skin[2..]
}

test "unpainted points are tied as if the branch had never been laid" {
  var puppet = forked()
  puppet.remove_branch(each(0..5))
  var afresh = copy puppet
  afresh.tie_afresh()
  expect puppet.skin[1..] == afresh.skin[1..]
}

// Two legs that touch, from (60, 24) to (60, 120), so that the outline passes there twice.
fn legs_together() -> Puppet {
  var puppet = Puppet.blank()
  puppet.set_corners([
    spot(0, 0),
    spot(120, 0),
    spot(120, 120),
    spot(60, 120),
    spot(60, 24),
    spot(60, 120),
    spot(0, 120),
  ])
  puppet.add_bone("left", :root, spot(30, 110))
  puppet.add_bone("right", :root, spot(90, 110))
  puppet
}

fn paint_at(puppet: Puppet, at: Spot) -> List<Percent?> {
  puppet.skin
    .filter(point => point.at == at)
    .map(point => if point.is_painted { point.weights.percents[0] } else { none })
}

test "where two sides touch, each keeps its own paint" {
  var puppet = legs_together()
  inseam = spot(60, 72)
  paint_point(
    edit puppet,
    puppet.skin.find_where(point => point.at == inseam) else panic("it's on the outline"),
    Weights.in_proportion([1, 99]),
  )
  if each(false, true) {
    paint_point(
      edit puppet,
      puppet.skin.find_last_where(point => point.at == inseam) else panic("it's on the outline"),
      Weights.in_proportion([98, 2]),
    )
  }

  painted = paint_at(puppet, inseam)
  var corners = copy puppet.corners
  edited = each(0, 1, 4, 6)
  match edited {
    0 => corners[0] = spot(-40, -40)
    1 => corners.insert(1, spot(60, -40))
    4 => corners.insert(4, spot(60, 96))
    else => _ = corners.remove(6)
  }

  puppet.set_corners(corners, edited)
  expect painted.size == 2 and paint_at(puppet, inseam) == painted
}

// On so small a grid, sides often cross and lie along each other.
type GridLine = Int where 0 <= it <= 2
type GridCorners = List<(GridLine, GridLine)> where 1 <= it.size <= 8
type CornerEdit = add | move | remove

// The points of each side, in turn.
fn sides(puppet: Puppet) -> List<List<SkinPoint>> {
  var left = puppet.skin.map(point => point.value), found = List<List<SkinPoint>>()
  for index, from in puppet.corners {
    to = puppet.corners[(index + 1) % puppet.corners.size]
    rest = left.split_off(trace_outline([from, to]).size / 2)
    found.push(replace(edit left, rest))
  }

  found
}

fn paint_on(side: [SkinPoint]) -> List<SkinPoint?> {
  side.map(point => if point.is_painted { point } else { none })
}

test "editing a corner leaves the paint on every side that it isn't an end of" (
  drawn: GridCorners,
  change: CornerEdit,
  choice: u8,
  to: (GridLine, GridLine),
) {
  var puppet = sleeve(), corners = drawn.map(((x, y)) => spot(24 * x, 24 * y))
  puppet.set_corners(corners)
  for index in 0..puppet.skin.size {
    if index % 3 != 2 {
      paint_point(edit puppet, index, Weights.in_proportion([index, 100 - index]))
    }
  }

  // A new corner goes after `at`. The sides that are touched have nothing expected of them.
  var expected: List<List<SkinPoint?>?> = sides(puppet).map(side => some(paint_on(side)))
  (at, target) = (Int(choice) % corners.size, spot(24 * to.0, 24 * to.1))
  expected[at] = none
  if change is not :add { expected[(at - 1).floor_mod(corners.size)] = none }
  match change {
    :add => {
      corners.insert(at + 1, target)
      expected.insert(at, none)
    }
    :move => corners[at] = target
    :remove => _ = (corners.remove(at), expected.remove(at))
  }

  puppet.set_corners(corners, if change is :add { at + 1 } else { at })
  for index, side in sides(puppet) {
    if expected[index] is some(paint) { expect paint_on(side) == paint }
  }
}

test "corners that are piled on one spot keep their own paint" {
  var puppet = sleeve()
  puppet.set_corners(List.filled(3, spot(0, 0)))
  paint_point(edit puppet, 1, Weights.in_proportion([1, 99]))
  puppet.set_corners(List.filled(4, spot(0, 0)), edited: 1)
  expect paint_at(puppet, spot(0, 0)) == [none, none, 1, none]
}

fn Puppet.joint_at(self, bone: Size) -> Point { @placed()[bone].tip.point() }

test "a joint is pinned just where it is, even off the page, and freed again" {
  var puppet = sleeve()
  puppet.pull(:root, point(1000.0, 0.0))
  puppet.turn(1, 123)
  free = copy puppet
  puppet.toggle_pin(1)
  expect puppet.pins.keys() == [1] and puppet.pins[1].point() == puppet.joint_at(1)
  if each(false, true) { puppet.toggle_pin(1) } else { puppet.free_pins() }
  expect puppet == free
}

// The changes to `forked()` that pins don't hold back.
type Change = rest | take_pose | lock_right_arm | move_right_hand | move_root | add_finger | mirror

fn changed(take puppet: Puppet, change: Change) -> Puppet {
  match change {
    :rest => puppet.return_to_rest()
    :take_pose => puppet.take_pose(0)
    :lock_right_arm => puppet.set_limits(2, Limits { least: 0, most: 0 })
    :move_right_hand => puppet.move_joint(:tip(4), spot(90, 90))
    :move_root => puppet.move_joint(:root, spot(-200, 0))
    :add_finger => puppet.add_bone("finger", :tip(4), spot(60, -30))
    :mirror => puppet.mirror()
  }

  puppet
}

test "a pin goes along with a joint that anything but posing moves, and holds nothing back" {
  var free = forked(), pinned = forked()
  for bone in [1, 4] { pinned.toggle_pin(bone) }
  change = each(Change.all)
  (free, pinned) = (changed(free, change), changed(pinned, change))
  expect pinned.pins.keys() == [1, 4]
    and pinned.pins.all((bone, pin) => pin.point() == free.joint_at(bone))
  pinned.free_pins()
  expect pinned == free
}

test "a pin that's a little off its joint stays there while the joint doesn't move" {
  var puppet = forked()
  puppet.toggle_pin(3)
  puppet.turn(3, 20)
  expect puppet.pins[3].point() != puppet.joint_at(3)
  expect changed(puppet, each(Change.lock_right_arm, :move_right_hand, :add_finger)).pins
    == puppet.pins
}

test "removing a branch removes its pins, and the others stay on their own joints" {
  var puppet = forked()
  for bone in 0..5 {
    if each(false, true) { puppet.toggle_pin(bone) }
  }

  had = pins_by_name(puppet)
  puppet.remove_branch(each(0..5))
  expect puppet.passes_pin_check()
  expect pins_by_name(puppet)
    == had.filter((name, _) => puppet.skeleton.bones.any(bone => bone.name == name))
}

test "mirroring swaps the twins' angles, reverses them all, and changes nothing else" {
  var puppet = forked()
  puppet.pull(:root, point(7.0, 9.0))
  before = copy puppet
  puppet.mirror()
  expect puppet.pose == Pose { angles: [-20, -21, -22, -24, -23], shift: spot(7, 9) }
  puppet.mirror()
  expect puppet == before
}

test "a mirrored bone stops at its own limit, whether or not it has a twin" {
  var puppet = forked()
  puppet.set_limits(0, Limits { least: 0, most: 750 })
  puppet.set_limits(3, Limits { least: -10, most: 750 })
  puppet.mirror()
  expect puppet.pose.angles == [0, -21, -22, -10, -23]
}

test "a pin that's a little off its joint stays there if mirroring doesn't move the joint" {
  var puppet = forked()
  puppet.return_to_rest()
  puppet.add_bone("tail", :root, spot(0, 10))
  puppet.turn(5, 100)
  puppet.turn(3, 20)
  puppet.turn(4, -20)
  puppet.toggle_pin(3)
  puppet.pins[3].x += 1
  before = copy puppet
  puppet.mirror()
  expect puppet.pins[3].point() != puppet.joint_at(3)
  expect puppet.pose != before.pose and puppet.pins == before.pins
}

test "a mirrored gecko is its own reflection, and mirroring again gives it back" (
  angles: [Angle; 24],
) {
  var puppet = gecko()
  for bone, angle in angles { puppet.turn(bone, angle) }
  before = copy puppet
  puppet.mirror()
  joints = plain_figure.joints(puppet, puppet.pose)
  for was in plain_figure.joints(before, before.pose) {
    expect joints.any(now => (now - point(was.x, -was.y)).length() < 0.001)
  }

  puppet.mirror()
  expect puppet == before
}
