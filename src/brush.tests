import ./geometry { point, spot }
import ./helpers { percents_at, sleeve }

fn dabbed(take start: Puppet, brush: Brush, bone: Size, center: Point) -> Puppet {
  var puppet = start
  _ = Dab { brush, bone, center, radius: 20.0 }.paint(edit puppet)
  puppet
}

// The upper bone's end has been given 10% of the lower bone.
fn painted() -> Puppet { dabbed(sleeve(), :more, 1, point(12.0, -24.0)) }

test "a dab is strongest at its center, and changes nothing outside it" {
  expect percents_at(painted(), spot(12, -24)) == [90, 10]
  expect percents_at(painted(), spot(24, -24)) == [93, 7]
  expect painted().skin.count(each => each.is_painted) == 3
}

test "what's taken from a point's only bone goes to the nearest other" {
  expect percents_at(dabbed(sleeve(), :less, 0, point(12.0, -24.0)), spot(12, -24)) == [90, 10]
}

test "the brush finds the skin where the pose has put it" {
  var moved = sleeve()
  moved.pull(:root, point(0.0, 500.0))
  expect dabbed(moved, :more, 1, point(12.0, -24.0)) == moved
  expect dabbed(moved, :more, 1, point(12.0, 476.0)).skin == painted().skin
}

test "blending smooths out a pinch" {
  var puppet = sleeve()
  puppet.turn(1, 750)
  expect not Figure.of(puppet, puppet.pose).pinches(puppet).is_empty()
  for _ in 0..20 {
    _ = Dab { brush: :blend, bone: 0, center: point(105.0, 20.0), radius: 90.0 }.paint(edit puppet)
  }

  expect Figure.of(puppet, puppet.pose).pinches(puppet).is_empty()
}

test "paint outlasts changes to the bones and to other sides" {
  var puppet = painted()
  puppet.add_bone("third", :tip(1), spot(240, 20))
  puppet.move_joint(:tip(0), spot(20, 0))
  puppet.set_corners(puppet.corners + [spot(-50, 0)])
  expect percents_at(puppet, spot(12, -24)) == [90, 10, 0]
  puppet.remove_branch(1)
  expect percents_at(puppet, spot(12, -24)) == [100]
}

test "tying afresh washes the paint off" {
  var puppet = painted()
  puppet.tie_afresh()
  expect puppet == sleeve()
}
