import ./geometry { point, spot, turned }
import ./helpers { arm, bone, fork, snake }
import ./placement { joint_point }
import ./rotation { radians }
import ./sample { gecko }
import ./skeleton { Angle, Limits }

// A skeleton in a pose, with pins where that puts some of its joints.
data Rig { skeleton: Skeleton, pose: Pose, pins: Pins }

fn Rig.new(take skeleton: Skeleton, pinned: [Size], take pose: Pose? = none) -> Rig {
  start = pose else Pose.rest(skeleton.bones.size)
  placed = place(skeleton, start)
  Rig { pins: Map.of(pinned, each => (each, placed[each].tip)), pose: start, skeleton }
}

fn Rig.at(self, joint: Joint) -> Point { joint_point(place(@skeleton, @pose), joint) }

// Returns how far short the joint falls.
fn Rig.pull(edit self, joint: Joint, target: Point) -> F64 {
  @pose = copy pull(@skeleton, @pins, @pose, joint, target).pose
  for pinned, pin in @pins { expect (@at(:tip(pinned)) - pin.point()).length() < 1.000001 }
  (@at(joint) - target).length()
}

test "a straight limb that's pinned at its end buckles when it's pushed, and won't stretch" {
  count = each(2, 5, 40)
  var rig = Rig.new(snake(count, 600), [count - 1])
  expect rig.pull(:root, point(-50.0, 0.0)) >= 49.0
  expect rig.pull(:root, point(50.0, 0.0)) == 0.0
}

test "a pull that moves no pinned joint is the same as with no pins" {
  target = each(point(30.0, -50.0), point(35.0, -40.0))
  rig = Rig.new(fork(), [0, 3])
  expect pull(fork(), rig.pins, rig.pose, :tip(4), target)
    == Pulled { pose: reach(fork(), rig.pose, :tip(4), target), is_held_back: false }
}

test "a pull is held back only if the pins cost it a unit" {
  rig = Rig.new(arm(), [0])
  (target, is_held_back) = each((point(300.0, 300.0), true), (point(300.0, 30.0), false))
  expect pull(arm(), rig.pins, rig.pose, :tip(1), target).is_held_back == is_held_back
}

test "the root stops at the end of its range, and still follows along the other axis" {
  var rig = Rig.new(snake(3, 300), [2], Pose { angles: [0, 0, 0], shift: spot(980, 0) })
  _ = rig.pull(:root, point(1500.0, 40.0))
  expect rig.pose.shift == spot(1000, 40)
  _ = rig.pull(:root, point(1500.0, 400.0))
  expect rig.pose.shift.x == 1000 and rig.pose.shift.y > 100
}

test "bones that are too long for the nearest angles to keep a pin still keep it" {
  var skeleton = Skeleton.new()
  skeleton.move_joint(:root, spot(-900, 0))
  skeleton.add(bone(:root, spot(0, -600)))
  skeleton.add(bone(:tip(0), spot(900, 0)))
  var rig = Rig.new(skeleton, [1])
  for step in 1..=20 {
    expect rig.pull(:root, point(F64(13 * step - 900), 0.0)) < 2.0
  }
}

// With its end pinned, a snake of three bones can move in just one way, so each angle of its first
// bone is tried, and the other two are worked out from their triangle. Returns how much farther a
// pull leaves the first joint from the target.
fn loss_on_pinned_snake(angles: [Angle; 3], x: i8, y: i8) -> F64 {
  skeleton = snake(3, 120)
  var rig =
    Rig.new(skeleton, [2], Pose { angles: copy angles[..], shift: spot(0, 0) }.restrained(skeleton))
  (pin, target, limit) = (rig.at(:tip(2)), point(F64(x), F64(y)), radians(750))
  var nearest = F64.infinity()
  for first in -750..=750 {
    along = point(radians(first).cos(), radians(first).sin())
    rest = pin - along * 40.0
    if rest.length() > 80.0 { continue }
    (half_bend, bearing) = ((rest.length() / 80.0).acos(), along.cross(rest).atan2(along.dot(rest)))
    if 2.0 * half_bend <= limit
        and min((bearing - half_bend).abs(), (bearing + half_bend).abs()) <= limit {
      nearest = min(nearest, (along * 40.0 - target).length())
    }
  }

  rig.pull(:tip(0), target) - nearest
}

// The search may miss a pose that's cut off from the others by the limits, about once in 3,000.
test "a pinned snake's joint nearly always gets as near as trying every angle does" {
  var rng = random.new(1), missed = 0
  for _ in 0..1000 {
    angles: [Angle; 3] = [rng.between(-900, 900), rng.between(-900, 900), rng.between(-900, 900)]
    (x, y) = (i8(rng.between(-128, 127)), i8(rng.between(-128, 127)))
    if loss_on_pinned_snake(angles, x, y) >= 1.0 { missed += 1 }
  }

  expect missed <= 1
}

test "a joint isn't lured to a pose that nearly keeps the pin" {
  expect loss_on_pinned_snake([0, -684, -144], 0, -9) < 1.0
}

test "a pinned limb bends the other way if that brings the joint nearer" {
  expect loss_on_pinned_snake([-750, 371, 750], -14, 90) < 1.0
  expect loss_on_pinned_snake([97, 0, -744], -1, -2) < 1.0
}

const left_finger = 15
const right_finger = 23

// How near one of the gecko's fingers can get to a place while its chest is at this angle. The leg
// is cut off and the place is turned back, so that the search with no pins can answer.
fn miss_with_chest_at(body: Skeleton, angle: Int, finger: Size, at: Point) -> F64 {
  var leg = Skeleton.new()
  leg.move_joint(:root, body.bones[0].tip)
  for index, part in body.bones[finger - 3..finger + 1] {
    leg.add(bone(if index == 0 { :root } else { :tip(index - 1) }, part.tip, part.limits))
  }

  target = body.root.point() + turned(at - body.root.point(), -radians(angle))
  miss(leg, reach(leg, Pose.rest(4), :tip(3), target), :tip(3), target)
}

test "with one finger pinned, the other gets as near as trying every degree of the chest does" {
  var rig = Rig.new(copy gecko().skeleton, [left_finger])
  (pin, target) =
    (rig.at(:tip(left_finger)), point(each(-60.0, 150.0, 400.0), each(0.0, 150.0, 330.0)))
  var nearest = F64.infinity()
  for angle in -25 * degree..=25 * degree by degree {
    if miss_with_chest_at(rig.skeleton, angle, left_finger, pin) < 0.1 {
      nearest = min(nearest, miss_with_chest_at(rig.skeleton, angle, right_finger, target))
    }
  }

  expect rig.pull(:tip(right_finger), target) < nearest + 1.0
}

test "a root that has been carried can be carried back" (moves: List<(i8, i8)>) {
  var rig = Rig.new(copy gecko().skeleton, [11, 15, 19, 23])
  for (x, y) in moves.first_items(3) {
    was = rig.at(:root)
    _ = rig.pull(:root, was + point(F64(x), F64(y)))
    var back = copy rig
    expect back.pull(:root, was) == 0.0
  }
}

test "a turn is kept whole, or refused" {
  rig = Rig.new(snake(4, 200), [3], Pose { angles: [300, -600, 0, 600], shift: spot(0, 0) })
  index = each(0..4)
  var wanted = copy rig.pose
  wanted.angles[index] += 50
  pose = search_to_keep_pins(rig.skeleton, rig.pins, rig.pose, :tip(index), wanted)
    else panic("it can turn")
  expect pose.angles[index] == wanted.angles[index] and pose.shift == spot(0, 0)
  expect passes_pin_check(rig.pins, rig.skeleton, pose)

  straight = Rig.new(snake(4, 200), [3])
  wanted = copy straight.pose
  wanted.angles[index] = 300
  expect search_to_keep_pins(straight.skeleton, straight.pins, straight.pose, :tip(index), wanted)
    is none
}

test "each end of the gecko's body bends only if its own legs can't keep their feet" {
  shift = point(F64(13 * each(-4..=4)), F64(13 * each(0..=4)))
  var rig = Rig.new(copy gecko().skeleton, [11, 15, 19, 23])
  _ = rig.pull(:root, rig.at(:root) + shift)
  for (body, feet) in [(0, [15, 23]), (3, [11, 19])] {
    var stiff = Rig.new(copy rig.skeleton, feet[..].map(foot => Size(foot)))
    stiff.skeleton.set_limits(body, Limits { least: 0, most: 0 })
    if stiff.pull(:root, rig.at(:root)) == 0.0 { expect rig.pose.angles[body] == 0 }
  }
}
