import ./geometry { spot }
import ./helpers { arm, bone, fork, snake }
import ./sample { gecko }
import ./skeleton { Angle, Limits }

fn pulled(skeleton: Skeleton, joint: Joint, target: Point) -> Pose {
  reach(skeleton, Pose.rest(skeleton.bones.size), joint, target)
}

fn miss_from_rest(skeleton: Skeleton, joint: Joint, target: Point) -> F64 {
  miss(skeleton, pulled(skeleton, joint, target), joint, target)
}

test "a straight arm bends when it's pushed along its length" {
  expect miss_from_rest(arm(), :tip(1), point(50.0, 0.0)) < near_enough
}

test "an arm points at a target that's too far" {
  pose = pulled(arm(), :tip(1), point(300.0, 300.0))
  expect (pose.angles[0] - 450).abs() <= 5 and pose.angles[1].abs() <= 5
}

test "an arm stops at its limits when the target is behind it" {
  expect pulled(arm(), :tip(1), point(-100.0, 40.0)).angles == [750, 750]
}

test "a locked arm stays still" {
  expect pulled(arm(Limits { least: 0, most: 0 }), :tip(1), point(0.0, 40.0)).is_rest()
}

test "pulling the root carries the puppet" {
  expect pulled(arm(), :root, point(7.0, -9.0)) == Pose { angles: [0, 0], shift: spot(7, -9) }
}

test "a root that's pulled too far along one axis still follows along the other" {
  expect pulled(arm(), :root, point(1200.0, -90.0)).shift == spot(1000, -90)
  expect pulled(arm(), :root, point(7.6, -5000.0)).shift == spot(8, -1000)
}

test "the trunk leans only when the limb can't reach by itself" {
  expect pulled(fork(), :tip(4), point(30.0, -50.0)).angles[..2] == [0, 0]
  far = pulled(fork(), :tip(4), point(60.0, -20.0))
  expect far.angles[0] > 0 and (far.angles[1], far.angles[3]) == (0, 0)
  expect miss(fork(), far, :tip(4), point(60.0, -20.0)) < near_enough
}

test "whatever some pose reaches is reached" (start: [Angle; 5], goal: [Angle; 5]) {
  from = Pose { angles: copy start[..], shift: spot(3, 4) }.restrained(fork())
  known = Pose { angles: copy goal[..], shift: spot(3, 4) }.restrained(fork())
  target = joint_point(place(fork(), known), :tip(4))
  expect miss(fork(), reach(fork(), from, :tip(4), target), :tip(4), target) < near_enough + 0.1
}

type SnakeBones = Int where 2 <= it <= 40
type SnakeLength = Int where 200 <= it <= 1000

// How far a straight snake's head ends up from where some pose would put it.
fn snake_miss(count: SnakeBones, length: SnakeLength, seed: u8) -> F64 {
  var known = Pose.rest(count), rng = random.new(seed)
  for edit angle in known.angles { angle = rng.below(60 * degree) - 30 * degree }
  skeleton = snake(count, length)
  head: Joint = :tip(count - 1)
  miss_from_rest(skeleton, head, joint_point(place(skeleton, known), head))
}

// The studio says that a target is out of reach if the joint is a whole unit from it.
test "a snake reaches whatever some pose reaches, however many bones it has" (
  count: SnakeBones,
  length: SnakeLength,
  seed: u8,
) {
  expect snake_miss(count, length, seed) < 1.0
}

test "a snake of many bones reaches when it has to be nearly straight" {
  expect snake_miss(35, 695, seed: 66) < 1.0
}

test "an arm gets as near as trying every third degree does" (limits: Limits, x: i8, y: i8) {
  (skeleton, target) = (arm(limits), point(F64(x), F64(y)))
  var nearest = F64.infinity()
  for shoulder in limits.least..=limits.most by 30 {
    for elbow in limits.least..=limits.most by 30 {
      (upper, lower) = (radians(shoulder), radians(shoulder + elbow))
      hand = point(upper.cos() + lower.cos(), upper.sin() + lower.sin()) * 30.0
      nearest = min(nearest, (hand - target).length())
    }
  }

  expect miss_from_rest(skeleton, :tip(1), target) < nearest + near_enough
}

test "a straight tail that's pushed bends along its length, and not just at its tip" {
  skeleton = gecko().skeleton
  var pose = Pose.rest(skeleton.bones.size)
  for step in 1..=3 {
    pose = reach(skeleton, pose, :tip(7), point(-380.0 + F64(10 * step), -5.0))
  }

  expect 2 * pose.angles[7].abs() < pose.angles.sum(angle => angle.abs())
}

test "a tiny finger on a long, locked arm still reaches" {
  var skeleton = Skeleton.new()
  skeleton.add(bone(:root, spot(900, 0), Limits { least: 0, most: 0 }))
  skeleton.add(bone(:tip(0), spot(910, 0)))
  expect miss_from_rest(skeleton, :tip(1), point(906.0, 8.0)) < near_enough
}

test "the nearest pose is found when it's in a corner of the limits" {
  expect pulled(arm(Limits { least: -390, most: 270 }), :tip(1), point(20.0, 8.0)).angles
    == [270, -390]
}
