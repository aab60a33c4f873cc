import ./geometry { spot }
import ./helpers { arm, fork }
import ./skeleton { Angle }

fn joint_points(skeleton: Skeleton, pose: Pose) -> List<Point> {
  placed = place(skeleton, pose)
  skeleton.joints().map(joint => joint_point(placed, joint))
}

test "a bone turns clockwise, and carries the bones below it" {
  pose = Pose { angles: [900, 900], shift: spot(1, 2) }
  expect joint_points(arm(), pose) == [point(1.0, 2.0), point(1.0, 32.0), point(-29.0, 32.0)]
}

test "one branch turns without the other" {
  points = joint_points(fork(), Pose { angles: [0, 900, 0, 0, 0], shift: spot(0, 0) })
  expect points[4] == point(0.0, -70.0) and points[5] == point(40.0, -30.0)
}

test "the angle that's seen at a joint is the pose's" (shoulder: Angle, elbow: Angle) {
  [root, middle, end] = joint_points(arm(), Pose { angles: [shoulder, elbow], shift: spot(0, 0) })
    else panic("an arm has three joints")
  (upper, lower) = (middle - root, end - middle)
  turn = rotation.radians(elbow)
  expect (upper.rotate(point(turn.cos(), turn.sin())) - lower).length() < 1e-4
}
