// Where a pose puts the bones and the skin, worked out slowly with floats. The pictures are
// compared with this, so it must share no code with placement.stet, rotation.stet or figure.stet.
import math { pi }
import ./geometry { Point, Segment, point }
import ./pose { Pose }
import ./puppet { Puppet }
import ./skeleton { Joint }

// Turns a point about each joint from this bone's back to the root, and then carries it along.
fn moved(puppet: Puppet, pose: Pose, joint: Joint, at: Point) -> Point {
  :tip(bone) = joint else return at + pose.shift.point()
  start = puppet.skeleton.bones[bone].start
  (pivot, turn) = (puppet.skeleton.spot_of(start).point(), F64(pose.angles[bone]) * pi / 1800.0)
  (x, y) = (at.x - pivot.x, at.y - pivot.y)
  moved(
    puppet,
    pose,
    start,
    pivot + point(x * turn.cos() - y * turn.sin(), x * turn.sin() + y * turn.cos()),
  )
}

pub fn bones(puppet: Puppet, pose: Pose) -> List<Segment> {
  List.filled_by(puppet.bone_count(), bone => {
    drawn = puppet.skeleton.segment(bone)
    Segment {
      from: moved(puppet, pose, :tip(bone), drawn.from),
      to: moved(puppet, pose, :tip(bone), drawn.to),
    }
  })
}

pub fn joints(puppet: Puppet, pose: Pose) -> List<Point> {
  puppet.skeleton.joints()
    .map(joint => moved(puppet, pose, joint, puppet.skeleton.spot_of(joint).point()))
}

pub fn outline(puppet: Puppet, pose: Pose) -> List<Point> {
  puppet.skin.map(each => {
    var total = point(0.0, 0.0)
    for bone, percent in each.weights.percents {
      total += moved(puppet, pose, :tip(bone), each.at.point()) * (F64(percent) / 100.0)
    }

    total
  })
}
