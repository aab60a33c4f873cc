// Where a pose puts each bone: forward kinematics.
part proofs/placement

import ./geometry { Point, Spot, point }
import ./pose { Pose }
import ./rotation { Rotation, rotation_by, unit }
import ./skeleton { Bone, Joint, Skeleton }

// A position in fine units.
pub data Fine { x: Int, y: Int }

pub fn Fine.point(self) -> Point { point(F64(@x), F64(@y)) / F64(unit) }

// A bone's rigid motion. It turns the page by `heading` about `pivot`, where the bone starts at
// rest, and moves that to `start`. `tip` is where that takes the bone's tip.
pub data Placement { pivot: Spot, heading: Int, rotation: Rotation, start: Fine, tip: Fine }

// Where a spot of the drawing would go if this bone alone moved it.
pub fn Placement.carry(self, spot: Spot) -> Fine { carried(spot, @pivot, @rotation, @start) }

fn carried(spot: Spot, pivot: Spot, rotation: Rotation, start: Fine) -> Fine {
  (x, y) = (spot.x - pivot.x, spot.y - pivot.y)
  Fine {
    x: start.x + rotation.cos * x - rotation.sin * y,
    y: start.y + rotation.sin * x + rotation.cos * y,
  }
}

spec fn squared(x: Int, y: Int) -> Int { x * x + y * y }

// The bone is as long as it was drawn, to within one part in ten million.
pub spec fn keeps_length(placed: Placement, start: Spot, tip: Spot) -> Bool {
  drawn = squared(tip.x - start.x, tip.y - start.y)
  posed = squared(placed.tip.x - placed.start.x, placed.tip.y - placed.start.y)
  drawn * (unit - 1) * (unit - 1) <= posed <= drawn * unit * unit
}

// From its start to its tip, the bone lies as it was drawn, turned by its heading.
pub spec fn lies_at_heading(placed: Placement, start: Spot, tip: Spot) -> Bool {
  (cos, sin, x, y) = (placed.rotation.cos, placed.rotation.sin, tip.x - start.x, tip.y - start.y)
  placed.rotation.turns_by(placed.heading)
    and placed.pivot == start
    and placed.tip.x - placed.start.x == cos * x - sin * y
    and placed.tip.y - placed.start.y == sin * x + cos * y
}

// The bone starts at its parent's tip, and is turned from its parent by the pose's angle.
pub spec fn is_jointed(placed: [Placement], bone: Bone, index: Int, pose: Pose) -> Bool {
  if bone.start is :tip(parent) {
    placed[index].start == placed[parent].tip
      and placed[index].heading - placed[parent].heading == pose.angles[index]
  } else {
    placed[index].heading == pose.angles[index]
  }
}

pub spec fn is_at(position: Fine, spot: Spot) -> Bool {
  position.x == spot.x * unit and position.y == spot.y * unit
}

// The bone moves nothing.
pub spec fn is_still(placed: Placement) -> Bool {
  placed.heading == 0
    and placed.rotation.cos == unit
    and placed.rotation.sin == 0
    and is_at(placed.start, placed.pivot)
}

// Where a bone's tip is, in fine units, and how far the bone has turned on the page.
pub spec data End { x: Int, y: Int, heading: Int }

// A number that's no bone's gives the root.
pub spec fn end_of(skeleton: Skeleton, pose: Pose, index: Int) -> End {
  decreases max(index + 1, 0)

  if not (0 <= index < skeleton.bones.size and index < pose.angles.size) {
    return End {
      x: (skeleton.root.x + pose.shift.x) * unit,
      y: (skeleton.root.y + pose.shift.y) * unit,
      heading: 0,
    }
  }

  bone = skeleton.bones[index]
  parent = if bone.start is :tip(number) { number } else { -1 }
  (start, pivot) = (
    end_of(skeleton, pose, parent),
    if parent < 0 { skeleton.root } else { skeleton.bones[parent].tip },
  )
  heading = start.heading + pose.angles[index]
  (rotation, x, y) = (rotation_by(heading), bone.tip.x - pivot.x, bone.tip.y - pivot.y)
  End {
    x: start.x + rotation.cos * x - rotation.sin * y,
    y: start.y + rotation.sin * x + rotation.cos * y,
    heading,
  }
}

pub spec fn End.is_at(self, position: Fine) -> Bool { @x == position.x and @y == position.y }

spec fn ends_at(placed: Placement, end: End) -> Bool {
  end.is_at(placed.tip) and end.heading == placed.heading
}

proof fn turning_keeps_length(cos: Int, sin: Int, x: Int, y: Int) {
  require (unit - 1) * (unit - 1) <= squared(cos, sin) <= unit * unit
  claim squared(cos * x - sin * y, sin * x + cos * y) >= squared(x, y) * (unit - 1) * (unit - 1)
  claim squared(cos * x - sin * y, sin * x + cos * y) <= squared(x, y) * unit * unit

  prove squared(cos * x - sin * y, sin * x + cos * y) == squared(x, y) * squared(cos, sin)
}

fn place_bone(pivot: Spot, tip: Spot, start: Fine, heading: Int) -> Placement {
  claim keeps_length(result, pivot, tip) and lies_at_heading(result, pivot, tip)
  claim result.start == start
    and result.heading == heading
    and result.rotation == rotation_by(heading)
  claim if heading == 0 and is_at(start, pivot) { is_still(result) and is_at(result.tip, tip) }

  rotation = Rotation.by(heading)
  proof turning_keeps_length(rotation.cos, rotation.sin, tip.x - pivot.x, tip.y - pivot.y)
  Placement { pivot, heading, rotation, start, tip: carried(tip, pivot, rotation, start) }
}

fn posed_root(skeleton: Skeleton, pose: Pose) -> Fine {
  Fine { x: (skeleton.root.x + pose.shift.x) * unit, y: (skeleton.root.y + pose.shift.y) * unit }
}

pub fn place(skeleton: Skeleton, pose: Pose) -> List<Placement> {
  require pose.angles.size == skeleton.bones.size
  claim result.size == skeleton.bones.size
  claim every i in 0..result.size {
    keeps_length(result[i], skeleton.spot_of(skeleton.bones[i].start), skeleton.bones[i].tip)
  }

  claim every i in 0..result.size {
    lies_at_heading(result[i], skeleton.spot_of(skeleton.bones[i].start), skeleton.bones[i].tip)
  }

  claim every i in 0..result.size { is_jointed(result, skeleton.bones[i], i, pose) }
  claim every i in 0..result.size {
    if skeleton.bones[i].start is :root { result[i].start == posed_root(skeleton, pose) }
  }

  claim every i in 0..result.size { ends_at(result[i], end_of(skeleton, pose, i)) }
  claim if pose.is_rest() {
    every i in 0..result.size {
      is_still(result[i]) and is_at(result[i].tip, skeleton.bones[i].tip)
    }
  }

  var placed = List<Placement>()
  for index, bone in skeleton.bones {
    (start, parent_heading) = match bone.start {
      :root => (posed_root(skeleton, pose), 0)
      :tip(parent) => (placed[parent].tip, placed[parent].heading)
    }

    heading = parent_heading + pose.angles[index]
    placed.push(place_bone(skeleton.spot_of(bone.start), bone.tip, start, heading))
  }

  placed
}

// Where a joint of a placed skeleton is. The first bone always starts at the root.
pub fn joint_point(placed: [Placement], joint: Joint) -> Point {
  match joint {
    :root => placed[0].start.point()
    :tip(bone) => placed[bone].tip.point()
  }
}
