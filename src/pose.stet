// A pose says only how far each bone has turned and where the root has gone, so it has no way to
// stretch a bone.
import ./geometry { Spot, spot }
import ./skeleton { Angle, Limits, Skeleton }

pub data Pose { angles: List<Angle>, shift: Spot }

pub fn Pose.rest(bone_count: Size) -> Pose {
  Pose { angles: List.filled(bone_count, 0), shift: spot(0, 0) }
}

pub fn Pose.is_rest(self) -> Bool { @shift == spot(0, 0) and @angles.all(angle => angle == 0) }

// Returns whether there's an angle for each bone, within that bone's limits.
pub fn Pose.fits(self, skeleton: Skeleton) -> Bool {
  @angles.size == skeleton.bones.size and every i in 0..@angles.size {
    skeleton.bones[i].limits.least <= @angles[i] <= skeleton.bones[i].limits.most
  }
}

// Stops each joint at its limits.
pub fn Pose.restrained(self, skeleton: Skeleton) -> Pose {
  require @angles.size == skeleton.bones.size
  claim result.fits(skeleton)
  claim if @fits(skeleton) { result == self }

  angles = List.filled_by(@angles.size, i => skeleton.bones[i].limits.restrain(@angles[i]))
  Pose { angles, shift: @shift }
}

// It's `before` with one more bone, which is at rest.
pub spec fn Pose.adds_to(self, before: Pose) -> Bool {
  @shift == before.shift and @angles == before.angles + [0]
}

// It's `before`, except that one bone has come back to its limits if it was beyond them.
pub spec fn Pose.stops_at(self, limits: Limits, bone: Int, before: Pose) -> Bool {
  @shift == before.shift and @angles.size == before.angles.size and every i, was in before.angles {
    @angles[i] == if i == bone { max(limits.least, min(was, limits.most)) } else { was }
  }
}

// Each angle is that of the bone that had the number `numbers[i]`.
pub spec fn Pose.is_part_of(self, whole: Pose, numbers: [Int]) -> Bool {
  @shift == whole.shift
    and @angles.size == numbers.size
    and every i, angle in @angles { whole.angles.get(numbers[i]) == angle }
}

pub fn Pose.without_bone(self, bone: Size) -> Pose {
  var shorter = copy self
  _ = shorter.angles.remove(bone)
  shorter
}
