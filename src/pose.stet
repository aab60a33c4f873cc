// A pose says only how far each bone has turned and where the root has gone, so it has no way to
// stretch a bone.
import ./geometry { Spot, spot }
import ./skeleton { Angle, Limits, Skeleton }
import ./twins { are_twins, find_twins }

pub data Pose { angles: List<Angle>, shift: Spot }

pub fn Pose.rest(bone_count: Size) -> Pose {
  Pose { angles: List.filled(bone_count, 0), shift: spot(0, 0) }
}

pub fn Pose.is_rest(self) -> Bool { @shift == spot(0, 0) and @angles.all(angle => angle == 0) }

// Returns whether there's an angle for each bone, within that bone's limits.
pub fn Pose.fits(self, skeleton: Skeleton) -> Bool {
  @angles.size == skeleton.bones.size and every i in 0..@angles.size {
    skeleton.bones[i].limits.least <= @angles[i] <= skeleton.bones[i].limits.most
  }
}

// Stops each joint at its limits.
pub fn Pose.restrained(self, skeleton: Skeleton) -> Pose {
  require @angles.size == skeleton.bones.size
  claim result.fits(skeleton)
  claim if @fits(skeleton) { result == self }

  angles = List.filled_by(@angles.size, i => skeleton.bones[i].limits.restrain(@angles[i]))
  Pose { angles, shift: @shift }
}

// Gives each bone the opposite of its twin's angle, or with no twin, of its own. Its limits needn't
// mirror its twin's, so it may stop short at one.
pub fn Pose.mirrored(self, skeleton: Skeleton) -> Pose {
  require @angles.size == skeleton.bones.size
  claim result.fits(skeleton) and result.mirrors(self, skeleton)

  Pose { angles: @mirrored_angles(skeleton), shift: @shift }.restrained(skeleton)
}

// The bones that would stop short at a limit, if this pose were mirrored.
pub fn Pose.bones_cut_by_mirroring(self, skeleton: Skeleton) -> List<Size> {
  require @angles.size == skeleton.bones.size
  claim every after: Pose {
    if after.mirrors(self, skeleton) { result.is_empty() == after.mirrors_exactly(self, skeleton) }
  }

  wanted = @mirrored_angles(skeleton)
  var cut = List<Size>()
  for bone, angle in wanted {
    invariant cut.is_empty()
      == every i in 0..bone { skeleton.bones[i].limits.restrain(wanted[i]) == wanted[i] }

    if skeleton.bones[bone].limits.restrain(angle) != angle { cut.push(bone) }
  }

  cut
}

// These may be beyond the limits.
fn Pose.mirrored_angles(self, skeleton: Skeleton) -> List<Angle> {
  twins = find_twins(skeleton)
  List.filled_by(@angles.size, bone => Angle(-@angles[twins[bone] else bone]))
}

pub spec fn Pose.mirrors(self, before: Pose, skeleton: Skeleton) -> Bool {
  count = skeleton.bones.size
  @shift == before.shift
    and @angles.size == count
    and before.angles.size == count
    and every bone in 0..count {
      limits = skeleton.bones[bone].limits
      every source in 0..count {
        if takes_angle_from(skeleton, bone, source) {
          @angles[bone] == max(limits.least, min(-before.angles[source], limits.most))
        }
      }
    }
}

// No bone has stopped short of the opposite of its twin's angle, or with no twin, of its own.
pub spec fn Pose.mirrors_exactly(self, before: Pose, skeleton: Skeleton) -> Bool {
  every bone in 0..skeleton.bones.size {
    every source in 0..skeleton.bones.size {
      if takes_angle_from(skeleton, bone, source) { @angles[bone] == -before.angles[source] }
    }
  }
}

// `source` is the bone's twin, or the bone itself if it has none.
spec fn takes_angle_from(skeleton: Skeleton, bone: Int, source: Int) -> Bool {
  are_twins(skeleton, bone, source)
    or (source == bone
      and every other in 0..skeleton.bones.size { not are_twins(skeleton, bone, other) })
}

// Mirroring loses nothing of a pose, so long as twins' limits mirror each other, and a bone with no
// twin turns as far each way.
pub proof fn mirroring_twice_gives_it_back(pose: Pose, skeleton: Skeleton) {
  require pose.fits(skeleton)
  require every i, bone in skeleton.bones {
    every j, source in skeleton.bones {
      if takes_angle_from(skeleton, i, j) { bone.limits.least == -source.limits.most }
    }
  }

  claim pose.mirrored(skeleton).mirrored(skeleton) == pose
}

// It's `before` with one more bone, which is at rest.
pub spec fn Pose.adds_to(self, before: Pose) -> Bool {
  @shift == before.shift and @angles == before.angles + [0]
}

// It's `before`, except that one bone has come back to its limits if it was beyond them.
pub spec fn Pose.stops_at(self, limits: Limits, bone: Int, before: Pose) -> Bool {
  @shift == before.shift and @angles.size == before.angles.size and every i, was in before.angles {
    @angles[i] == if i == bone { max(limits.least, min(was, limits.most)) } else { was }
  }
}

// Each angle is that of the bone that had the number `numbers[i]`.
pub spec fn Pose.is_part_of(self, whole: Pose, numbers: [Int]) -> Bool {
  @shift == whole.shift
    and @angles.size == numbers.size
    and every i, angle in @angles { whole.angles.get(numbers[i]) == angle }
}

pub fn Pose.without_bone(self, bone: Size) -> Pose {
  var shorter = copy self
  _ = shorter.angles.remove(bone)
  shorter
}
