// Mirroring a pose, which swaps its left and right. The code comes first, and then the rules that
// it's proved to keep.
import ./pose { Pose }
import ./skeleton { Angle, Skeleton }
import ./twins { are_twins, find_twins, pair_count }

// `stopped_short` has the bones that a limit kept from their mirrored angles.
pub data MirrorReport { stopped_short: List<Size> = [], twin_pairs: Size = 0 }

// Gives each bone the opposite of its twin's angle, or with no twin, of its own. Its limits needn't
// mirror its twin's, so it may stop short at one.
pub fn mirrored(pose: Pose, skeleton: Skeleton) -> (Pose, MirrorReport) {
  require pose.angles.size == skeleton.bones.size
  claim result.0.fits(skeleton) and mirrors(result.0, pose, skeleton)
  claim result.1.stopped_short.is_empty() == mirrors_exactly(result.0, pose, skeleton)

  twins = find_twins(skeleton)
  angles = List.filled_by(twins.size, bone => Angle(-pose.angles[twins[bone] else bone]))
  wanted = Pose { angles, shift: pose.shift }
  allowed = wanted.restrained(skeleton)
  report = MirrorReport {
    stopped_short: differences(wanted, allowed),
    twin_pairs: pair_count(twins),
  }

  (allowed, report)
}

// The bones whose angles differ.
fn differences(one: Pose, other: Pose) -> List<Size> {
  require one.angles.size == other.angles.size
  claim result.is_empty() == every bone, angle in one.angles { angle == other.angles[bone] }

  var bones = List<Size>()
  for bone, angle in one.angles {
    if angle != other.angles[bone] { bones.push(bone) }
  }

  bones
}

// `after` has the mirrored angles, as far as the limits allow, and the root hasn't moved.
pub spec fn mirrors(after: Pose, before: Pose, skeleton: Skeleton) -> Bool {
  count = skeleton.bones.size
  after.shift == before.shift
    and after.angles.size == count
    and before.angles.size == count
    and every bone in 0..count {
      limits = skeleton.bones[bone].limits
      every source in 0..count {
        if takes_angle_from(skeleton, bone, source) {
          after.angles[bone] == max(limits.least, min(-before.angles[source], limits.most))
        }
      }
    }
}

// No bone has stopped short of the opposite of its twin's angle, or with no twin, of its own.
pub spec fn mirrors_exactly(after: Pose, before: Pose, skeleton: Skeleton) -> Bool {
  every bone in 0..skeleton.bones.size {
    every source in 0..skeleton.bones.size {
      if takes_angle_from(skeleton, bone, source) { after.angles[bone] == -before.angles[source] }
    }
  }
}

// `source` is the bone's twin, or the bone itself if it has none.
spec fn takes_angle_from(skeleton: Skeleton, bone: Int, source: Int) -> Bool {
  are_twins(skeleton, bone, source)
    or (source == bone
      and every other in 0..skeleton.bones.size { not are_twins(skeleton, bone, other) })
}

// Mirroring loses nothing of a pose, so long as twins' limits mirror each other, and a bone with no
// twin turns as far each way.
pub proof fn mirroring_twice_gives_it_back(pose: Pose, skeleton: Skeleton) {
  require pose.fits(skeleton)
  require every i, bone in skeleton.bones {
    every j, source in skeleton.bones {
      if takes_angle_from(skeleton, i, j) { bone.limits.least == -source.limits.most }
    }
  }

  claim mirrored(mirrored(pose, skeleton).0, skeleton).0 == pose
}
