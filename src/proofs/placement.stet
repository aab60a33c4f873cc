// Why a joint stays where it is when other bones are laid, removed or named.
part of placement

// Each bone lies and is turned just as the one that had the number `numbers[i]` in the whole.
pub spec fn is_alike(
  part: Skeleton,
  part_pose: Pose,
  whole: Skeleton,
  whole_pose: Pose,
  numbers: [Int],
) -> Bool {
  part.root == whole.root
    and part_pose.is_part_of(whole_pose, numbers)
    and whole_pose.angles.size == whole.bones.size
    and part.bones.size == numbers.size
    and every i, bone in part.bones {
      0 <= numbers[i] < whole.bones.size
        and bone.tip == whole.bones[numbers[i]].tip
        and match bone.start {
          :root => whole.bones[numbers[i]].start is :root
          :tip(parent) =>
            whole.bones[numbers[i]].start is :tip(number) and numbers.get(parent) == number
        }
    }
}

pub proof fn ends_stay(
  part: Skeleton,
  part_pose: Pose,
  whole: Skeleton,
  whole_pose: Pose,
  numbers: [Int],
) {
  require is_alike(part, part_pose, whole, whole_pose, numbers)
  claim every i, number in numbers {
    end_of(part, part_pose, i) == end_of(whole, whole_pose, number)
  } by {
    end_stays(part, part_pose, whole, whole_pose, numbers, i)
  }
}

proof fn end_stays(
  part: Skeleton,
  part_pose: Pose,
  whole: Skeleton,
  whole_pose: Pose,
  numbers: [Int],
  bone: Int,
) {
  require is_alike(part, part_pose, whole, whole_pose, numbers), 0 <= bone < numbers.size
  claim end_of(part, part_pose, bone) == end_of(whole, whole_pose, numbers[bone])
  decreases bone

  if part.bones[bone].start is :tip(parent) {
    end_stays(part, part_pose, whole, whole_pose, numbers, parent)
  }
}
