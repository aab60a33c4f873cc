// Which bones are twins, such as "left arm" and "Right arm". That goes by their names alone.
import ./skeleton { Skeleton }

type Side = left | right

// A name such as "left arm", whose part is "arm".
data SidedName { side: Side, part: Text }

// The name begins with this word, in any capitals.
spec fn begins_with(name: Str, word: Str) -> Bool {
  name.size >= word.size and name.bytes[..word.size].equals_no_case_ascii(word)
}

spec fn are_left_and_right(left: Str, right: Str) -> Bool {
  begins_with(left, "left ")
    and begins_with(right, "right ")
    and left.bytes[5..] == right.bytes[6..]
}

// Their names are a left and a right one, and no other bone fits either.
spec fn are_pair(skeleton: Skeleton, left: Int, right: Int) -> Bool {
  bones = skeleton.bones
  0 <= left < bones.size and 0 <= right < bones.size and every i, bone in bones {
    are_left_and_right(bone.name, bones[right].name) == (i == left)
      and are_left_and_right(bones[left].name, bone.name) == (i == right)
  }
}

pub spec fn are_twins(skeleton: Skeleton, a: Int, b: Int) -> Bool {
  are_pair(skeleton, a, b) or are_pair(skeleton, b, a)
}

fn read_name(name: Str) -> SidedName? {
  claim match result {
    some(SidedName { side: :left, part }) =>
      begins_with(name, "left ") and part.bytes == name.bytes[5..]
    some(SidedName { side: :right, part }) =>
      begins_with(name, "right ") and part.bytes == name.bytes[6..]
    none => not begins_with(name, "left ") and not begins_with(name, "right ")
  }

  (word, part) = name.cut(' ')
  SidedName { side: try Side.from_name(word.lower_ascii()), part: try part }
}

fn SidedName.opposite(self) -> SidedName {
  SidedName { side: if @side is :left { :right } else { :left }, part: @part }
}

// The number of each bone's twin, if it has one.
pub fn find_twins(skeleton: Skeleton) -> List<Size?> {
  claim result.size == skeleton.bones.size
  claim every bone, twin in result {
    every other: Size { (twin == other) == are_twins(skeleton, bone, other) }
  }

  names = skeleton.bones.map(bone => read_name(bone.name))
  prove every i, left in skeleton.bones {
    every j, right in skeleton.bones {
      are_left_and_right(left.name, right.name)
        == (names[i] is some(own) and own.side is :left and names[j] == own.opposite())
    }
  }

  names.map(name => {
    own = try name
    if only_bone_named(names, own) is none { none } else { only_bone_named(names, own.opposite()) }
  })
}

fn only_bone_named(names: [SidedName?], name: SidedName) -> Size? {
  claim every bone: Size {
    (result == bone)
      == (bone < names.size and every i, each in names { (each == name) == (i == bone) })
  }

  first = try names.find(name)
  if names.find_last(name) == first { first } else { none }
}

// `twins` is what `find_twins` gave.
pub fn pair_count(twins: [Size?]) -> Size { twins.count(twin => twin is not none) / 2 }
