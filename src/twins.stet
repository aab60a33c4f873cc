// Which bones are twins, such as "left arm" and "Right arm". That goes by their names alone.
import ./skeleton { Skeleton }

type Side = left | right

// A name such as "left arm", whose part is "arm".
data SidedName { side: Side, part: Text }

fn read_name(name: Str) -> SidedName? {
  (word, part) = name.cut(' ')
  SidedName { side: try Side.from_name(word.lower_ascii()), part: try part }
}

fn SidedName.opposite(self) -> SidedName {
  SidedName { side: if @side is :left { :right } else { :left }, part: @part }
}

// The number of each bone's twin, if it has one.
pub fn find_twins(skeleton: Skeleton) -> List<Size?> {
  names = skeleton.bones.map(bone => read_name(bone.name))
  names.map(name => {
    own = try name
    if only_bone_named(names, own) is none { none } else { only_bone_named(names, own.opposite()) }
  })
}

fn only_bone_named(names: [SidedName?], name: SidedName) -> Size? {
  first = try names.find(name)
  if names.find_last(name) == first { first } else { none }
}

pub fn pair_count(skeleton: Skeleton) -> Size {
  find_twins(skeleton).count(twin => twin is not none) / 2
}
