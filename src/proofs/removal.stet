// Why removing a branch a bone at a time gives what `remove_branch` claims.
part of puppet

// The bones up to `index` still have their own numbers, and no later bone has one of those.
spec fn is_untouched_to(numbers: [Int], index: Int) -> Bool {
  0 <= index < numbers.size and every i, number in numbers {
    if i <= index { number == i } else { number > index }
  }
}

proof fn next_number(skeleton: Skeleton, top: Int, index: Int) {
  require 0 <= index < skeleton.bones.size
  claim is_untouched_to(numbers_left(skeleton, top, index + 1), index)
  claim numbers_left(skeleton, top, index)
    == if skeleton.is_in_branch(index, top) {
      numbers_left(skeleton, top, index + 1).without(index)
    } else {
      numbers_left(skeleton, top, index + 1)
    }

  prove range_list(index, skeleton.bones.size)
    == [index] + range_list(index + 1, skeleton.bones.size)
}

proof fn keeps_bones(whole: Puppet, before: Puppet, after: Puppet, numbers: [Int], leaf: Int) {
  require 0 <= leaf < numbers.size
  require before.is_part_of(whole, numbers), after.is_part_of(before, all_but(leaf, numbers.size))
  claim after.is_part_of(whole, numbers.without(leaf))
}

proof fn keeps_point(
  whole: SkinPoint,
  before: SkinPoint,
  after: SkinPoint,
  heir: Size?,
  share: Int,
  numbers: [Int],
  leaf: Int,
) {
  require is_untouched_to(numbers, leaf), share >= 0
  require if heir is some(parent) { parent < leaf }
  require inherits(before, whole, heir, share, numbers)
  require inherits(after, before, heir, share_of(before, leaf), all_but(leaf, numbers.size))
  claim inherits(after, whole, heir, share + share_of(whole, leaf), numbers.without(leaf))
}

proof fn keeps_paint(whole: Puppet, before: Puppet, after: Puppet, top: Int, leaf: Int) {
  require 0 <= leaf < whole.skeleton.bones.size, whole.skeleton.is_in_branch(leaf, top)
  require before.has_paint_of(whole, top, leaf + 1)
  require after.skin.size == before.skin.size
  require every i, point in after.skin {
    inherits(
      point,
      before.skin[i],
      whole.skeleton.bones[top].parent(),
      share_of(before.skin[i], leaf),
      all_but(leaf, numbers_left(whole.skeleton, top, leaf + 1).size),
    )
  }

  claim after.has_paint_of(whole, top, leaf)

  next_number(whole.skeleton, top, leaf)
  spec heir = whole.skeleton.bones[top].parent()
  prove every i, point in after.skin {
    inherits(
      point,
      whole.skin[i],
      heir,
      share_of_branch(whole.skin[i], whole.skeleton, top, leaf),
      numbers_left(whole.skeleton, top, leaf),
    )
  } by {
    keeps_point(
      whole.skin[i],
      before.skin[i],
      point,
      heir,
      share_of_branch(whole.skin[i], whole.skeleton, top, leaf + 1),
      numbers_left(whole.skeleton, top, leaf + 1),
      leaf,
    )
  }
}
