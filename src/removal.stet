// Removing a branch of the skeleton, which renumbers the bones that are left.
part of puppet

// Removes a bone and all that it carries, with their pins. Paint that named them passes to the
// bone's parent.
pub fn Puppet.remove_branch(edit self, top: Size) {
  require top < @skeleton.bones.size
  claim @is_part_of(old self, numbers_left(old @skeleton, top, from: 0))
  claim @has_paint_of(old self, top, from: 0)

  (is_removed, heir) = (@skeleton.branch(top), @skeleton.bones[top].parent())
  for index in reverse 0..@bone_count() {
    // The bones from `index` on have been dealt with, and the earlier ones keep their numbers.
    invariant @is_part_of(old self, numbers_left(old @skeleton, top, index))

    // The heir has the paint of those that have gone so far.
    invariant @has_paint_of(old self, top, index)

    proof next_number(old @skeleton, top, index)
    spec before = self
    if is_removed[index] {
      @remove_leaf(index, heir)
      proof keeps_bones(old self, before, self, numbers_left(old @skeleton, top, index + 1), index)
      proof keeps_paint(old self, before, self, top, index)
    }
  }

  proof ends_stay(@skeleton, @pose, old @skeleton, old @pose, numbers_left(old @skeleton, top, 0))
  @skin = retied(@skin, @corners, @skeleton)
}

// The numbers that the remaining bones had, in order. The branch goes from its last bone to its
// first, so partway through, only those that are numbered `from` or higher have gone.
spec fn numbers_left(skeleton: Skeleton, top: Int, from: Int) -> [Int] {
  range_list(0, from)
    + range_list(from, skeleton.bones.size).filter(bone => not skeleton.is_in_branch(bone, top))
}

// It has the bones that had these numbers, each with its parent, its pin, and its angle in every
// pose.
spec fn Puppet.is_part_of(self, whole: Puppet, numbers: [Int]) -> Bool {
  @corners == whole.corners
    and @skeleton.is_part_of(whole.skeleton, numbers)
    and @pose.is_part_of(whole.pose, numbers)
    and (every i, number in numbers {
      0 <= number < whole.skeleton.bones.size and @pins.get(i) == whole.pins.get(number)
    })
    and @sheet.size == whole.sheet.size
    and every slot, kept in @sheet {
      kept.name == whole.sheet[slot].name and kept.pose.is_part_of(whole.sheet[slot].pose, numbers)
    }
}

spec fn Puppet.has_paint_of(self, whole: Puppet, top: Int, from: Int) -> Bool {
  0 <= top < whole.skeleton.bones.size
    and @skin.size == whole.skin.size
    and every i, point in @skin {
      inherits(
        point,
        whole.skin[i],
        whole.skeleton.bones[top].parent(),
        share_of_branch(whole.skin[i], whole.skeleton, top, from),
        numbers_left(whole.skeleton, top, from),
      )
    }
}

spec fn share_of_branch(point: SkinPoint, skeleton: Skeleton, top: Int, from: Int) -> Int {
  claim result >= 0

  range_list(from, skeleton.bones.size)
    .sum(bone => if skeleton.is_in_branch(bone, top) { share_of(point, bone) } else { 0 })
}

spec fn share_of(point: SkinPoint, bone: Int) -> Int { point.weights.percents.get(bone) else 0 }

// A painted point keeps each bone's percent, and the heir gains the `share` of those that have
// gone. If they had a share and there's no heir, the point is no longer painted.
spec fn inherits(
  point: SkinPoint,
  was: SkinPoint,
  heir: Size?,
  share: Int,
  numbers: [Int],
) -> Bool {
  point.at == was.at
    and point.is_painted == (was.is_painted and (heir is not none or share == 0))
    and if point.is_painted {
      point.weights.percents.size == numbers.size and every i, percent in point.weights.percents {
        percent
          == share_of(was, numbers[i])
            + if heir is some(parent) and parent == numbers[i] { share } else { 0 }
      }
    }
}

fn Puppet.remove_leaf(edit self, leaf: Size, heir: Size?) {
  claim @is_part_of(old self, all_but(leaf, (old @skeleton).bones.size))
  claim @skin.size == (old @skin).size and every i, point in @skin {
    inherits(
      point,
      (old @skin)[i],
      heir,
      share_of((old @skin)[i], leaf),
      all_but(leaf, (old @skeleton).bones.size),
    )
  }

  @skin = Frozen.of(@skin.map(point => Frozen.of(without_leaf(point, leaf, heir))))
  @pins = pins.without_bone(@pins, leaf, @skeleton.bones.size)
  @skeleton.remove_leaf(leaf)
  @pose = @pose.without_bone(leaf)
  for edit kept in @sheet { kept.pose = kept.pose.without_bone(leaf) }
}

fn without_leaf(point: SkinPoint, leaf: Size, heir: Size?) -> SkinPoint {
  require leaf < point.weights.percents.size
  claim result.weights.percents.size == point.weights.percents.size - 1
  claim inherits(
    result,
    point,
    heir,
    share_of(point, leaf),
    all_but(leaf, point.weights.percents.size),
  )

  if heir is some(parent) {
    return SkinPoint { ..point, weights: point.weights.without_bone(leaf, parent) }
  }

  if point.weights.percents.size == 1 {
    return SkinPoint { at: point.at, weights: Weights.untied() }
  }

  // With no parent to pass it to, another bone holds the share until the point is tied afresh.
  SkinPoint {
    at: point.at,
    weights: point.weights.without_bone(leaf, if leaf == 0 { 1 } else { 0 }),
    is_painted: point.is_painted and point.weights.percents[leaf] == 0,
  }
}
