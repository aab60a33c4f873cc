// How one point of the skin is shared among the bones. Shares are whole percents, so that they add
// up exactly, and the numbers on the screen are the ones that move the skin.

import json { Json }

// It takes just a byte, since undo keeps one for each bone at every point that a dab has changed.
pub type Percent = u8 where it <= 100

// There's a percent for each bone, so there are none until the first bone is laid.
pub type Weights { pub readonly percents: List<Percent> }
  claim @percents.is_empty() or @percents.sum() == 100, "must add up to 100"

pub Weights is Json

pub fn Weights.untied() -> Weights { Weights { percents: [] } }

// Shares the point in proportion to each bone's strength.
pub fn Weights.in_proportion(strengths: [Size]) -> Weights {
  require strengths.sum() > 0
  claim result.percents.size == strengths.size

  Weights { percents: apportion(100, strengths) }
}

// Splits `total` in proportion to `strengths`. What's rounded off one share is carried to the next,
// so nothing is lost.
fn apportion(total: Percent, strengths: [Size]) -> List<Percent> {
  require strengths.sum() > 0
  claim result.size == strengths.size and result.sum() == total
  claim every i in 0..strengths.size {
    if strengths[i] == 0 { result[i] == 0 }
  }

  whole = strengths.sum()
  var shares = List<Percent>(), carry = whole / 2
  for at, strength in strengths {
    invariant 0 <= carry < whole and shares.size == at
    invariant shares.sum() * whole + carry == total * strengths[..at].sum() + whole / 2
    invariant every i in 0..at {
      if strengths[i] == 0 { shares[i] == 0 }
    }

    due = total * strength + carry
    shares.push(u8(due / whole))
    carry = due % whole
  }

  shares
}

// Gives `bone` exactly `percent`. The other bones share the rest in the proportions that they had,
// and if they had nothing, it goes to `heir`.
pub fn Weights.with_share(self, bone: Size, percent: Percent, heir: Size) -> Weights {
  require bone < @percents.size, heir < @percents.size, heir != bone
  claim result.percents.size == @percents.size
  claim result.percents[bone] == percent

  var others: List<Size> = @percents.map(share => Size(share))
  others[bone] = 0
  if others.sum() == 0 { others[heir] = 1 }
  var percents = apportion(100 - percent, others)
  percents[bone] = percent
  Weights { percents }
}

// Makes room for a new last bone, which has no influence unless it's the only one.
pub fn Weights.with_new_bone(self) -> Weights {
  claim result.percents.size == @percents.size + 1

  var percents = copy @percents
  percents.push(if @percents.is_empty() { 100 } else { 0 })
  Weights { percents }
}

// Takes a bone out, and gives its share to `heir`, which is numbered as it was before.
pub fn Weights.without_bone(self, bone: Size, heir: Size) -> Weights {
  require bone < @percents.size, heir < @percents.size, heir != bone
  claim result.percents.size == @percents.size - 1
  claim every i, percent in result.percents {
    was = if i < bone { i } else { i + 1 }
    percent == @percents[was] + if was == heir { @percents[bone] } else { 0 }
  }

  var percents = copy @percents
  percents[heir] += percents[bone]
  _ = percents.remove(bone)
  Weights { percents }
}
