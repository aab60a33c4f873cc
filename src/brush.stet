// Repaints the weights of the points that are under a round brush.
import ./figure { Figure }
import ./geometry { Point }
import ./puppet { Puppet }
import ./weights { Weights }

pub type Brush = more | less | blend

// How many percent one dab adds or takes at its center. It fades to 1 at the rim.
const full_dab = 10.0

// `center` is on the posed skin, so that a pinch can be painted out where it's seen.
pub data Dab { brush: Brush, bone: Size, center: Point, radius: F64 }

// Returns how many points were under the brush.
pub fn Dab.paint(self, edit puppet: Puppet) -> Size {
  require @bone < puppet.bone_count(), puppet.bone_count() >= 2

  var painted = Map<Size, Weights>()
  for index, at in Figure.of(puppet, puppet.pose).outline() {
    part = (at - @center).length() / @radius
    if part >= 1.0 { continue }
    amount = (full_dab * (1.0 - part * part)).ceil().to_int_clamped(1, 100)
    painted[index] = match @brush {
      :more => shifted(puppet, index, @bone, amount)
      :less => shifted(puppet, index, @bone, -amount)
      :blend => blended(puppet, index)
    }
  }

  // allow(slow-guard): it looks once at each point that's under the brush
  puppet.paint(painted)
  painted.size
}

fn shifted(puppet: Puppet, index: Size, bone: Size, change: Int) -> Weights {
  point = puppet.skin[index]
  others = List.filled_by(puppet.bone_count(), other => other).filter(other => other != bone)
  heir = others.min_by(other => puppet.skeleton.segment(other).distance_to(point.at.point()))
    else panic("there's another bone")
  point.weights.with_share(bone, u8((point.weights.percents[bone] + change).clamp(0, 100)), heir)
}

fn blended(puppet: Puppet, index: Size) -> Weights {
  skin = puppet.skin
  (before, after) = (skin[(index + skin.size - 1) % skin.size], skin[(index + 1) % skin.size])
  Weights.in_proportion(List.filled_by(puppet.bone_count(), bone => {
    Int(before.weights.percents[bone])
      + skin[index].weights.percents[bone]
      + after.weights.percents[bone]
  }))
}
