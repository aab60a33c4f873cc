// Skeletons and puppets that several modules' tests share.
import ./geometry { Spot, spot }
import ./puppet { Puppet }
import ./skeleton { Bone, Joint, Limits, Skeleton, usual_limits }
import ./weights { Percent, Weights }

pub fn bone(start: Joint, tip: Spot, limits: Limits = usual_limits) -> Bone {
  Bone { name: "", start, tip, limits }
}

// Two bones of length 30, which point right from (0, 0).
pub fn arm(limits: Limits = usual_limits) -> Skeleton {
  var skeleton = Skeleton.new()
  skeleton.add(bone(:root, spot(30, 0), limits))
  skeleton.add(bone(:tip(0), spot(60, 0), limits))
  skeleton
}

// A trunk, bone 0, that forks into two arms: bones 1 and 3, and bones 2 and 4.
pub fn fork() -> Skeleton {
  var skeleton = Skeleton.new()
  skeleton.add(bone(:root, spot(0, -30)))
  skeleton.add(bone(:tip(0), spot(-20, -30)))
  skeleton.add(bone(:tip(0), spot(20, -30)))
  skeleton.add(bone(:tip(1), spot(-40, -30)))
  skeleton.add(bone(:tip(2), spot(40, -30)))
  skeleton
}

// A rectangle around two bones, which meet at (120, 0).
pub fn sleeve() -> Puppet {
  var puppet = Puppet.blank()
  puppet.set_corners([spot(-12, -24), spot(252, -24), spot(252, 24), spot(-12, 24)])
  puppet.add_bone("upper", :root, spot(120, 0))
  puppet.add_bone("lower", :tip(0), spot(240, 0))
  puppet
}

pub fn paint_point(edit puppet: Puppet, index: Size, take weights: Weights) {
  puppet.paint(Map.of_pairs([(index, weights)]))
}

pub fn percents_at(puppet: Puppet, at: Spot) -> List<Percent> {
  (puppet.skin.first_where(point => point.at == at)
    else panic("it's on the outline")).weights.percents
}
