// Skeletons and puppets that several modules' tests share.
import ./geometry { Point, Spot, spot }
import ./puppet { Puppet }
import ./skeleton { Bone, Joint, Limits, Skeleton, usual_limits }
import ./weights { Percent, Weights }

pub fn bone(start: Joint, tip: Spot, limits: Limits = usual_limits) -> Bone {
  Bone { name: "", start, tip, limits }
}

// Two bones of length 30, which point right from (0, 0).
pub fn arm(limits: Limits = usual_limits) -> Skeleton {
  var skeleton = Skeleton.new()
  skeleton.add(bone(:root, spot(30, 0), limits))
  skeleton.add(bone(:tip(0), spot(60, 0), limits))
  skeleton
}

// A straight chain of bones, which points right from (0, 0). `length` is that of the whole.
pub fn snake(bone_count: Size, length: Int) -> Skeleton {
  var skeleton = Skeleton.new()
  for index in 0..bone_count {
    start: Joint = if index == 0 { :root } else { :tip(index - 1) }
    skeleton.add(bone(start, spot(length * (index + 1) / bone_count, 0)))
  }

  skeleton
}

// A trunk, bone 0, that forks into two arms: bones 1 and 3, and bones 2 and 4.
pub fn fork() -> Skeleton {
  var skeleton = Skeleton.new()
  skeleton.add(bone(:root, spot(0, -30)))
  skeleton.add(bone(:tip(0), spot(-20, -30)))
  skeleton.add(bone(:tip(0), spot(20, -30)))
  skeleton.add(bone(:tip(1), spot(-40, -30)))
  skeleton.add(bone(:tip(2), spot(40, -30)))
  skeleton
}

// A rectangle around two bones, which meet at (120, 0).
pub fn sleeve() -> Puppet {
  var puppet = Puppet.blank()
  puppet.set_corners([spot(-12, -24), spot(252, -24), spot(252, 24), spot(-12, 24)])
  puppet.add_bone("upper", :root, spot(120, 0))
  puppet.add_bone("lower", :tip(0), spot(240, 0))
  puppet
}

pub fn paint_point(edit puppet: Puppet, index: Size, take weights: Weights) {
  puppet.paint(Map.of_pairs([(index, weights)]))
}

pub fn percents_at(puppet: Puppet, at: Spot) -> List<Percent> {
  (puppet.skin.first_where(point => point.at == at)
    else panic("it's on the outline")).weights.percents
}

// Each pinned joint's name, and where its pin is.
pub fn pins_by_name(puppet: Puppet) -> Map<Text, Point> {
  Map.of_pairs(puppet.pins.map((bone, pin) => (copy puppet.skeleton.bones[bone].name, pin.point())))
}
