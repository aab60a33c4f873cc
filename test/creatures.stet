// Large puppets, for the scripts in this folder.
import math { tau }
import /src/geometry { Spot, point, spot }
import /src/puppet { Puppet }
import /src/skeleton { Joint }

// It has 1,000 corners and 4,000 points. Its bristles are so close together that the brush covers
// hundreds of points.
fn bristly_outline() -> List<Spot> {
  var corners = List<Spot>()
  for i in 0..501 { corners.push(spot(3 * i - 750, -20 - 40 * (i % 2))) }
  for i in 0..499 { corners.push(spot(747 - 3 * i, 20 + 40 * (i % 2))) }
  corners
}

// It has 4,000 points, and a spine of 100 bones.
pub fn caterpillar() -> Puppet {
  var puppet = Puppet.blank()
  puppet.move_joint(:root, spot(-700, 0))
  for bone in 0..100 {
    start = puppet.skeleton.joints().last() else :root
    puppet.add_bone("bone {bone + 1}", start, spot(14 * bone - 686, 0))
  }

  puppet.set_corners(bristly_outline())
  if puppet.skin.size != 4000 { panic("it has {puppet.skin.size} points") }
  puppet
}

// It has 4,000 points, and 100 bones in a spine and ten legs, whose feet are pinned. The end of the
// spine is its last bone, so that's the one that is held at the start.
pub fn centipede(leg_size: Int) -> Puppet {
  var puppet = Puppet.blank(), end: Joint = :root
  spine_size = 100 - 10 * leg_size
  puppet.move_joint(:root, spot(-700, 0))
  for bone in 0..spine_size {
    x = 1400 * (bone + 1) / spine_size - 700
    puppet.add_bone("spine {bone + 1}", end, spot(x, 0))
    end = :tip(puppet.bone_count() - 1)
    if bone % (spine_size / 10) != spine_size / 20 { continue }
    var leg_end = end
    for part in 1..=leg_size {
      side = if puppet.pins.size % 2 == 0 { 1 } else { -1 }
      puppet.add_bone("leg", leg_end, spot(x + 20 * (part % 2), side * 200 * part / leg_size))
      leg_end = :tip(puppet.bone_count() - 1)
    }

    puppet.toggle_pin(puppet.bone_count() - 1)
  }

  puppet.set_corners(bristly_outline())
  if (puppet.skin.size, puppet.bone_count(), puppet.pins.size) != (4000, 100, 10) {
    panic("it's the wrong size")
  }

  puppet
}

// Its furry outline of 1,000 corners is slow to tie. It has ten straight limbs of ten bones.
pub fn urchin() -> Puppet {
  var puppet = Puppet.blank()
  for limb in 0..10 {
    var end: Joint = :root
    for part in 1..=10 {
      puppet.add_bone("limb", end, around_center(F64(limb) / 10.0, 60 * part))
      end = :tip(puppet.bone_count() - 1)
    }
  }

  puppet.set_corners(List.filled_by(1000, i => around_center(F64(i) / 1000.0, 655 + 45 * (i % 2))))
  puppet
}

fn around_center(turns: F64, distance: Int) -> Spot {
  at = point((tau * turns).cos(), (tau * turns).sin()) * F64(distance)
  Spot.near(at) else panic("it's on the page")
}
