// A puppet in a pose. The skin follows the bones by linear blend skinning: each point goes to the
// weighted average of the places where its bones would carry it.
import ./geometry { Point, point }
import ./placement { Fine, Placement, is_at, is_still, joint_point, place }
import ./pose { Pose }
import ./puppet { Puppet }
import ./rotation { unit }
import ./skeleton { Bone, Joint }
import ./skin { SkinPoint, trace_outline }

// The skin pinches where it runs less than this part of its length in its bones' direction.
const pinch_ratio = 0.5

pub data Figure { bones: List<Placement>, skin: List<Fine> }

pub fn Figure.of(puppet: Puppet, pose: Pose) -> Figure {
  require pose.fits(puppet.skeleton)
  claim result.bones == place(puppet.skeleton, pose)
  claim result.skin.size == puppet.skin.size

  // No bone is turned from the one that carries it by more than its limits allow.
  claim every i, bone in puppet.skeleton.bones {
    bone.limits.least <= bend_at(result.bones, bone, i) <= bone.limits.most
  }

  // The rest pose gives back the drawing, exactly.
  claim if pose.is_rest() {
    every i in 0..result.skin.size { is_at(result.skin[i], puppet.skin[i].at) }
  }

  claim if pose.is_rest() and puppet.follows_corners() {
    every i, at in trace_outline(puppet.corners) { is_at(result.skin[i], at) }
  }

  bones = place(puppet.skeleton, pose)
  skin = puppet.skin.map(skin_point => blend(skin_point, bones))
  Figure { bones, skin }
}

spec fn bend_at(placed: [Placement], bone: Bone, index: Int) -> Int {
  placed[index].heading - if bone.start is :tip(parent) { placed[parent].heading } else { 0 }
}

fn blend(skin_point: SkinPoint, bones: [Placement]) -> Fine {
  require skin_point.weights.percents.size == bones.size
  claim if bones.all(bone => is_still(bone)) { is_at(result, skin_point.at) }

  (at, percents) = (skin_point.at, skin_point.weights.percents)
  if bones.is_empty() { return Fine { x: at.x * unit, y: at.y * unit } }
  var x = 0, y = 0
  for bone, percent in percents {
    invariant if bones.all(placed => is_still(placed)) {
      x == percents[..bone].sum() * at.x * unit and y == percents[..bone].sum() * at.y * unit
    }

    if percent == 0 { continue }
    carried = bones[bone].carry(at)
    x += percent * carried.x
    y += percent * carried.y
  }

  Fine { x: x / 100, y: y / 100 }
}

pub fn Figure.outline(self) -> List<Point> { @skin.map(position => position.point()) }

// The root and then each bone's tip, in the order of `Skeleton.joints`.
pub fn Figure.joints(self) -> List<Point> {
  @bones.first_items(1).map(bone => bone.start.point()) + @bones.map(bone => bone.tip.point())
}

// Everything that a picture of it has to show.
pub fn Figure.extent(self) -> List<Point> { @outline() + @joints() }

pub fn Figure.joint(self, joint: Joint) -> Point { joint_point(@bones, joint) }

// The points at which the skin pinches on its way to the next.
pub fn Figure.pinches(self, puppet: Puppet) -> List<Size> {
  var pinches = List<Size>()
  if @bones.is_empty() { return pinches }
  for index, from in puppet.skin {
    next = (index + 1) % puppet.skin.size
    drawn = puppet.skin[next].at.point() - from.at.point()
    posed = @skin[next].point() - @skin[index].point()
    if posed.dot(drawn.rotate(@facing(from))) < pinch_ratio * drawn.length_squared() {
      pinches.push(index)
    }
  }

  pinches
}

// The cosine and sine of the average turn of a point's bones.
fn Figure.facing(self, skin_point: SkinPoint) -> Point {
  var total = point(0.0, 0.0)
  for bone, percent in skin_point.weights.percents {
    if percent == 0 { continue }
    total += point(F64(@bones[bone].rotation.cos), F64(@bones[bone].rotation.sin)) * F64(percent)
  }

  total.normalize_or_zero()
}
