// A puppet, and every way to change one. Its claims hold after each of them.
part removal, proofs/removal

import json { Json }
import ./geometry { Point, Polygon, Spot }
import ./holding
import ./mirror { MirrorReport, mirrored, mirrors, mirrors_exactly }
import ./pins { Pins, passes_pin_check, obeys_pin_rule, taken_along }
import ./placement { Placement, end_of, ends_stay, place }
import ./pose { Pose }
import ./skeleton { Bone, Joint, Limits, Skeleton, all_but, usual_limits }
import ./skin { Skin, SkinPoint, retraced, trace_outline }
import ./tying { tie }
import ./weights { Weights }

pub data KeptPose { name: Text, pose: Pose }

pub type Puppet {
  pub readonly corners: List<Spot>,
  pub readonly skeleton: Skeleton,
  pub readonly skin: Skin,
  pub readonly pose: Pose,
  pub readonly sheet: List<KeptPose>,
  pub readonly pins: Pins = Map(),
}
  // With the claim on Weights, this says that each point's influences add up to 100%.
  claim is_tied(@skin, @skeleton.bones.size), "each point needs a percent for each bone"
  claim @pose.fits(@skeleton), "the pose needs an angle for each bone, within its limits"
  claim every kept in @sheet { kept.pose.fits(@skeleton) },
    "a pose in the sheet doesn't fit the bones"
  claim every bone, _ in @pins { bone < @skeleton.bones.size }, "a pin is on no joint"
  // A blank puppet's skin follows its corners, and so does that of one that's opened.
  claim every pub method {
    if (old self).follows_corners() { @follows_corners() }
  }
  // So it is with the pins: nothing ever leaves a pinned joint more than 1 unit from its own.
  claim every pub method {
    if (old self).obeys_pin_rule() { @obeys_pin_rule() }
  }

pub Puppet is Json { is_saved = true }

fn is_tied(skin: Skin, bone_count: Int) -> Bool {
  skin.all(point => point.weights.percents.size == bone_count)
}

pub fn Puppet.follows_corners(self) -> Bool {
  @skin.map(point => point.at) == trace_outline(@corners)
}

pub spec fn Puppet.obeys_pin_rule(self) -> Bool { obeys_pin_rule(@pins, @skeleton, @pose) }

pub fn Puppet.passes_pin_check(self) -> Bool {
  claim result == @obeys_pin_rule()

  passes_pin_check(@pins, @skeleton, @pose)
}

// The bone's pin is where it was, unless the joint has moved, and then it's exactly there.
spec fn Puppet.takes_pin_along(self, before: Puppet, bone: Size) -> Bool {
  (was, now) = (end_of(before.skeleton, before.pose, bone), end_of(@skeleton, @pose, bone))
  if before.pins.has(bone) and (now.x != was.x or now.y != was.y) {
    @pins.get(bone) is some(pin) and now.is_at(pin)
  } else {
    @pins.get(bone) == before.pins.get(bone)
  }
}

spec fn Puppet.takes_pins_along(self, before: Puppet) -> Bool {
  every bone: Size { @takes_pin_along(before, bone) }
}

fn Puppet.placed(self) -> List<Placement> { place(@skeleton, @pose) }

pub fn Puppet.blank() -> Puppet {
  claim result.follows_corners() and result.pins.is_empty()

  Puppet {
    corners: [],
    skeleton: Skeleton.new(),
    skin: Frozen.of([]),
    pose: Pose.rest(0),
    sheet: [],
  }
}

pub fn Puppet.bone_count(self) -> Size { @skeleton.bones.size }

pub fn Puppet.rest_pose(self) -> Pose { Pose.rest(@bone_count()) }

// The bones that aren't wholly inside the outline.
pub fn Puppet.bones_outside(self) -> List<Size> {
  body = Polygon.new(@corners.map(corner => corner.point()))
  List
    .filled_by(@bone_count(), bone => Size(bone))
    .filter(bone => not body.encloses(@skeleton.segment(bone)))
}

// Paint stays on the points that the new outline still has. `edited` is the number of the corner
// that was added, moved or removed, since corners that lie on one spot can't be told apart
// otherwise.
pub fn Puppet.set_corners(edit self, take corners: List<Spot>, edited: Size = 0) {
  claim identical(self, Puppet { ..old self, corners: old corners, skin: @skin })
  claim @follows_corners()

  @skin = retied(retraced(@skin, @corners, corners, edited), corners, @skeleton)
  @corners = corners
}

// The same points are painted, with the same weights.
spec fn keeps_painted(before: Skin, after: Skin) -> Bool {
  after.size == before.size and every i, point in before {
    after[i].at == point.at
      and if point.is_painted { after[i] == point } else { not after[i].is_painted }
  }
}

// Ties every point that hasn't been painted.
fn retied(skin: Skin, corners: [Spot], skeleton: Skeleton) -> Skin {
  require every point in skin {
    if point.is_painted { point.weights.percents.size == skeleton.bones.size }
  }

  claim is_tied(result, skeleton.bones.size)
  claim keeps_painted(skin, result)

  tied = tie(skin.map(point => point.at), corners, skeleton)
  Frozen.of(List.filled_by(skin.size, i => {
    if skin[i].is_painted or skin[i].weights == tied[i] { return skin[i] }
    Frozen.of(SkinPoint { at: skin[i].at, weights: tied[i] })
  }))
}

pub fn Puppet.add_bone(
  edit self,
  name: Str,
  start: Joint,
  tip: Spot,
  limits: Limits = usual_limits,
) {
  require start.is_among(@skeleton.bones.size)
  claim @corners == old @corners and @skeleton.root == (old @skeleton).root
  claim @skeleton.bones == (old @skeleton).bones + [Bone { name, start, tip, limits }]
  claim identical(@pins, old @pins)
  claim @pose.adds_to(old @pose) and @sheet.size == (old @sheet).size
  claim every slot, was in old @sheet {
    @sheet[slot].name == was.name and @sheet[slot].pose.adds_to(was.pose)
  }

  claim @skin.size == (old @skin).size and every i, was in old @skin {
    @skin[i].is_painted == was.is_painted
      and if was.is_painted { was.weights.percents.is_prefix_of(@skin[i].weights.percents) }
  }

  @skeleton.add(Bone { name, start, tip, limits })
  widened = @skin.map(point => Frozen.of(SkinPoint {
    ..point.value,
    weights: point.weights.with_new_bone(),
  }))

  @skin = retied(Frozen.of(widened), @corners, @skeleton)
  @pose.angles.push(0)
  for edit kept in @sheet { kept.pose.angles.push(0) }
  proof ends_stay(
    old @skeleton,
    old @pose,
    @skeleton,
    @pose,
    range_list(0, @skeleton.bones.size - 1),
  )
}

pub fn Puppet.move_joint(edit self, joint: Joint, to: Spot) {
  claim identical(self, Puppet { ..old self, skeleton: @skeleton, skin: @skin, pins: @pins })
  claim keeps_painted(old @skin, @skin)
  claim @skeleton.spot_of(joint) == to and @takes_pins_along(old self)

  before = @placed()
  @skeleton.move_joint(joint, to)
  @pins = taken_along(@pins, before, @placed())
  @skin = retied(@skin, @corners, @skeleton)
}

// A joint that's beyond its new limits is brought back to them, in the sheet's poses too.
pub fn Puppet.set_limits(edit self, bone: Size, limits: Limits) {
  claim @corners == old @corners and @skin == old @skin and @skeleton.root == (old @skeleton).root
  claim @skeleton.bones
    == (old @skeleton).bones.with_item_at(bone, Bone { ..(old @skeleton).bones[bone], limits })
  claim @takes_pins_along(old self)
  claim @pose.stops_at(limits, bone, old @pose) and @sheet.size == (old @sheet).size
  claim every slot, was in old @sheet {
    @sheet[slot].name == was.name and @sheet[slot].pose.stops_at(limits, bone, was.pose)
  }

  before = @placed()
  @skeleton.set_limits(bone, limits)
  @pose = @pose.restrained(@skeleton)
  for edit kept in @sheet { kept.pose = kept.pose.restrained(@skeleton) }
  @pins = taken_along(@pins, before, @placed())
}

pub fn Puppet.rename_bone(edit self, bone: Size, name: Str) { @skeleton.rename(bone, name) }

// Gives new weights to the points that have these numbers. It takes a whole dab at once, since each
// call makes a new list of points.
pub fn Puppet.paint(edit self, painted: Map<Size, Weights>) {
  require every index, weights in painted {
    index < @skin.size and weights.percents.size == @skeleton.bones.size
  }

  claim identical(self, Puppet { ..old self, skin: @skin }) and @skin.size == (old @skin).size
  claim every i, point in @skin {
    if painted.get(i) is some(weights) { point.weights == weights } else { point == (old @skin)[i] }
  }

  @skin = Frozen.of(List.filled_by(@skin.size, i => match painted.get(i) {
    some(weights) if weights != @skin[i].weights =>
      Frozen.of(SkinPoint { at: @skin[i].at, weights, is_painted: true })
    else => @skin[i]
  }))
}

pub fn Puppet.tie_afresh(edit self) {
  claim identical(self, Puppet { ..old self, skin: @skin })

  bare = @skin.map(point => Frozen.of(SkinPoint { at: point.at, weights: Weights.untied() }))
  @skin = retied(Frozen.of(bare), @corners, @skeleton)
}

// Pins the joint at the end of this bone to where it is, or frees it if it's pinned.
pub fn Puppet.toggle_pin(edit self, bone: Size) {
  claim identical(self, Puppet { ..old self, pins: @pins })
  claim @pins.has(bone) != (old @pins).has(bone)
  claim if @pins.get(bone) is some(pin) { end_of(@skeleton, @pose, bone).is_at(pin) }
  claim every other: Size { other == bone or @pins.get(other) == (old @pins).get(other) }

  if @pins.swap_remove(bone) is none { @pins[bone] = @placed()[bone].tip }
}

pub fn Puppet.free_pins(edit self) {
  claim identical(self, Puppet { ..old self, pins: @pins }) and @pins.is_empty()

  @pins.clear()
}

// A pinned joint that this moves takes its pin along.
fn Puppet.set_pose(edit self, take pose: Pose) {
  proved require pose.fits(@skeleton)
  claim identical(self, Puppet { ..old self, pose: old pose, pins: @pins })
  claim @takes_pins_along(old self)

  before = @placed()
  @pose = pose
  @pins = taken_along(@pins, before, @placed())
}

// A pin on the pulled joint goes along with it, and the others hold. Returns whether they held the
// joint back.
pub fn Puppet.pull(edit self, joint: Joint, target: Point) -> ignorable Bool {
  claim identical(self, Puppet { ..old self, pose: @pose, pins: @pins })
  claim every bone: Size {
    joint == :tip(bone) or @pins.get(bone) == (old @pins).get(bone)
  }

  claim if joint is :tip(bone) { @takes_pin_along(old self, bone) }

  others = @pins.filter((bone, _) => joint != :tip(bone))
  pulled = holding.pull(@skeleton, others, @pose, joint, target)
  before = @placed()
  @pose = pulled.pose
  if joint is :tip(bone) and @pins.has(bone) and @placed()[bone].tip != before[bone].tip {
    @pins[bone] = @placed()[bone].tip
  }

  pulled.is_held_back
}

// Returns whether the pins held the bone back, which leaves the pose as it was.
pub fn Puppet.turn(edit self, bone: Size, change: Int) -> ignorable Bool {
  claim identical(self, Puppet { ..old self, pose: @pose })
  claim if result { @pose == old @pose }

  var wanted = copy @pose
  wanted.angles[bone] = @skeleton.bones[bone].limits.restrain(@pose.angles[bone] + change)
  @pose = holding.search_to_keep_pins(@skeleton, @pins, @pose, :tip(bone), wanted) else return true
  false
}

pub fn Puppet.return_to_rest(edit self) {
  claim identical(self, Puppet { ..old self, pose: @pose, pins: @pins })
  claim @pose.is_rest() and @takes_pins_along(old self)

  @set_pose(@rest_pose())
}

pub fn Puppet.mirror(edit self) -> ignorable MirrorReport {
  claim identical(self, Puppet { ..old self, pose: @pose, pins: @pins })
  claim mirrors(@pose, old @pose, @skeleton) and @takes_pins_along(old self)
  claim result.stopped_short.is_empty() == mirrors_exactly(@pose, old @pose, @skeleton)

  (pose, report) = mirrored(@pose, @skeleton)
  @set_pose(pose)
  report
}

pub fn Puppet.keep_pose(edit self, name: Str) {
  claim identical(self, Puppet { ..old self, sheet: @sheet })
  claim @sheet == old @sheet + [KeptPose { name, pose: @pose }]

  @sheet.push(KeptPose { name, pose: @pose })
}

pub fn Puppet.take_pose(edit self, slot: Size) {
  claim identical(self, Puppet { ..old self, pose: @sheet[slot].pose, pins: @pins })
  claim @takes_pins_along(old self)

  @set_pose(@sheet[slot].pose)
}

pub fn Puppet.remove_pose(edit self, slot: Size) { _ = @sheet.remove(slot) }

pub fn Puppet.rename_pose(edit self, slot: Size, name: Str) { @sheet[slot].name = name }
