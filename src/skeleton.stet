// A tree of bones, as they lie in the rest pose.
import json { Json }
import ./geometry { Segment, Spot, spot }

// A clockwise turn from the rest pose, in tenths of a degree.
pub type Angle = Int where -180 * degree <= it <= 180 * degree
pub const degree = 10

// How far a bone may turn from its rest pose, relative to its parent. The rest pose is always
// allowed.
pub data Limits { least: Angle, most: Angle } where least <= 0 <= most

pub const usual_limits = Limits { least: -75 * degree, most: 75 * degree }

// Returns the allowed angle that's nearest to `wanted`.
pub fn Limits.restrain(self, wanted: Int) -> Angle { wanted.clamp(@least, @most) }

pub type Joint = root | tip(Size)

// A bone turns about its `start`, and carries the bones that start at its tip.
pub data Bone { name: Text, start: Joint, tip: Spot, limits: Limits }

pub fn Bone.parent(self) -> Size? {
  if @start is :tip(parent) { parent } else { none }
}

// Returns whether a skeleton of so many bones has this joint.
pub fn Joint.is_among(self, bone_count: Int) -> Bool {
  match self {
    :root => true
    :tip(bone) => bone < bone_count
  }
}

pub type Skeleton { pub readonly root: Spot, pub readonly bones: List<Bone> }
  // This rules out loops, and lets one pass in order place every bone.
  claim every i in 0..@bones.size { @bones[i].start.is_among(i) }, "a bone must follow its parent"

pub Skeleton is Json

pub fn Skeleton.new() -> Skeleton { Skeleton { root: spot(0, 0), bones: [] } }

// The root counts as a joint only once a bone starts there.
pub fn Skeleton.joints(self) -> List<Joint> {
  if @bones.is_empty() { return [] }
  var joints: List<Joint> = [:root]
  for bone in 0..@bones.size { joints.push(:tip(bone)) }
  joints
}

pub fn Skeleton.spot_of(self, joint: Joint) -> Spot {
  match joint {
    :root => @root
    :tip(bone) => @bones[bone].tip
  }
}

pub fn Skeleton.segment(self, bone: Size) -> Segment {
  Segment { from: @spot_of(@bones[bone].start).point(), to: @bones[bone].tip.point() }
}

// The bones that lead from the root to `joint`, starting with the one nearest to the joint.
pub fn Skeleton.chain_to(self, joint: Joint) -> List<Size> {
  var chain = List<Size>(), at = joint
  while at is :tip(bone) {
    chain.push(bone)
    at = @bones[bone].start
  }

  chain
}

// The bone is `top`, or one that `top` carries, directly or through others.
pub spec fn Skeleton.is_in_branch(self, bone: Int, top: Int) -> Bool {
  decreases max(bone, 0)

  if bone <= top or bone < 0 or bone >= @bones.size { return bone == top }
  @bones[bone].start is :tip(parent) and parent < bone and @is_in_branch(parent, top)
}

// Says of each bone whether it's in the branch that begins with `top`.
pub fn Skeleton.branch(self, top: Size) -> List<Bool> {
  claim result.size == @bones.size
  claim every i in 0..@bones.size { result[i] == @is_in_branch(i, top) }

  var is_in = List<Bool>()
  for index, bone in @bones {
    is_in.push(index == top or (bone.start is :tip(parent) and is_in[parent]))
  }

  is_in
}

// Each bone is the one that had the number `numbers[i]`, with the parent that it had.
pub spec fn Skeleton.is_part_of(self, whole: Skeleton, numbers: [Int]) -> Bool {
  @root == whole.root and @bones.size == numbers.size and every i, bone in @bones {
    0 <= numbers[i] < whole.bones.size and is_renumbered(bone, whole.bones[numbers[i]], numbers)
  }
}

spec fn is_renumbered(bone: Bone, was: Bone, numbers: [Int]) -> Bool {
  bone.name == was.name and bone.tip == was.tip and bone.limits == was.limits and match bone.start {
    :root => was.start is :root
    :tip(parent) => was.start is :tip(number) and numbers.get(parent) == number
  }
}

pub fn Skeleton.branch_count(self, joint: Joint) -> Size {
  @bones.count(bone => bone.start == joint)
}

// Returns whether one of the bones at `joint` has its other end at this spot.
pub fn Skeleton.is_next_to(self, joint: Joint, at: Spot) -> Bool {
  if joint is :tip(bone) and @spot_of(@bones[bone].start) == at { return true }
  @bones.any(bone => bone.start == joint and bone.tip == at)
}

pub fn Skeleton.add(edit self, take bone: Bone) {
  require bone.start.is_among(@bones.size)

  @bones.push(bone)
}

pub spec fn all_but(bone: Int, bone_count: Int) -> [Int] {
  range_list(0, bone) + range_list(bone + 1, bone_count)
}

// Removes a bone that carries no others. The bones after it move down by one.
pub fn Skeleton.remove_leaf(edit self, leaf: Size) {
  require leaf < @bones.size
  require every bone in @bones { bone.start != :tip(leaf) }
  claim @bones.size == (old @bones).size - 1
  claim @is_part_of(old self, all_but(leaf, (old @bones).size))

  var kept = List<Bone>()
  for index, bone in @bones {
    invariant kept.size == if index > leaf { index - 1 } else { index }

    if index == leaf { continue }
    start = if bone.start is :tip(parent) and parent > leaf { :tip(parent - 1) } else { bone.start }
    kept.push(Bone { ..bone, start })
  }

  @bones = kept
}

pub fn Skeleton.move_joint(edit self, joint: Joint, to: Spot) {
  match joint {
    :root => @root = to
    :tip(bone) => @bones[bone].tip = to
  }
}

pub fn Skeleton.set_limits(edit self, bone: Size, limits: Limits) { @bones[bone].limits = limits }

pub fn Skeleton.rename(edit self, bone: Size, name: Str) { @bones[bone].name = name }
