// Pulling a joint toward a target: inverse kinematics, by cyclic coordinate descent and then damped
// least squares. The search only proposes angles, and `Pose.restrained` has the last word on the
// limits.
part sweeping

import random
import ./geometry { Point, Spot, point, turned }
import ./placement { joint_point, place }
import ./pose { Pose }
import ./rotation { radians }
import ./skeleton { Joint, Skeleton, degree }

// A joint this near to its target has reached it.
pub const near_enough = 0.5

// The search stops when it's this near, which leaves room for rounding the angles.
const on_target = 0.02

const max_refinements = 40
const other_bends = 24  // a multiple of `lane_count`
const bends_at_limits = 8
const slight_curl = 0.25  // in radians, at each joint

// Pulling the root carries the whole puppet. Pulling any other joint turns the bones that lead
// to it. In a hurry, only the limb by itself and the whole chain are tried from other bends.
pub fn reach(
  skeleton: Skeleton,
  from: Pose,
  joint: Joint,
  target: Point,
  is_hurried: Bool = false,
) -> Pose {
  require from.fits(skeleton), joint.is_among(skeleton.bones.size)
  claim result.fits(skeleton)

  if joint is :root {
    return Pose { ..copy from, shift: Spot.clamped(target - skeleton.root.point()) }
  }

  proposed = propose(skeleton, from, joint, target, is_hurried).restrained(skeleton)
  is_nearer = miss(skeleton, proposed, joint, target) < miss(skeleton, from, joint, target)
  if is_nearer { proposed } else { from }
}

// How far the joint is from the target in this pose.
pub fn miss(skeleton: Skeleton, pose: Pose, joint: Joint, target: Point) -> F64 {
  (joint_point(place(skeleton, pose), joint) - target).length()
}

// A bone as it lies at rest, with its limits in radians.
data Rod { offset: Point, least: F64, most: F64 }

// The bones from the root to the joint. `target` is measured from the root, and the rods before
// `first_free` are held still.
data Chain { rods: List<Rod>, target: Point, first_free: Size }

data Attempt { turns: List<F64>, miss: F64 }

fn propose(skeleton: Skeleton, from: Pose, joint: Joint, target: Point, is_hurried: Bool) -> Pose {
  bones = skeleton.chain_to(joint).reversed()
  rods = bones.map(index => {
    (bone, segment) = (skeleton.bones[index], skeleton.segment(index))
    Rod {
      offset: segment.to - segment.from,
      least: radians(bone.limits.least),
      most: radians(bone.limits.most),
    }
  })

  root = skeleton.root.point() + from.shift.point()
  var chain = Chain { rods, target: target - root, first_free: 0 }
  var turns = bones.map(bone => radians(from.angles[bone]))
  for stage, first_free in limb_starts(skeleton, bones) {
    chain.first_free = first_free
    best = if is_hurried and stage > 0 and first_free > 0 {
      chain.gentlest(turns)
    } else {
      chain.solve(turns)
    }

    turns = best.turns
    if best.miss < near_enough { break }
  }

  // A bone turns all that it carries, so the next one makes up for what's rounded off its angle.
  var proposed = copy from, rounded_off = 0.0
  for index, bone in bones {
    exact = turns[index].to_degrees() * F64(degree) + rounded_off
    whole = exact.round().to_int() else panic("the search keeps within the limits")
    proposed.angles[bone] = skeleton.bones[bone].limits.restrain(whole)
    rounded_off = exact - F64(proposed.angles[bone])
  }

  proposed
}

// A limb tries by itself before the body leans in to help. Returns where in `bones` each try
// begins: at the last fork, at earlier forks that at least double the limb, and then at the root.
pub fn limb_starts(skeleton: Skeleton, bones: [Size]) -> List<Size> {
  var starts = List<Size>(), limb_size = 0
  for index in reverse 1..bones.size {
    is_fork = skeleton.branch_count(skeleton.bones[bones[index]].start) > 1
    if is_fork and bones.size - index >= 2 * limb_size {
      starts.push(index)
      limb_size = bones.size - index
    }
  }

  starts.push(0)
  starts
}

// A descent can get stuck, against a limit or when a straight limb is pushed along its length. So
// it's tried again from other bends, but the limb jumps to one only for a clear gain.
fn Chain.solve(self, turns: [F64]) -> Attempt {
  var best = @gentlest(turns), rng = random.new(1)
  least_miss = @least_miss(turns)
  for first in 0..other_bends by lane_count {
    if best.miss < near_enough or best.miss_to_beat() < least_miss { break }
    starts = List.filled_by(lane_count, lane => @bent(turns, first + lane, edit rng))
    for attempt in take @descents(starts) {
      if best.miss >= near_enough and attempt.miss < best.miss_to_beat() { best = attempt }
    }
  }

  best
}

// Another attempt is a clear gain if it misses by less than this.
fn Attempt.miss_to_beat(self) -> F64 { @miss - near_enough / 2.0 }

// The best pose is often hard against the limits, so the first bends put each three rods there in
// every way. The rest are random.
fn Chain.bent(self, turns: [F64], number: Size, edit rng: random.Rng) -> List<F64> {
  var bent = copy turns
  for index in @first_free..@rods.size {
    rod = @rods[index]
    part = if number < bends_at_limits { F64((number >> (index % 3)) & 1) } else { rng.float() }
    bent[index] = rod.least + (rod.most - rod.least) * part
  }

  bent
}

// The end can't get nearer than this, even with the free rods stretched straight at the target.
// It errs on the low side, by far more than floats are rounded.
fn Chain.least_miss(self, turns: [F64]) -> F64 {
  length = @rods[@first_free..].sum(rod => rod.offset.length())
  (@target - @joints(turns)[@first_free]).length() - length - 1e-6
}

// A nearly straight tail that's pushed would kink at its tip. So the descent is also begun from a
// slight curl each way, and of those that reach, the one that changes the pose least is taken.
fn Chain.gentlest(self, turns: [F64]) -> Attempt {
  var attempts = @descents([0.0, -slight_curl, slight_curl][..].map(curl => @curled(turns, curl)))
  gentlest = attempts.find_min_by(attempt => {
    if attempt.miss < near_enough { change_between(turns, attempt.turns) } else { F64.infinity() }
  })

  attempts.remove(gentlest else panic("there are three attempts"))
}

fn Chain.curled(self, turns: [F64], curl: F64) -> List<F64> {
  var curled = copy turns
  for index in @first_free + 1..@rods.size {
    curled[index] = (turns[index] + curl).clamp(@rods[index].least, @rods[index].most)
  }

  curled
}

fn change_between(before: [F64], after: [F64]) -> F64 {
  List.filled_by(before.size, index => (after[index] - before[index]).powi(2)).sum()
}

// Descends from each of these starts.
fn Chain.descents(self, starts: [List<F64>]) -> List<Attempt> {
  @swept(starts).map(attempt => @refine(attempt))
}

// Turning one bone at a time crawls when a long limb is nearly straight, so this finishes by
// turning them all at once. A step is kept only if it helps, and otherwise the next is damped more.
fn Chain.refine(self, take start: Attempt) -> Attempt {
  var best = start, damping = 100.0
  for _ in 0..max_refinements {
    if best.miss < on_target { break }
    turns = @stepped(best.turns, damping)
    miss = (@joints(turns)[@rods.size] - @target).length()
    if miss < best.miss {
      best = Attempt { turns, miss }
      damping /= 2.0
    } else {
      damping *= 8.0
    }
  }

  best
}

// One step of damped least squares, which leaves out the bones that are pressed against a limit.
fn Chain.stepped(self, turns: [F64], damping: F64) -> List<F64> {
  joints = @joints(turns)
  end = joints[@rods.size]
  gap = @target - end

  // Which way each bone moves the end, and how fast, as it turns.
  sways = List.filled_by(@rods.size, index => {
    (rod, lever) = (@rods[index], end - joints[index])
    limit = if lever.cross(gap) > 0.0 { rod.most } else { rod.least }
    is_free = index >= @first_free and turns[index] != limit
    if is_free { point(-lever.y, lever.x) } else { point(0.0, 0.0) }
  })

  xx = damping + sways.sum(sway => sway.x * sway.x)
  yy = damping + sways.sum(sway => sway.y * sway.y)
  xy = sways.sum(sway => sway.x * sway.y)
  force = point(yy * gap.x - xy * gap.y, xx * gap.y - xy * gap.x) / (xx * yy - xy * xy)
  List.filled_by(@rods.size, index => {
    (turns[index] + sways[index].dot(force)).clamp(@rods[index].least, @rods[index].most)
  })
}

// The root and then each rod's tip.
fn Chain.joints(self, turns: [F64]) -> List<Point> {
  var at = point(0.0, 0.0), heading = 0.0
  var joints: List<Point> = [at]
  for index, rod in @rods {
    heading += turns[index]
    at += turned(rod.offset, heading)
    joints.push(at)
  }

  joints
}
