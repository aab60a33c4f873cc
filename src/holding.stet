// Posing while pins hold. The search only proposes poses, and `passes_pin_check` has the last word,
// so a search that misses stops short and never lets a pin slip.
import random
import ./geometry { Point }
import ./linkage { Linkage, Pull, Stance, link_to }
import ./pins { Pins, passes_pin_check, obeys_pin_rule }
import ./placement { place }
import ./pose { Pose }
import ./reach { limb_starts, miss, near_enough, reach }
import ./skeleton { Joint, Skeleton, degree }
import ./tactics { Bend, Limbs, Tactic, tactic_for }

// The search gives up on the links that are free after so many tries in a row with no gain.
const max_failures = 24
const max_tries = 48
const max_roundings = 16

// How far a nudge turns each bone.
const nudge = 3 * degree

// Pins are so firm that a joint this far from its own is holding a pull back.
const strained_gap = 0.002

// Less energy than this isn't worth a jump to another bend.
const clear_gain = 0.05

// With more bones than this from the root to a joint, two full searches are too slow for one key.
const long_chain = 32

// A pull is held back if it would have come at least a unit nearer with no pins.
pub data Pulled { pose: Pose, is_held_back: Bool }

// Brings the joint as near to the target as the pins allow.
pub fn pull(skeleton: Skeleton, pins: Pins, from: Pose, joint: Joint, target: Point) -> Pulled {
  require from.fits(skeleton), joint.is_among(skeleton.bones.size)
  claim result.pose.fits(skeleton)
  claim if obeys_pin_rule(pins, skeleton, from) { obeys_pin_rule(pins, skeleton, result.pose) }

  is_hurried = not pins.is_empty() and skeleton.chain_to(joint).size > long_chain
  free = reach(skeleton, from, joint, target, is_hurried)
  if moves_no_pin(skeleton, pins, from, free) { return Pulled { pose: free, is_held_back: false } }
  free_miss = miss(skeleton, free, joint, target)
  pose = if joint is :root {
    carry_root(skeleton, pins, from, target, free)
  } else {
    search_for_nearest(skeleton, pins, from, joint, target, free_miss)
  }

  Pulled { is_held_back: miss(skeleton, pose, joint, target) >= free_miss + 1.0, pose }
}

// The root goes as far as it does in `free` if the bones can keep the pins there, and otherwise as
// near to the target as they can.
fn carry_root(skeleton: Skeleton, pins: Pins, from: Pose, target: Point, free: Pose) -> Pose {
  if search_to_keep_pins(skeleton, pins, from, :root, free) is some(pose) { return pose }
  free_miss = miss(skeleton, free, :root, target)
  nearest = search_for_nearest(skeleton, pins, from, :root, target, free_miss)

  // Finding how far the root can go may have bent more of the body than it takes to stand there.
  carried = Pose { ..copy from, shift: nearest.shift }
  search_to_keep_pins(skeleton, pins, from, :root, carried) else nearest
}

// It stops once it's about as near as `free_miss`, which is the miss with no pins.
fn search_for_nearest(
  skeleton: Skeleton,
  pins: Pins,
  from: Pose,
  joint: Joint,
  target: Point,
  free_miss: F64,
) -> Pose {
  var search = Search.new(skeleton, pins, from, joint)
  search.linkage.pull_on(Pull { link: link_to(joint), target })
  found = search.run(from, enough: max(near_enough, free_miss + near_enough / 2.0)) else from
  if search.miss(found) < search.miss(from) { found } else { from }
}

// `wanted` is `from` with the root carried, or with a turn of the bone that ends at `moved`. Bends
// the other bones to keep the pins, and returns none if they can't.
pub fn search_to_keep_pins(
  skeleton: Skeleton,
  pins: Pins,
  from: Pose,
  moved: Joint,
  wanted: Pose,
) -> Pose? {
  require from.fits(skeleton), wanted.fits(skeleton)
  claim if result is some(pose) {
    pose.fits(skeleton)
      and if obeys_pin_rule(pins, skeleton, from) { obeys_pin_rule(pins, skeleton, pose) }
  }

  if moves_no_pin(skeleton, pins, from, wanted) { return wanted }
  var search = Search.new(skeleton, pins, from, moved)
  if moved is :tip(bone) { search.linkage.lock(link_to(moved), wanted.angles[bone]) }
  search.run(wanted) else if passes_pin_check(pins, skeleton, wanted) { wanted } else { none }
}

fn moves_no_pin(skeleton: Skeleton, pins: Pins, from: Pose, to: Pose) -> Bool {
  claim if result and obeys_pin_rule(pins, skeleton, from) { obeys_pin_rule(pins, skeleton, to) }

  (before, after) = (place(skeleton, from), place(skeleton, to))
  pins.all((bone, _) => before[bone].tip == after[bone].tip)
}

// `moved` is the joint that's pulled, or the end of the bone that's turned.
type Search {
  skeleton: read Skeleton,
  pins: read Pins,
  from: read Pose,
  moved: Joint,
  linkage: Linkage,
  rng: random.Rng,
}

fn Search.new(skeleton: Skeleton, pins: Pins, from: Pose, moved: Joint) -> Search {
  Search { skeleton, pins, from, moved, linkage: Linkage.of(skeleton, pins), rng: random.new(1) }
}

spec fn Search.allows(self, pose: Pose) -> Bool {
  pose.fits(@skeleton) and obeys_pin_rule(@pins, @skeleton, pose)
}

// The search gives no pose, or the one that it started from, or one that keeps the rules.
spec fn Search.may_give(self, found: Pose?) -> Bool {
  if found is some(pose) and pose != @from and @from.fits(@skeleton) { @allows(pose) } else { true }
}

// Tries begin from `stance`, and `best` is the nearest pose so far that keeps the pins.
data Progress { stance: Stance, best: Pose? }

// A better stance, and the pose that it rounds to if that keeps the pins.
data Gain { stance: Stance, pose: Pose? }

// Returns the first pose that keeps the pins and misses by less than `enough`, or else the nearest.
// The limbs try by themselves, and then those that are strained get more and more of the body.
fn Search.run(edit self, start: Pose, enough: F64 = near_enough) -> Pose? {
  claim @may_give(result)

  // A pull can always stay where it is.
  best: Pose? = if @linkage.pull is none { none } else { @from }
  var progress = Progress { stance: @linkage.stance_in(start), best }
  _ = @loosen(@goals())
  loop {
    if @try_tactics(edit progress, enough) or not @loosen(@strained(progress.stance)) {
      return progress.best
    }
  }
}

// Tries one tactic after another on the links that are free. Returns whether it found a pose that
// misses by less than `enough`, which is then the best.
fn Search.try_tactics(edit self, edit progress: Progress, enough: F64) -> Bool {
  claim if @may_give(old progress.best) { @may_give(progress.best) }

  var failures = 0
  for attempt in 0..max_tries {
    if @gain_by(tactic_for(attempt), progress) is some(gain) {
      failures = 0
      if @advance(edit progress, gain, enough) { return true }
    } else {
      failures += 1
      if failures == max_failures { break }
    }
  }

  false
}

fn Search.gain_by(edit self, tactic: Tactic, progress: Progress) -> Gain? {
  claim if result is some(gain) { @may_give(gain.pose) }

  stance = progress.stance
  begun = if tactic.bend is some(bend) { @bent(stance, bend, tactic.limbs) } else { stance }
  settled = @linkage.settled(begun, tactic.pins_begin_loose)
  if tactic.bend is not none and @linkage.energy(settled) > @linkage.energy(stance) - clear_gain {
    return none
  }

  // Once a pose has kept the pins, one that doesn't is no gain, however near it comes.
  pose = @rounded(settled)
  if pose is none and progress.best is not none { return none }
  Gain { stance: settled, pose }
}

// Returns whether the gain's pose is near enough. If it isn't, it replaces the best only by being
// clearly nearer.
fn Search.advance(self, edit progress: Progress, gain: Gain, enough: F64) -> Bool {
  progress.stance = gain.stance
  pose = gain.pose else return false
  distance = @miss(pose)
  is_enough = distance < enough
  keeps_best = progress.best is some(best) and @miss(best) < distance + near_enough / 2.0
  if is_enough or not keeps_best { progress.best = pose }
  is_enough
}

fn Search.miss(self, pose: Pose) -> F64 {
  if @linkage.pull is some(pulling) { miss(@skeleton, pose, @moved, pulling.target) } else { 0.0 }
}

// The joints that bones have to bring to a pin or a target.
fn Search.goals(self) -> List<Joint> {
  @skeleton.joints()
    .filter(joint => joint is not :root and @linkage.goal(link_to(joint)) is not none)
}

fn Search.strained(self, stance: Stance) -> List<Joint> {
  allowed = if @linkage.pull is none { near_enough } else { strained_gap }
  @goals().filter(joint => @linkage.gap(stance, link_to(joint)) > allowed)
}

// Frees the next stretch of the bones that lead to each of these joints. Returns false if they were
// all free already.
fn Search.loosen(edit self, joints: [Joint]) -> Bool {
  stretches = joints.filter_map(joint => {
    bones = @skeleton.chain_to(joint).reversed()
    links = bones.map(bone => link_to(:tip(bone)))
    last_held = try links.find_last_where(link => not @linkage.links[link].is_free)
    copy links[try limb_starts(@skeleton, bones).first_where(start => start <= last_held)..]
  })

  for stretch in stretches {
    for link in stretch { @linkage.free(link) }
  }

  not stretches.is_empty()
}

// A limb is bent from its joint back to the next pin.
fn Search.bent(edit self, stance: Stance, bend: Bend, limbs: Limbs) -> Stance {
  var values = copy stance.values
  for joint in @ends_of(limbs, stance) {
    for index in @free_links_to(joint) {
      link = @linkage.links[index]
      if link.pin is not none and index != link_to(joint) { break }
      values[index] = match bend {
        :nudge_clockwise => values[index] + F64(nudge)
        :nudge_counterclockwise => values[index] - F64(nudge)
        :to_limits => if @rng.chance(0.5) { link.least } else { link.most }
        :at_random => link.least + (link.most - link.least) * @rng.float()
      }
    }
  }

  @linkage.stance(values)
}

fn Search.ends_of(edit self, limbs: Limbs, stance: Stance) -> List<Joint> {
  strained = @strained(stance)
  match limbs {
    :strained => strained
    :one_strained => @rng.sample(strained, min(strained.size, 1))
    :strained_and_swung => {
      leading = @free_links_to(@moved)
      @goals().filter(
        joint => strained.has(joint) or @free_links_to(joint).any(link => leading.has(link))
      )
    }
  }
}

// The one that's nearest to the joint comes first.
fn Search.free_links_to(self, joint: Joint) -> List<Size> {
  @skeleton.chain_to(joint)
    .map(bone => link_to(:tip(bone)))
    .filter(link => @linkage.links[link].is_free)
}

// A pose near the stance that keeps the pins. The nearest angles may not, when a long bone moves
// its tip by more than a unit from one to the next, so it then rounds up and down at random.
fn Search.rounded(edit self, stance: Stance) -> Pose? {
  claim if result is some(pose) and @from.fits(@skeleton) { @allows(pose) }

  near = @linkage.at_whole_roots(stance)
  for attempt in 0..max_roundings {
    whole = @linkage.rounded(near[attempt % near.size], value => {
      if attempt < near.size { value.round() } else { (value + @rng.float()).floor() }
    })

    pose = @calmed(whole.pose(@skeleton))
    if passes_pin_check(@pins, @skeleton, pose) { return pose }
  }

  none
}

// Gives each limb its old angles, unless it leads to the moved joint or hangs from a bone that has
// moved.
fn Search.calmed(self, take pose: Pose) -> Pose {
  claim if (old pose).fits(@skeleton) and @from.fits(@skeleton) { result.fits(@skeleton) }

  leading = @skeleton.chain_to(@moved)
  var calm = pose, is_still = List<Bool>()
  for index, bone in @skeleton.bones {
    starts_still = if bone.start is :tip(parent) {
      is_still[parent]
    } else {
      calm.shift == @from.shift
    }

    if starts_still and not leading.has(index) { calm.angles[index] = @from.angles[index] }
    is_still.push(starts_still and calm.angles[index] == @from.angles[index])
  }

  calm
}
