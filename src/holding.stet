// Posing while pins hold. The search only proposes poses, and `passes_pin_check` has the last word,
// so a search that misses stops short and never lets a pin slip.
import random
import ./geometry { Point }
import ./linkage { Linkage, Pull, Stance, link_to }
import ./pins { Pins, passes_pin_check, obeys_pin_rule }
import ./placement { place }
import ./pose { Pose }
import ./reach { limb_starts, miss, near_enough, reach }
import ./skeleton { Joint, Skeleton, degree }

// The search gives up on the links that are free after so many tries in a row with no gain.
const max_failures = 24
const max_tries = 48
const max_roundings = 16
const nudge = 3 * degree

// Pins are so firm that a joint this far from its own is holding a pull back.
const strained_gap = 0.002

// Less energy than this isn't worth a jump to another bend.
const clear_gain = 0.05

// With more bones than this from the root to a joint, two full searches are too slow for one key.
const long_chain = 32

// A pull is held back if it would have come at least a unit nearer with no pins.
pub data Pulled { pose: Pose, is_held_back: Bool }

// Brings the joint as near to the target as the pins allow.
pub fn pull(skeleton: Skeleton, pins: Pins, from: Pose, joint: Joint, target: Point) -> Pulled {
  require from.fits(skeleton), joint.is_among(skeleton.bones.size)
  claim result.pose.fits(skeleton)
  claim if obeys_pin_rule(pins, skeleton, from) { obeys_pin_rule(pins, skeleton, result.pose) }

  is_hurried = not pins.is_empty() and skeleton.chain_to(joint).size > long_chain
  free = reach(skeleton, from, joint, target, is_hurried)
  if moves_no_pin(skeleton, pins, from, free) { return Pulled { pose: free, is_held_back: false } }
  if joint is :root and search_to_keep_pins(skeleton, pins, from, joint, free) is some(pose) {
    return Pulled { pose, is_held_back: false }
  }

  free_miss = miss(skeleton, free, joint, target)
  var search = Search.new(skeleton, pins, from, joint)
  search.linkage.pull_on(Pull { link: link_to(joint), target })
  found = search.run(from, enough: max(near_enough, free_miss + near_enough / 2.0)) else from
  var pose = if search.miss(found) < search.miss(from) { found } else { from }

  // Finding how far the root can go may have bent more of the body than it takes to stand there.
  if joint is :root
      and search_to_keep_pins(skeleton, pins, from, joint, Pose { ..copy from, shift: pose.shift })
        is some(gentler) {
    pose = gentler
  }

  Pulled { is_held_back: search.miss(pose) >= free_miss + 1.0, pose }
}

// `wanted` is `from` with the root carried, or with a turn of the bone that ends at `moved`. Bends
// the other bones to keep the pins, and returns none if they can't.
pub fn search_to_keep_pins(
  skeleton: Skeleton,
  pins: Pins,
  from: Pose,
  moved: Joint,
  wanted: Pose,
) -> Pose? {
  require from.fits(skeleton), wanted.fits(skeleton)
  claim if result is some(pose) {
    pose.fits(skeleton)
      and if obeys_pin_rule(pins, skeleton, from) { obeys_pin_rule(pins, skeleton, pose) }
  }

  if moves_no_pin(skeleton, pins, from, wanted) { return wanted }
  var search = Search.new(skeleton, pins, from, moved)
  if moved is :tip(bone) { search.linkage.lock(link_to(moved), wanted.angles[bone]) }
  search.run(wanted) else if passes_pin_check(pins, skeleton, wanted) { wanted } else { none }
}

fn moves_no_pin(skeleton: Skeleton, pins: Pins, from: Pose, to: Pose) -> Bool {
  claim if result and obeys_pin_rule(pins, skeleton, from) { obeys_pin_rule(pins, skeleton, to) }

  (before, after) = (place(skeleton, from), place(skeleton, to))
  pins.all((bone, _) => before[bone].tip == after[bone].tip)
}

// `moved` is the joint that's pulled, or the end of the bone that's turned.
type Search {
  skeleton: read Skeleton,
  pins: read Pins,
  from: read Pose,
  moved: Joint,
  linkage: Linkage,
  rng: random.Rng,
}

fn Search.new(skeleton: Skeleton, pins: Pins, from: Pose, moved: Joint) -> Search {
  Search { skeleton, pins, from, moved, linkage: Linkage.of(skeleton, pins), rng: random.new(1) }
}

spec fn Search.allows(self, pose: Pose) -> Bool {
  pose.fits(@skeleton) and obeys_pin_rule(@pins, @skeleton, pose)
}

// Returns the first pose that keeps the pins and misses by less than `enough`, or else the nearest.
// The limbs try by themselves, and then those that are strained get more and more of the body.
fn Search.run(edit self, start: Pose, enough: F64 = near_enough) -> Pose? {
  claim if result is some(pose) and pose != @from and @from.fits(@skeleton) { @allows(pose) }

  var stance = @linkage.stance_in(start)
  var best: Pose? = if @linkage.pull is none { none } else { @from }
  _ = @loosen(@goals())
  loop {
    var failures = 0
    for attempt in 0..max_tries {
      if failures == max_failures { break }
      failures += 1
      begun = if attempt == 0 { stance } else { @bent(stance, attempt) }
      settled = @linkage.settled(begun, begins_loose: attempt % 5 != 0)
      if attempt > 0 and @linkage.energy(settled) > @linkage.energy(stance) - clear_gain {
        continue
      }

      // Once a pose has kept the pins, one that doesn't is no gain, however near it comes.
      rounded = @rounded(settled)
      if rounded is none and best is not none { continue }
      (stance, failures) = (settled, 0)
      pose = rounded else continue
      if @miss(pose) < enough { return pose }
      if best is some(known) and @miss(known) < @miss(pose) + near_enough / 2.0 { continue }
      best = pose
    }

    if not @loosen(@strained(stance)) { return best }
  }
}

fn Search.miss(self, pose: Pose) -> F64 {
  if @linkage.pull is some(pulling) { miss(@skeleton, pose, @moved, pulling.target) } else { 0.0 }
}

// The joints that bones have to bring to a pin or a target.
fn Search.goals(self) -> List<Joint> {
  @skeleton.joints()
    .filter(joint => joint is not :root and @linkage.goal(link_to(joint)) is not none)
}

fn Search.strained(self, stance: Stance) -> List<Joint> {
  allowed = if @linkage.pull is none { near_enough } else { strained_gap }
  @goals().filter(joint => @linkage.gap(stance, link_to(joint)) > allowed)
}

// Frees the next stretch of the bones that lead to each of these joints. Returns false if they were
// all free already.
fn Search.loosen(edit self, joints: [Joint]) -> Bool {
  stretches = joints.filter_map(joint => {
    bones = @skeleton.chain_to(joint).reversed()
    links = bones.map(bone => link_to(:tip(bone)))
    last_held = try links.find_last_where(link => not @linkage.links[link].is_free)
    copy links[try limb_starts(@skeleton, bones).first_where(start => start <= last_held)..]
  })

  for stretch in stretches {
    for link in stretch { @linkage.free(link) }
  }

  not stretches.is_empty()
}

// A descent can get stuck, against a limit or when a straight limb is pushed along its length. So
// limbs are curled slightly each way, and then bent to their limits or at random.
fn Search.bent(edit self, stance: Stance, attempt: Int) -> Stance {
  var values = copy stance.values
  for joint in @joints_to_bend(stance, attempt) {
    for index in @free_links_to(joint) {
      link = @linkage.links[index]
      if link.pin is not none and index != link_to(joint) { break }
      values[index] = match attempt {
        1 => values[index] + F64(nudge)
        2 => values[index] - F64(nudge)
        _ if attempt % 2 == 0 => if @rng.chance(0.5) { link.least } else { link.most }
        else => link.least + (link.most - link.least) * @rng.float()
      }
    }
  }

  @linkage.stance(values)
}

// Most random tries bend just one limb, so that its gain isn't undone by another's loss. The rest
// bend all that are strained, and all that the moved joint's bones would swing about.
fn Search.joints_to_bend(edit self, stance: Stance, attempt: Int) -> List<Joint> {
  strained = @strained(stance)
  if attempt <= 2 { return strained }
  if attempt % 3 != 0 { return @rng.sample(strained, min(strained.size, 1)) }
  leading = @free_links_to(@moved)
  @goals()
    .filter(joint => strained.has(joint) or @free_links_to(joint).any(link => leading.has(link)))
}

// The one that's nearest to the joint comes first.
fn Search.free_links_to(self, joint: Joint) -> List<Size> {
  @skeleton.chain_to(joint)
    .map(bone => link_to(:tip(bone)))
    .filter(link => @linkage.links[link].is_free)
}

// A pose near the stance that keeps the pins. The nearest angles may not, when a long bone moves
// its tip by more than a unit from one to the next, so it then rounds up and down at random.
fn Search.rounded(edit self, stance: Stance) -> Pose? {
  claim if result is some(pose) and @from.fits(@skeleton) { @allows(pose) }

  near = @linkage.at_whole_roots(stance)
  for attempt in 0..max_roundings {
    whole = @linkage.rounded(near[attempt % near.size], value => {
      if attempt < near.size { value.round() } else { (value + @rng.float()).floor() }
    })

    pose = @calmed(whole.pose(@skeleton))
    if passes_pin_check(@pins, @skeleton, pose) { return pose }
  }

  none
}

// Gives each limb its old angles, unless it leads to the moved joint or hangs from a bone that has
// moved.
fn Search.calmed(self, take pose: Pose) -> Pose {
  claim if (old pose).fits(@skeleton) and @from.fits(@skeleton) { result.fits(@skeleton) }

  leading = @skeleton.chain_to(@moved)
  var calm = pose, is_still = List<Bool>()
  for index, bone in @skeleton.bones {
    starts_still = if bone.start is :tip(parent) {
      is_still[parent]
    } else {
      calm.shift == @from.shift
    }

    if starts_still and not leading.has(index) { calm.angles[index] = @from.angles[index] }
    is_still.push(starts_still and calm.angles[index] == @from.angles[index])
  }

  calm
}
