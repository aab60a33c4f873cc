// A skeleton whose joints are drawn toward places by springs, and the descent that lets it settle.
// That's Newton's method, worked along the tree (differential dynamic programming), so a step takes
// time in proportion to the bones, however many are pinned. It only proposes poses.
import vectors { Vec3, vec3 }
import ./geometry { Point, Spot, page_edge, point, turned }
import ./pins { Pins }
import ./pose { Pose }
import ./rotation { radians }
import ./skeleton { Joint, Skeleton }

// How hard a pin pulls on a joint that's a unit away.
const firm = 100.0
const soft = 3.0
const loose = 0.1

const max_steps = 30

// A movement across, down and round, or the force and torque that ask for one.
type Motion = Vec3<F64>

// One of a pose's numbers, in the pose's own units. The first two links carry the root across and
// down, and each of the others turns a bone. `axis` is what adding 1 does, at the link's start.
pub data Link {
  parent: Size?,
  axis: Motion,
  offset: Point = point(0.0, 0.0),
  least: F64,
  most: F64,
  is_free: Bool = false,
  pin: Point? = none,
}

const root_links = 2

// The link that ends at this joint.
pub fn link_to(joint: Joint) -> Size {
  if joint is :tip(bone) { root_links + bone } else { root_links - 1 }
}

pub data Pull { link: Size, target: Point }

// `origin` is where the root is at rest.
pub type Linkage { origin: Point, pub readonly links: List<Link>, pub readonly pull: Pull? = none }

// No link is free yet.
pub fn Linkage.of(skeleton: Skeleton, pins: Pins) -> Linkage {
  (least, most) = (F64(-page_edge), F64(page_edge))
  var links: List<Link> = [
    Link { parent: none, axis: vec3(1.0, 0.0, 0.0), least, most },
    Link { parent: 0, axis: vec3(0.0, 1.0, 0.0), least, most },
  ]

  for index, bone in skeleton.bones {
    segment = skeleton.segment(index)
    links.push(Link {
      parent: link_to(bone.start),
      axis: vec3(0.0, 0.0, radians(1)),
      offset: segment.to - segment.from,
      least: F64(bone.limits.least),
      most: F64(bone.limits.most),
      pin: pins.get(index)?.point(),
    })
  }

  Linkage { origin: skeleton.root.point(), links }
}

pub fn Linkage.free(edit self, index: Size) { @links[index].is_free = true }

// The root is free to move only if it's what's pulled.
pub fn Linkage.pull_on(edit self, pull: Pull) {
  @pull = pull
  for index in 0..root_links { @links[index].is_free = pull.link == link_to(:root) }
}

// The link keeps this value, even once it's free.
pub fn Linkage.lock(edit self, index: Size, value: Int) {
  (@links[index].least, @links[index].most) = (F64(value), F64(value))
}

// A value for each link, and where that puts its end, with its heading in radians.
pub data Stance { values: List<F64>, ends: List<Motion> }

pub fn Linkage.stance_in(self, pose: Pose) -> Stance {
  var values: List<F64> = [F64(pose.shift.x), F64(pose.shift.y)]
  for angle in pose.angles { values.push(F64(angle)) }
  @stance(values)
}

pub fn Linkage.stance(self, values: [F64]) -> Stance { @laid_out((index, _) => values[index]) }

// Lays the links out from the root, and asks for each one's value once it's known where it starts.
fn Linkage.laid_out(self, value_for: fn(Size, Motion) -> F64) -> Stance {
  var stance = Stance { values: [], ends: [] }
  stance.values.reserve(@links.size)
  stance.ends.reserve(@links.size)
  for index, link in @links {
    start = @start_of(link, stance)
    value = value_for(index, start).clamp(link.least, link.most)
    moved = start + link.axis * value
    stance.values.push(value)
    stance.ends.push(Vec3.of(moved.xy() + turned(link.offset, moved.z), moved.z))
  }

  stance
}

fn Linkage.start_of(self, link: Link, stance: Stance) -> Motion {
  if link.parent is some(parent) { stance.ends[parent] } else { Vec3.of(@origin, 0.0) }
}

// The pin or the target that a link's end is drawn to.
pub fn Linkage.goal(self, index: Size) -> Point? {
  if @pull is some(pull) and pull.link == index { pull.target } else { @links[index].pin }
}

// How far a link's end is from its goal. It's 0 if it has none.
pub fn Linkage.gap(self, stance: Stance, index: Size) -> F64 {
  if @goal(index) is some(goal) { (goal - stance.ends[index].xy()).length() } else { 0.0 }
}

// The pull's force is 1 however far off its target is, and only fades in the last unit. So it can't
// drag a joint more than a small part of a unit from its pin.
pub fn Linkage.energy(self, stance: Stance, stiffness: F64 = firm) -> F64 {
  var energy = if @pull is some(pull) { softened(@gap(stance, pull.link)) - 1.0 } else { 0.0 }
  for index, link in @links {
    if link.pin is some(pin) {
      energy += stiffness / 2.0 * (pin - stance.ends[index].xy()).length_squared()
    }
  }

  energy
}

fn softened(gap: F64) -> F64 { (gap * gap + 1.0).sqrt() }

// Firm pins allow only short steps, so they begin softer. Loose ones let a limb get past a pose
// that doesn't quite keep its pin, but may leave it where none does.
pub fn Linkage.settled(self, take start: Stance, begins_loose: Bool) -> Stance {
  eased = if begins_loose { @descend(start, loose) } else { start }
  @descend(@descend(eased, soft), firm)
}

// A step is kept only if it helps, and otherwise the next is damped more. It has settled once even
// a step that's hardly damped makes no difference.
fn Linkage.descend(self, take start: Stance, stiffness: F64) -> Stance {
  var stance = start, energy = @energy(stance, stiffness), damping = 0.01
  for _ in 0..max_steps {
    next = @stepped(stance, stiffness, damping, value => value)
    gain = energy - @energy(next, stiffness)
    if gain > 0.0 {
      (stance, energy) = (next, energy - gain)
      damping /= 4.0
    } else {
      damping *= 8.0
    }

    if gain.abs() < 1e-4 and damping < 0.001 { break }
  }

  stance
}

fn Linkage.with_root_held(self) -> Linkage {
  var held = copy self
  for index in 0..root_links { held.links[index].is_free = false }
  held
}

// The root moves by whole units, which is too coarse for one step to make up for. So a free root is
// held at each spot around it in turn, and the bones settle again. The best stance comes first.
pub fn Linkage.at_whole_roots(self, stance: Stance) -> List<Stance> {
  if not @links[0].is_free { return [stance] }
  held = @with_root_held()
  around = [(0.0, 0.0), (0.0, 1.0), (1.0, 0.0), (1.0, 1.0)][..].map(((x, y)) => {
    var values = copy stance.values
    (values[0], values[1]) = (values[0].floor() + x, values[1].floor() + y)
    held.descend(held.stance(values), firm)
  })

  around.sorted_by(each => @energy(each))
}

// Makes every angle whole. Each free bone makes up for what's rounded off those before it.
pub fn Linkage.rounded(self, stance: Stance, round: fn(F64) -> F64) -> Stance {
  @with_root_held().stepped(stance, firm, 0.05, round)
}

// How a branch answers a small motion of the joint that it hangs from, once its own links have
// given way. It pulls with `force`, less the three rows of `stiffness` times the motion.
data Spring { force: Motion = Vec3.zero(), stiffness: [Motion; 3] = [Vec3.zero(); 3] }

fn Spring.attach(edit self, gap: Point, stiffness: F64) {
  @force += Vec3.of(gap * stiffness, 0.0)
  @stiffness[0].x += stiffness
  @stiffness[1].y += stiffness
}

fn Spring.resistance(self, motion: Motion) -> Motion {
  @stiffness[0] * motion.x + @stiffness[1] * motion.y + @stiffness[2] * motion.z
}

// The same spring, as it's felt at the other end of a bone.
fn Spring.through(self, bone: Point) -> Spring {
  swing = vec3(-bone.y, bone.x, 1.0)
  resistance = @resistance(swing)

  // A bone that's pulled taut resists being swung aside.
  tension = max(@force.xy().dot(bone), 0.0)
  Spring {
    force: Vec3.of(@force.xy(), @force.dot(swing)),
    stiffness: [
      Vec3.of(@stiffness[0].xy(), resistance.x),
      Vec3.of(@stiffness[1].xy(), resistance.y),
      Vec3.of(resistance.xy(), resistance.dot(swing) + tension),
    ],
  }
}

// How much a link's value should change, and how much less for each motion of its start.
data Response { change: F64 = 0.0, feedback: Motion = Vec3.zero() }

fn Linkage.stepped(
  self,
  stance: Stance,
  stiffness: F64,
  damping: F64,
  round: fn(F64) -> F64,
) -> Stance {
  responses = @responses(stance, stiffness, damping)
  @laid_out((index, start) => {
    motion = start - @start_of(@links[index], stance)
    round(stance.values[index] + responses[index].change - responses[index].feedback.dot(motion))
  })
}

// Works from the tips to the root, and hands each link what's left for its parent to do.
fn Linkage.responses(self, stance: Stance, stiffness: F64, damping: F64) -> List<Response> {
  var springs = List.filled(@links.size, Spring {})
  var responses = List.filled(@links.size, Response {})
  if @pull is some(pull) {
    gap = pull.target - stance.ends[pull.link].xy()
    springs[pull.link].attach(gap, 1.0 / softened(gap.length()))
  }

  for index, link in reverse @links {
    (value, end) = (stance.values[index], stance.ends[index].xy())
    if link.pin is some(pin) { springs[index].attach(pin - end, stiffness) }
    var spring = springs[index].through(end - @start_of(link, stance).xy())
    if link.is_free {
      resistance = spring.resistance(link.axis)
      inertia = resistance.dot(link.axis) + damping
      response = Response {
        change: spring.force.dot(link.axis) / inertia,
        feedback: resistance / inertia,
      }

      responses[index] = response
      allowed = response.change.clamp(link.least - value, link.most - value)
      spring.force -= resistance * allowed

      // A link that's against a limit gives no more.
      if allowed == response.change {
        spring.stiffness[0] -= resistance * response.feedback.x
        spring.stiffness[1] -= resistance * response.feedback.y
        spring.stiffness[2] -= resistance * response.feedback.z
      }
    }

    edit carrier = springs[link.parent else continue]
    carrier.force += spring.force
    for row in 0..3 { carrier.stiffness[row] += spring.stiffness[row] }
  }

  responses
}

// The values have to be whole.
pub fn Stance.pose(self, skeleton: Skeleton) -> Pose {
  angles = List.filled_by(skeleton.bones.size, bone => {
    whole = @values[root_links + bone].to_int() else panic("the descent keeps within the limits")
    skeleton.bones[bone].limits.restrain(whole)
  })

  Pose { angles, shift: Spot.clamped(point(@values[0], @values[1])) }
}
