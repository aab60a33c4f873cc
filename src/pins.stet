// Pins, which keep joints at places on the page.
import ./placement { Fine, Placement, End, end_of, place }
import ./pose { Pose }
import ./rotation { unit }
import ./skeleton { Skeleton }

// Where each pin is, by the number of the bone that ends at its joint.
pub type Pins = Map<Size, Fine>

// The pin rule: every pinned joint is within 1 unit of its pin. Only claims use this.
pub spec fn obeys_pin_rule(pins: Pins, skeleton: Skeleton, pose: Pose) -> Bool {
  every bone, pin in pins { is_within_a_unit(end_of(skeleton, pose, bone), pin) }
}

spec fn is_within_a_unit(joint: End, pin: Fine) -> Bool {
  (pin.x - joint.x) * (pin.x - joint.x) + (pin.y - joint.y) * (pin.y - joint.y) <= unit * unit
}

// Checks the pin rule as the program runs.
pub fn passes_pin_check(pins: Pins, skeleton: Skeleton, pose: Pose) -> Bool {
  claim result == obeys_pin_rule(pins, skeleton, pose)

  placed = place(skeleton, pose)
  pins.all((bone, pin) => is_near(placed[bone].tip, pin))
}

// A pin that's read from a file may be too far away to square the distance.
fn is_near(joint: Fine, pin: Fine) -> Bool {
  claim result == is_within_a_unit(End { x: joint.x, y: joint.y, heading: 0 }, pin)

  if not (joint.x - unit <= pin.x <= joint.x + unit and joint.y - unit <= pin.y <= joint.y + unit) {
    return false
  }

  (x, y) = (pin.x - joint.x, pin.y - joint.y)
  x * x + y * y <= unit * unit
}

// Each pin whose joint has moved goes to where that is now.
pub fn taken_along(pins: Pins, before: [Placement], after: [Placement]) -> Pins {
  require before.size == after.size
  claim are_taken_along(result, pins, before, after, after.size)

  var taken = copy pins
  for bone in 0..after.size {
    invariant are_taken_along(taken, pins, before, after, bone)

    if pins.has(bone) and after[bone].tip != before[bone].tip { taken[bone] = after[bone].tip }
  }

  taken
}

// That has been done for the first `count` bones.
pub spec fn are_taken_along(
  taken: Pins,
  pins: Pins,
  before: [Placement],
  after: [Placement],
  count: Int,
) -> Bool {
  count <= before.size and count <= after.size and every bone: Size {
    if bone < count and pins.has(bone) and after[bone].tip != before[bone].tip {
      taken.get(bone) == after[bone].tip
    } else {
      taken.get(bone) == pins.get(bone)
    }
  }
}

// The bones after `leaf` move down by one.
pub fn without_bone(pins: Pins, leaf: Size, bone_count: Size) -> Pins {
  claim every bone, _ in result { bone < bone_count - 1 }
  claim every bone in 0..bone_count - 1 {
    result.get(bone) == pins.get(if bone < leaf { bone } else { bone + 1 })
  }

  var kept: Pins = Map()
  for bone in 0..bone_count - 1 {
    if pins.get(if bone < leaf { bone } else { bone + 1 }) is some(pin) { kept[bone] = pin }
  }

  kept
}
