// Pins, which keep joints at places on the page.
import ./placement { Fine, Placement }
import ./rotation { unit }

// Where each pin is, by the number of the bone that ends at its joint.
pub type Pins = Map<Size, Fine>

// Returns whether every pinned joint is within 1 unit of its pin.
pub fn are_held(pins: Pins, placed: [Placement]) -> Bool {
  pins.all((bone, pin) => is_near(placed[bone].tip, pin))
}

// A pin that's read from a file may be too far away to square the distance.
fn is_near(joint: Fine, pin: Fine) -> Bool {
  if not (joint.x - unit <= pin.x <= joint.x + unit and joint.y - unit <= pin.y <= joint.y + unit) {
    return false
  }

  (x, y) = (pin.x - joint.x, pin.y - joint.y)
  x * x + y * y <= unit * unit
}

// Each pin whose joint has moved goes to where that is now.
pub fn taken_along(pins: Pins, before: [Placement], after: [Placement]) -> Pins {
  var taken = copy pins
  for bone, _ in pins {
    if after[bone].tip != before[bone].tip { taken[bone] = after[bone].tip }
  }

  taken
}

// The bones after `leaf` move down by one.
pub fn without_bone(pins: Pins, leaf: Size) -> Pins {
  var kept: Pins = Map()
  for bone, pin in pins {
    if bone != leaf {
      kept[if bone > leaf { bone - 1 } else { bone }] = pin
    }
  }

  kept
}
