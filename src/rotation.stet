// Rotations in fixed point. Posing uses whole numbers throughout, so the only rounding is in a
// rotation's cosine and sine, and at rest there's none at all.
import ./skeleton { degree }

// So many fine units make one unit of the page.
pub const unit = 10_000_000

pub type Component = Int where -unit <= it <= unit

pub type Rotation { pub readonly cos: Component, pub readonly sin: Component }
  // A rotation scales nothing, to within the last digit.
  claim (unit - 1) * (unit - 1) <= @cos * @cos + @sin * @sin <= unit * unit

pub fn radians(angle: Int) -> F64 { (F64(angle) / F64(degree)).to_radians() }

// The clockwise rotation by so many tenths of a degree.
pub fn Rotation.by(angle: Int) -> Rotation {
  claim if angle == 0 { result.cos == unit and result.sin == 0 }

  if angle == 0 { return Rotation { cos: unit, sin: 0 } }
  turn = radians(angle.floor_mod(360 * degree))
  (cos, sin) = (turn.cos(), turn.sin())

  // The larger component is worked out from the smaller, which keeps the pair on the circle.
  if sin.abs() <= cos.abs() {
    smaller = component(sin)
    Rotation { cos: other_component(smaller, cos < 0.0), sin: smaller }
  } else {
    smaller = component(cos)
    Rotation { cos: smaller, sin: other_component(smaller, sin < 0.0) }
  }
}

fn component(value: F64) -> Component {
  (value * F64(unit)).round().to_int(-unit, unit) else panic("a sine is between -1 and 1")
}

fn other_component(known: Component, is_negative: Bool) -> Component {
  claim (unit - 1) * (unit - 1) <= result * result + known * known <= unit * unit

  size = (unit * unit - known * known).isqrt()
  if is_negative { -size } else { size }
}

test "a rotation turns by the angle that was asked for" {
  for angle in -7200..=7200 {
    rotation = Rotation.by(angle)
    expect (F64(rotation.cos) / F64(unit) - radians(angle).cos()).abs() < 2e-7
    expect (F64(rotation.sin) / F64(unit) - radians(angle).sin()).abs() < 2e-7
  }
}

test "a quarter turn is exact" {
  quarter = Rotation.by(90 * degree)
  expect (quarter.cos, quarter.sin) == (0, unit)
}
