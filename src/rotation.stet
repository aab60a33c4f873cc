// Rotations in fixed point. Posing uses whole numbers throughout, so the only rounding is in a
// rotation's cosine and sine, and at rest there's none at all.
import ./skeleton { degree }

// So many fine units make one unit of the page.
pub const unit = 10_000_000

pub type Component = Int where -unit <= it <= unit

pub type Rotation { pub readonly cos: Component, pub readonly sin: Component }
  // A rotation scales nothing, to within the last digit.
  claim (unit - 1) * (unit - 1) <= @cos * @cos + @sin * @sin <= unit * unit

pub fn radians(angle: Int) -> F64 { (F64(angle) / F64(degree)).to_radians() }

const full_turn = 360 * degree

// The build works out every rotation that there is, and fails if one turns by the wrong angle.
const rotations: Rotations = List.filled_by(full_turn, angle => worked_out(angle))

type Rotations = List<Rotation>
  where it.size == full_turn,
    it[0].cos == unit and it[0].sin == 0,
    every angle in 0..full_turn { it[angle].is_near(true_turns[angle]) }

// The clockwise rotation by so many tenths of a degree.
pub fn Rotation.by(angle: Int) -> Rotation {
  claim result == rotation_by(angle) and result.turns_by(angle)
  claim if angle == 0 { result.cos == unit and result.sin == 0 }

  rotations[angle.floor_mod(full_turn)]
}

pub spec fn rotation_by(angle: Int) -> Rotation { rotations[angle.floor_mod(full_turn)] }

// Its cosine and sine are the angle's, to within two parts in ten million.
pub spec fn Rotation.turns_by(self, angle: Int) -> Bool {
  @is_near(true_turns[angle.floor_mod(full_turn)])
}

fn Rotation.is_near(self, truth: TrueTurn) -> Bool {
  digit = trillion / unit
  (@cos - 2) * digit < truth.cos < (@cos + 2) * digit
    and (@sin - 2) * digit < truth.sin < (@sin + 2) * digit
}

const trillion = 1_000_000_000_000

// A cosine and a sine, in trillionths.
data TrueTurn { cos: Int, sin: Int }

type TrueTurns = List<TrueTurn> where it.size == full_turn

const true_turns: TrueTurns = List.filled_by(full_turn, angle => by_power_series(angle))

// This says what a cosine and a sine are, and must share nothing with the code that it judges.
fn by_power_series(tenths_of_a_degree: Int) -> TrueTurn {
  (one, pi) = (i128(trillion), i128(3_141_592_653_590))
  x = pi * tenths_of_a_degree / 1800
  var cos: i128 = 0, sin: i128 = 0, cos_term = one, sin_term: i128 = 0
  for n in 1..=40 {
    (cos, sin) = (cos + cos_term, sin + sin_term)
    (cos_term, sin_term) = (-sin_term * x / (one * n), cos_term * x / (one * n))
  }

  TrueTurn { cos: Int(cos), sin: Int(sin) }
}

fn worked_out(angle: Int) -> Rotation {
  turn = radians(angle)
  (cos, sin) = (turn.cos(), turn.sin())

  // The larger component is worked out from the smaller, which keeps the pair on the circle.
  if sin.abs() <= cos.abs() {
    smaller = component(sin)
    Rotation { cos: other_component(smaller, cos < 0.0), sin: smaller }
  } else {
    smaller = component(cos)
    Rotation { cos: smaller, sin: other_component(smaller, sin < 0.0) }
  }
}

fn component(value: F64) -> Component {
  (value * F64(unit)).round().to_int(-unit, unit) else panic("a sine is between -1 and 1")
}

fn other_component(known: Component, is_negative: Bool) -> Component {
  claim (unit - 1) * (unit - 1) <= result * result + known * known <= unit * unit

  size = (unit * unit - known * known).isqrt()
  if is_negative { -size } else { size }
}

test "a rotation turns by the angle that was asked for" {
  for angle in -7200..=7200 {
    rotation = Rotation.by(angle)
    expect (F64(rotation.cos) / F64(unit) - radians(angle).cos()).abs() < 2e-7
    expect (F64(rotation.sin) / F64(unit) - radians(angle).sin()).abs() < 2e-7
  }
}

test "a quarter turn is exact" {
  quarter = Rotation.by(90 * degree)
  expect (quarter.cos, quarter.sin) == (0, unit)
}
