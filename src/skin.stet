// The skin is a closed ring of points, each tied to the bones.
import ./geometry { Spot }
import ./weights { Weights }

// A painted point keeps its weights when the program ties the others.
pub data SkinPoint { at: Spot, weights: Weights, is_painted: Bool = false }

// A straight side can bend only if it has points along it, and they're at most this far apart.
const spacing = 12

// The corners, in order, with points added along the sides between them.
pub fn trace_outline(corners: [Spot]) -> List<Spot> {
  var spots = List<Spot>()
  for index, from in corners {
    to = corners[(index + 1) % corners.size]
    (x, y) = (to.x - from.x, to.y - from.y)
    pieces = max((x * x + y * y).isqrt().ceil_div(spacing), 1)
    for piece in 0..pieces {
      spots.push(Spot {
        x: from.x + rounded(x * piece, pieces),
        y: from.y + rounded(y * piece, pieces),
      })
    }
  }

  spots
}

fn rounded(dividend: Int, divisor: Int) -> Int { (2 * dividend + divisor).floor_div(2 * divisor) }
