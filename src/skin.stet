// The skin is a closed ring of points, each tied to the bones.
import ./geometry { Spot }
import ./weights { Weights }

// A painted point keeps its weights when the program ties the others.
pub data SkinPoint { at: Spot, weights: Weights, is_painted: Bool = false }

// A straight side can bend only if it has points along it, and they're at most this far apart.
const spacing = 12

// The corners, in order, with points added along the sides between them.
pub fn trace_outline(corners: [Spot]) -> List<Spot> {
  claim never panics
  claim result
    == range_list(0, corners.size).flat_map(i => side(corners[i], corners[(i + 1) % corners.size]))

  var spots = List<Spot>()
  for index, from in corners {
    spots.append(side(from, corners[(index + 1) % corners.size]))
  }

  spots
}

// The points of one side, which begin with its first corner and stop short of the next.
fn side(from: Spot, to: Spot) -> List<Spot> {
  claim never panics
  claim result.size >= 1 and result[0] == from
  claim every i, at in result {
    is_part_way(at.x, from.x, to.x, i, result.size)
      and is_part_way(at.y, from.y, to.y, i, result.size)
  }

  (x, y) = (to.x - from.x, to.y - from.y)
  pieces = max((x * x + y * y).isqrt().ceil_div(spacing), 1)
  List.filled_by(pieces, piece => Spot {
    x: from.x + rounded(x * piece, pieces),
    y: from.y + rounded(y * piece, pieces),
  })
}

// To within half a unit, `at` is so many of the equal `pieces` along the way.
spec fn is_part_way(at: Int, from: Int, to: Int, piece: Int, pieces: Int) -> Bool {
  2 * ((at - from) * pieces - (to - from) * piece).abs() <= pieces
}

fn rounded(dividend: Int, divisor: Int) -> Int { (2 * dividend + divisor).floor_div(2 * divisor) }
