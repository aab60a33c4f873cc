// The skin is a closed ring of points, each tied to the bones.
import ./geometry { Spot }
import ./weights { Weights }

// A painted point keeps its weights when the program ties the others.
pub data SkinPoint { at: Spot, weights: Weights, is_painted: Bool = false }

// Undo keeps every version of a puppet. A step that leaves the skin alone shares the whole list
// with the version before it, and a dab shares the points that it doesn't change.
pub type Skin = Frozen<List<Frozen<SkinPoint>>>

// A straight side can bend only if it has points along it, and they're at most this far apart.
const spacing = 12

// The corners, in order, with points added along the sides between them.
pub fn trace_outline(corners: [Spot]) -> List<Spot> {
  claim never panics
  claim result
    == range_list(0, corners.size).flat_map(i => side(corners[i], corners[(i + 1) % corners.size]))

  var spots = List<Spot>()
  for index, from in corners {
    spots.append(side(from, corners[(index + 1) % corners.size]))
  }

  spots
}

// Lays `skin`, which follows the corners that it `had`, around new ones. A side that's still there
// keeps its own points, even where another side touches it. The rest keep any paint that the
// changed sides had on the same spots, and otherwise have no weights yet.
pub fn retraced(skin: Skin, had: [Spot], corners: [Spot], edited: Size) -> Skin {
  claim result.map(point => point.at) == trace_outline(corners)
  claim every point in result {
    if point.is_painted {
      any was in skin { was.weights == point.weights }
    }
  }

  (spots, origins) = (trace_outline(corners), same_points(had, corners, edited))
  var is_kept = List.filled(skin.size, false), loose_paint = Map<Spot, Size>()
  for origin in origins {
    if origin is some(index) { is_kept[index] = true }
  }

  for index, point in skin {
    if point.is_painted and not is_kept[index] { loose_paint[point.at] = index }
  }

  Frozen.of(List.filled_by(spots.size, i => match origins[i] else loose_paint.get(spots[i]) {
    some(index) if skin[index].at == spots[i] => skin[index]
    else => Frozen.of(SkinPoint { at: spots[i], weights: Weights.untied() })
  }))
}

// For each point of the new outline, its number in the old one, if its side is in both. Adding or
// removing a corner renumbers the sides from there on.
fn same_points(had: [Spot], corners: [Spot], edited: Size) -> List<Size?> {
  var starts: List<Size> = [0], origins = List<Size?>()
  for index in 0..had.size { starts.push(starts[index] + side_from(had, index).size) }
  for index in 0..corners.size {
    points = side_from(corners, index)
    was = if index < edited { index } else { index + had.size - corners.size }
    is_same = 0 <= was < had.size and side_from(had, was) == points
    for piece in 0..points.size {
      origins.push(if is_same { starts[was] + piece } else { none })
    }
  }

  origins
}

fn side_from(corners: [Spot], index: Size) -> List<Spot> {
  side(corners[index], corners[(index + 1) % corners.size])
}

// The points of one side, which begin with its first corner and stop short of the next.
fn side(from: Spot, to: Spot) -> List<Spot> {
  claim never panics
  claim result.size >= 1 and result[0] == from
  claim every i, at in result {
    is_part_way(at.x, from.x, to.x, i, result.size)
      and is_part_way(at.y, from.y, to.y, i, result.size)
  }

  (x, y) = (to.x - from.x, to.y - from.y)
  pieces = max((x * x + y * y).isqrt().ceil_div(spacing), 1)
  List.filled_by(pieces, piece => Spot {
    x: from.x + rounded(x * piece, pieces),
    y: from.y + rounded(y * piece, pieces),
  })
}

// To within half a unit, `at` is so many of the equal `pieces` along the way.
spec fn is_part_way(at: Int, from: Int, to: Int, piece: Int, pieces: Int) -> Bool {
  2 * ((at - from) * pieces - (to - from) * piece).abs() <= pieces
}

fn rounded(dividend: Int, divisor: Int) -> Int { (2 * dividend + divisor).floor_div(2 * divisor) }
