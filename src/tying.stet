// Ties each point of the outline to the bones that are near it.
import ./geometry { Point, Polygon, Segment, Spot }
import ./skeleton { Skeleton }
import ./weights { Weights }

// A bone has no pull on a point if it's this many times farther than the nearest bone is.
const farthest_ratio = 1.8

// Each pass blends a point with its two neighbors, which softens the seams between bones.
const smoothing_passes = 3

const full_strength = 1_000_000.0

// Returns the weights for each of `spots`, which lie around the outline that has these corners.
pub fn tie(spots: [Spot], corners: [Spot], skeleton: Skeleton) -> List<Weights> {
  claim result.size == spots.size
  claim every weights in result { weights.percents.size == skeleton.bones.size }

  bone_count = skeleton.bones.size
  if bone_count == 0 { return List.filled(spots.size, Weights.untied()) }
  body = Polygon.new(corners.map(corner => corner.point()))
  rims = body.rims()
  bones = List.filled_by(bone_count, bone => skeleton.segment(bone))
  var pulls = spots.map(at => pulls_on(at.point(), bones, body, rims))
  for _ in 0..smoothing_passes { pulls = smoothed(pulls) }

  List.filled_by(spots.size, index => {
    Weights.in_proportion(List.filled_by(bone_count, bone => strength(pulls[index][bone])))
  })
}

fn strength(pull: F64) -> Size {
  (pull * full_strength).to_int(0, Size.largest()) else panic("a pull is between 0 and 1")
}

// Each bone's pull on a point, which add up to 1. A bone that's near only across a gap, as a leg is
// to the hand beside it, has none, unless the point can't see any bone from inside the body.
fn pulls_on(at: Point, bones: [Segment], body: Polygon, rims: [Segment]) -> List<F64> {
  var pulls = pulls_among(at, bones, bone => is_in_sight(at, bone, body, rims))
  if pulls.sum() == 0.0 { pulls = pulls_among(at, bones, _ => true) }
  total = pulls.sum()
  pulls.map(pull => pull / total)
}

fn pulls_among(at: Point, bones: [Segment], counts: fn(Segment) -> Bool) -> List<F64> {
  // Adding 1 keeps the ratios finite for a point that's right on a bone.
  distances = bones.map(bone => bone.distance_to(at) + 1.0)
  by_distance = List.filled_by(bones.size, bone => bone).sorted_by(bone => distances[bone])
  var pulls = List.filled(bones.size, 0.0), nearest = F64.infinity()
  for bone in by_distance {
    if distances[bone] >= nearest * farthest_ratio { break }
    if not counts(bones[bone]) { continue }
    nearest = min(nearest, distances[bone])
    pulls[bone] = (farthest_ratio - distances[bone] / nearest).powi(3)
  }

  pulls
}

fn is_in_sight(at: Point, bone: Segment, body: Polygon, rims: [Segment]) -> Bool {
  seen = bone.nearest_to(at)
  if (seen - at).length() <= 2.0 { return true }

  // Rounding may have put the point just outside its own side, so the line starts a little way in.
  line = Segment { from: at + (seen - at).normalize_or_zero() * 2.0, to: seen }

  // The rims settle most lines quickly, and stop one that leaves by too little to measure.
  not rims.any(rim => rim.crosses(line)) and body.encloses(line)
}

fn smoothed(pulls: [List<F64>]) -> List<List<F64>> {
  List.filled_by(pulls.size, index => {
    before = pulls[(index + pulls.size - 1) % pulls.size]
    after = pulls[(index + 1) % pulls.size]
    List.filled_by(
      before.size,
      bone => (before[bone] + 2.0 * pulls[index][bone] + after[bone]) / 4.0,
    )
  })
}
