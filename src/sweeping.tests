import ./skeleton { Limits }

// The plain way to sweep, for one start.
fn Chain.plainly_swept(self, take start: List<F64>) -> Attempt {
  var turns = start, eagerness = 0.5, miss = F64.infinity()
  for _ in 0..max_sweeps {
    joints = @joints(turns)
    var end = joints[@rods.size]
    longest_lever = max((end - joints[@first_free]).length(), 1.0)
    for index in reverse @first_free..@rods.size {
      (lever, wanted) = (end - joints[index], @target - joints[index])
      part = min(eagerness * (lever.length() / longest_lever).powi(2), 1.0)
      turn = turns[index] + part * lever.cross(wanted).atan2(lever.dot(wanted))
      allowed = turn.clamp(@rods[index].least, @rods[index].most)
      end = joints[index] + turned(lever, allowed - turns[index])
      turns[index] = allowed
    }

    previous = replace(edit miss, (end - @target).length())
    if miss < on_target or previous - miss < 1e-5 { break }
    eagerness *= 1.03
  }

  Attempt { turns, miss }
}

type DrawnBones = List<(i8, i8, Limits)> where 1 <= it.size <= 12
type StartCount = Size where 1 <= it <= lane_count

test "starts that are swept side by side end exactly as each would alone" (
  bones: DrawnBones,
  target: (i8, i8),
  start_count: StartCount,
  seed: u8,
) {
  var rng = random.new(seed)
  rods = bones.map(((x, y, limits)) => Rod {
    offset: point(F64(x), F64(y)),
    least: radians(limits.least),
    most: radians(limits.most),
  })

  chain = Chain {
    rods,
    target: point(F64(target.0), F64(target.1)),
    first_free: rng.below(rods.size),
  }

  starts = List.filled_by(start_count, _ => {
    rods.map(rod => rod.least + (rod.most - rod.least) * rng.float())
  })

  expect chain.swept(starts) == starts.map(start => chain.plainly_swept(start))
}
