// The first part of a descent, which turns one bone at a time: cyclic coordinate descent.
//
// On a long chain, this is most of a pull's work. So several starts are swept side by side, each in
// a lane of the processor's vectors. They don't affect each other, and sweeping.tests has the same
// thing written for one start.
part of reach

const max_sweeps = 300
const lane_count = 4

// A number for each start.
type Lanes = [F64; lane_count]

// A point for each start.
data Points { x: Lanes = [0.0; lane_count], y: Lanes = [0.0; lane_count] }

inline fn Points.at(self, lane: Size) -> Point { point(@x[lane], @y[lane]) }

inline fn Points.set(edit self, lane: Size, at: Point) { (@x[lane], @y[lane]) = (at.x, at.y) }

// Sweeps the chain from each start, until that one is on target or has stopped gaining.
fn Chain.swept(self, starts: [List<F64>]) -> List<Attempt> {
  require 1 <= starts.size <= lane_count

  // A spare lane repeats another's start.
  var turns = List.filled(@rods.size, [0.0; lane_count])
  for index, edit row in turns {
    for lane in 0..lane_count { row[lane] = starts[lane % starts.size][index] }
  }

  var ended: List<Attempt?> = List.filled(starts.size, none)
  var eagerness = 0.5, misses = [F64.infinity(); lane_count]
  for count in 1..=max_sweeps {
    previous = replace(edit misses, @sweep(edit turns, eagerness))
    for lane, edit attempt in ended {
      miss = misses[lane]
      has_ended = miss < on_target or previous[lane] - miss < 1e-5 or count == max_sweeps
      if attempt is none and has_ended {
        attempt = Attempt { turns: turns.map(row => row[lane]), miss }
      }
    }

    if ended.all(attempt => attempt is not none) { break }
    eagerness *= 1.03
  }

  ended.map(attempt => copy attempt else panic("the last sweep ends them all"))
}

// Turns each bone toward the target, from the last to the first, and returns the misses. While
// `eagerness` is low, a bone takes only part of its turn, and less the nearer it is to the end.
// That spreads the bend along the limb, where whole turns would curl up its tip.
simd fn Chain.sweep(self, edit turns: [Lanes], eagerness: F64) -> Lanes {
  joints = @joints_in_lanes(turns)
  var end = copy joints[@rods.size], longest_lever = [0.0; lane_count], misses = [0.0; lane_count]
  for lane in 0..lane_count {
    longest_lever[lane] = max((end.at(lane) - joints[@first_free].at(lane)).length(), 1.0)
  }

  for index in reverse @first_free..@rods.size {
    (rod, joint) = (@rods[index], joints[index])
    var row = turns[index]
    for lane in 0..lane_count {
      (lever, wanted) = (end.at(lane) - joint.at(lane), @target - joint.at(lane))
      part = min(eagerness * (lever.length() / longest_lever[lane]).powi(2), 1.0)
      turn = row[lane] + part * lever.cross(wanted).atan2(lever.dot(wanted))
      allowed = min(max(turn, rod.least), rod.most)
      end.set(lane, joint.at(lane) + turned(lever, allowed - row[lane]))
      row[lane] = allowed
    }

    turns[index] = row
  }

  for lane in 0..lane_count { misses[lane] = (end.at(lane) - @target).length() }
  misses
}

// What `Chain.joints` gives for each start.
simd fn Chain.joints_in_lanes(self, turns: [Lanes]) -> List<Points> {
  var at = Points {}, headings = [0.0; lane_count]
  var joints: List<Points> = [at]
  joints.reserve(@rods.size)
  for index, rod in @rods {
    row = turns[index]
    for lane in 0..lane_count {
      headings[lane] += row[lane]
      at.set(lane, at.at(lane) + turned(rod.offset, headings[lane]))
    }

    joints.push(at)
  }

  joints
}
