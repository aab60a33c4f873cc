// What each try of the pin search does. A descent can get stuck, against a limit or when a straight
// limb is pushed along its length. So after the first try, limbs are bent before each descent.

pub type Bend =
  | nudge_clockwise
  | nudge_counterclockwise
  // Each bone goes to one of its limits, by chance.
  | to_limits
  | at_random

pub type Limbs =
  // All that are short of their pins or the target.
  | strained
  // Just one of those, so that its gain isn't undone by another's loss.
  | one_strained
  // All of those, and all that the moved joint's bones would swing about.
  | strained_and_swung

// `Linkage.settled` explains what it is for the pins to begin loose.
pub data Tactic { bend: Bend?, limbs: Limbs = :strained, pins_begin_loose: Bool }

const opening: List<Tactic> = [
  Tactic { bend: none, pins_begin_loose: false },
  Tactic { bend: :nudge_clockwise, pins_begin_loose: true },
  Tactic { bend: :nudge_counterclockwise, pins_begin_loose: true },
]

// Later tries go round each of these lists. Their sizes share no factor, so every mix comes up.
const bends: List<Bend> = [:to_limits, :at_random]
const limb_choices: List<Limbs> = [:strained_and_swung, :one_strained, :one_strained]
const loose_choices: List<Bool> = [false, true, true, true, true]

pub fn tactic_for(attempt: Size) -> Tactic {
  opening.get(attempt) else Tactic {
    bend: bends[attempt % bends.size],
    limbs: limb_choices[attempt % limb_choices.size],
    pins_begin_loose: loose_choices[attempt % loose_choices.size],
  }
}
