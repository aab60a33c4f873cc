import ./helpers { arm }
import ./skeleton { Limits }

test "a joint stops at whichever limit it would pass" {
  wanted = Pose { angles: [-900, 900], shift: spot(5, 6) }
  allowed = wanted.restrained(arm(Limits { least: -100, most: 450 }))
  expect allowed == Pose { angles: [-100, 450], shift: spot(5, 6) }
}

test "the rest pose fits even a locked skeleton" {
  expect Pose.rest(2).is_rest() and Pose.rest(2).fits(arm(Limits { least: 0, most: 0 }))
  expect not Pose.rest(3).fits(arm())
}
