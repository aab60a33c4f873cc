import /src/geometry { spot }
import /src/sample { gecko }

test "bones are laid in a chain, and branch from a selected joint" {
  expect after("N2L L L H J ").bone_ends()
    == [(spot(60, 0), spot(120, 0)), (spot(120, 0), spot(180, 0)), (spot(120, 0), spot(120, 60))]
}

test "x removes a branch, and new bones get names of their own" {
  studio = after("N2 L L H J \t\t\tx\t\tJ ")
  expect studio.puppet().skeleton.bones.map(bone => bone.name) == ["bone 1", "bone 3", "bone 4"]
  expect after("2\t\tx").message == "Removed 2 bones."
}

test "no bone is left without length" {
  expect after("N2  ").puppet().bone_count() == 0
  expect after("N2 L \rH").bone_ends() == [(spot(0, 0), spot(60, 0))]
  expect after("N2 L \rHH").bone_ends() == [(spot(0, 0), spot(-60, 0))]
}

test "a bone that leaves the outline is allowed, and pointed out" {
  expect after("2JJ ").puppet().bones_outside() == [2]
  expect gecko().bones_outside().is_empty()
}

test "a bone that leaves by a corner is pointed out too" {
  diamond = "NHH KKLL JJLL JJHH 2KK "
  expect after(diamond + "LLL ").puppet().bones_outside() == [0]
  expect after(diamond + "LL ").puppet().bones_outside().is_empty()
}
