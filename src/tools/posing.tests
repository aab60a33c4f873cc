import /src/helpers { sleeve }
import /src/sample { gecko }

test "the held joint follows the cursor" {
  studio = after("hhhhhjjj")
  expect (studio.figure().joint(:tip(1)) - studio.cursor).length() < 1.0
  expect studio.cursor == point(210.0, 18.0) and studio.message == ""
}

test "a target that's too far is reported" { expect after("L").message == "Out of reach, by 30." }

test "a snake's head follows the cursor, and isn't said to be out of reach" {
  var studio = after("N2HHHHH " + "L ".repeat(16) + "3HHH")
  for key in "kkkkkkhhhhhhjjjjjjjjjjjjllllll".chars {
    studio.type_keys("{key}")
    expect studio.message == ""
  }
}

test "a bone turns as far as its limit, which can be moved" {
  expect after("..,").puppet().pose.angles == [0, 50]
  expect after(".".repeat(16)).message == "The joint is at its limit."
  expect after("}" + ".".repeat(20)).puppet().pose.angles == [0, 800]
  expect after("]".repeat(20) + ",").puppet().pose.angles == [0, 0]
}

test "r returns to rest, and takes the cursor along" {
  studio = after("HHJJr")
  expect studio.puppet() == sleeve() and studio.cursor == point(240.0, 0.0)
}

test "a finger that's pulled out of reach bends the arm and the chest, and nothing else" {
  studio = after("KLL", gecko())
  expect studio.message == "Out of reach, by 14."
  expect studio.bent_bones() == [
    ("chest", -25),
    ("right shoulder", -100),
    ("right upper arm", -550),
    ("right forearm", 530),
    ("right finger", -141),
  ]
}

test "a limit stops at the rest pose" {
  studio = after("]".repeat(12), gecko())
  expect studio.puppet().skeleton.bones.last()?.limits.least == 0 and studio.message == ""
  expect after("]".repeat(13), gecko()).message
    == "A limit lies between the rest pose and half a turn from it."
}
