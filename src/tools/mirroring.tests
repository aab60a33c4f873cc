import /src/geometry { spot }
import /src/plain_figure
import /src/sample { gecko }

test "m gives a bone the opposite of its twin's angle, and another m gives the pose back" {
  studio = after("..m", gecko())
  expect studio.bent_bones() == [("left finger", -10 * degree)]
  expect studio.message == "Mirrored the pose, with 8 pairs of twins."
  expect studio.selected_name() == "right finger"
  expect gecko_after("..mm") == gecko_after("..")
}

test "m takes the cursor along with a held joint, and is one step that leaves the sheet" {
  expect after("KK", gecko()).distance("right finger", point(204.0, 96.0)) < 1.0
  studio = after("KKm", gecko())
  expect studio.distance("left finger", point(204.0, -96.0)) < 1.0
  for part in ["shoulder", "upper arm", "forearm", "finger"] {
    expect studio.angle_of("right {part}") == 0
  }

  expect studio.cursor == point(204.0, 226.0) and studio.is_holding
  expect gecko_after("KKmu") == gecko_after("KK") and gecko_after("KKmuu") == gecko()
  expect gecko_after("KKmHHu") == studio.puppet()
  expect gecko_after("KKam").sheet == gecko_after("KKa").sheet
}

test "m leaves the cursor if no joint is held" {
  studio = after("KK m", gecko())
  expect studio.puppet() == gecko_after("KKm") and studio.cursor == after("KK", gecko()).cursor
}

test "m reverses a bone that has no twin, and leaves the root where it is" {
  var studio = Studio.new(gecko())
  for (name, typed) in [("chest", ".."), ("tail 4", ",,,")] {
    studio.tab_to(name)
    studio.type_keys(typed)
  }

  studio.tab_to_joint(:root)
  studio.type_keys("jjm")
  expect studio.bent_bones() == [("chest", -10 * degree), ("tail 4", 15 * degree)]
  expect studio.root_distance(point(30.0, 26.0)) == 0.0
  expect studio.distance("head", point(291.0, -20.0)) < 1.0
}

test "a pin goes along with its own joint when the pose is mirrored, and not to the twin" {
  var studio = after("pKm", gecko())
  expect studio.keeps(Map.of_pairs([("right finger", point(204.0, 226.0))]))
  expect studio.distance("left finger", point(204.0, -161.0)) < 1.0
  studio.type_keys("u")
  expect studio.puppet() == gecko_after("pK")
  expect studio.distance("right finger", point(204.0, 161.0)) < 1.0
  expect (studio.pins()["right finger"] - point(204.0, 161.0)).length() < 1.0
}

test "m goes by the names that the bones have now" {
  (renamed, name, bent, pairs) = each(
    ("left finger", "LEFT finger", "LEFT finger", 8),
    ("left finger", "claw", "right finger", 7),
    ("tail 4", "left finger", "right finger", 7),
  )
  var studio = Studio.new(gecko())
  studio.tab_to(renamed)
  studio.rename(name)
  studio.tab_to("right finger")
  studio.type_keys("..m")
  expect studio.bent_bones() == [(bent, -10 * degree)]
  expect studio.message == "Mirrored the pose, with {pairs} pairs of twins."
}

test "m says when there are no bones, no twins, or just one pair" {
  expect after("N3m", gecko()).message == "There are no bones yet."
  var studio = after("N3m2 L L 3..m", gecko())
  expect studio.bent_bones() == [("bone 2", -10 * degree)]
  expect studio.message
    == `Mirrored the pose. Name bones like "left arm" and "right arm" to swap them.`

  // A bone's twin may even be its parent.
  studio.rename("left arm")
  studio.tab_to("bone 1")
  studio.rename("right arm")
  studio.type_keys("m")
  expect studio.bent_bones() == [("right arm", 10 * degree)]
  expect studio.message == "Mirrored the pose, with 1 pair of twins."
}

test "m stops a bone at its limit, and u still gives the pose back" {
  past_the_twins_limit = "}}" + ".".repeat(14)
  expect after(past_the_twins_limit, gecko()).bent_bones() == [("right finger", 70 * degree)]
  studio = after(past_the_twins_limit + "m", gecko())
  expect studio.bent_bones() == [("left finger", -60 * degree)]
  expect studio.message == "Mirrored the pose, but a bone stopped at its limit: left finger."
  expect gecko_after(past_the_twins_limit + "mu") == gecko_after(past_the_twins_limit)
}

// Lets the left finger go only to -20°, and turns the right one by so many steps of 5°.
fn Studio.set_fingers(edit self, step_count: Size) {
  @tab_to("left finger")
  @type_keys("]".repeat(8))
  @tab_to("right finger")
  @type_keys(".".repeat(step_count))
}

test "m names a bone that stops short, but not one whose mirrored angle is just its limit" {
  (step_count, message) = each(
    (10, "Mirrored the pose, but a bone stopped at its limit: left finger."),
    (4, "Mirrored the pose, with 8 pairs of twins."),
  )
  var studio = Studio.new(gecko())
  studio.set_fingers(step_count)
  studio.type_keys("m")
  expect studio.bent_bones() == [("left finger", -20 * degree)] and studio.message == message
  studio.type_keys("m")
  expect studio.bent_bones() == [("right finger", 20 * degree)]
  expect studio.message == "Mirrored the pose, with 8 pairs of twins."
}

test "m names a bone with no twin that stops short, and counts several" {
  var studio = Studio.new(gecko())
  studio.tab_to("tail 4")
  studio.type_keys("]".repeat(13) + "......m")
  expect studio.bent_bones().is_empty()
  expect studio.message == "Mirrored the pose, but a bone stopped at its limit: tail 4."
  studio.type_keys("u")
  studio.set_fingers(10)
  studio.type_keys("m")
  expect studio.message == "Mirrored the pose, but 2 bones stopped at their limits."
}

test "m says that a bone stopped short in a puppet that has no twins" {
  expect after("]".repeat(15) + ".m").message
    == "Mirrored the pose, but a bone stopped at its limit: lower."
}

// These are few, so that an angle is often just at its twin's limit, or a tenth of a degree past
// it.
type Leeway = Int where 0 <= it <= 2
type Slant = Int where -2 <= it <= 2

test "what m says is true of the pose that it gives" (
  bones: [(Leeway, Leeway, Slant); 3],
  has_twins: Bool,
) {
  names: List<Text> = ["left arm", if has_twins { "right arm" } else { "wing" }, "tail"]
  var puppet = Puppet.blank()
  for bone, (below, above, angle) in bones {
    puppet.add_bone(names[bone], :root, spot(30, 30 * bone), Limits { least: -below, most: above })
    puppet.turn(bone, angle)
  }

  studio = after("m", puppet)
  sources = if has_twins { [1, 0, 2] } else { [0, 1, 2] }
  cut = [0, 1, 2].filter(bone => {
    studio.puppet().pose.angles[bone] != -puppet.pose.angles[sources[bone]]
  })

  expect studio.message == match cut {
    [] if has_twins => "Mirrored the pose, with 1 pair of twins."
    [] => `Mirrored the pose. Name bones like "left arm" and "right arm" to swap them.`
    [bone] => "Mirrored the pose, but a bone stopped at its limit: {names[bone]}."
    else => "Mirrored the pose, but {cut.size} bones stopped at their limits."
  }
}

test "the two halves of README.md's walk are each other's reflections" {
  var studio = after("L", gecko())
  studio.tab_to("left toe")
  studio.type_keys("Lama")
  [first, second] = studio.puppet().sheet else panic("the sheet should have both halves")
  halves = [first, second].map(kept => plain_figure.joints(studio.puppet(), kept.pose))
  for (stepped, twin) in [("right finger", "left finger"), ("left toe", "right toe")] {
    was = halves[0][studio.bone_named(stepped) + 1]
    expect was.x > planted_feet()[stepped].x + 60.0
    expect (halves[1][studio.bone_named(twin) + 1] - point(was.x, -was.y)).length() < 0.001
  }
}
