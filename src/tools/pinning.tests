import random
import /src/geometry { spot }
import /src/helpers { sleeve }
import /src/sample { gecko }

const fingers: List<Text> = ["left finger", "right finger"]
const feet: List<Text> = fingers + ["left toe", "right toe"]

fn gecko_pinned_at(names: [Text]) -> Studio {
  var studio = Studio.new(gecko())
  for name in names {
    studio.tab_to(name)
    studio.type_keys("p")
  }

  studio
}

test "p pins the selected joint or frees it, and P frees them all" {
  expect after("p").pins() == Map.of_pairs([("lower", point(240.0, 0.0))])
  expect after("p\t\tpp").puppet() == after("p").puppet()
  expect after("p\t\tp").pins().size == 2 and after("p\t\tpP").puppet() == sleeve()
}

test "the root can't be pinned" {
  studio = after(each("\tp", "N3p"))
  expect studio.message == "Select a bone first, with Tab." and studio.pins().is_empty()
}

test "each p or P that changes the pins is one step" {
  expect after("p\t\tpPPu").puppet() == after("p\t\tp").puppet()
  expect after("p\t\tpPuu").puppet() == after("p").puppet()
  expect after("HJpHJuu").puppet() == after("HJ").puppet()
  expect after("Pu").message == "There's nothing to undo."
}

test "removing a leg removes its pin, and undo brings both back" {
  var studio = gecko_pinned_at(feet)
  (before, had) = (copy studio.puppet(), studio.pins())
  studio.type_keys("2")
  studio.tab_to("left thigh")
  studio.type_keys("x")
  expect studio.pins() == had.filter((name, _) => name != "left toe") and studio.pins().size == 3
  studio.type_keys("u")
  expect studio.puppet() == before
}

// N, if the message is "Out of reach, by N. A pin holds it back."
fn Studio.held_back_by(self) -> Int {
  expect @message.starts_with("Out of reach, by ") and @message.ends_with(". A pin holds it back.")
  @message.words().get(4)?.trim_suffix(".").to_int() else panic("it has no number")
}

test "the legs keep the feet planted by themselves while the root is carried" {
  var studio = gecko_pinned_at(feet)
  studio.tab_to_joint(:root)
  studio.type_keys("lll")
  expect studio.puppet().pose.shift == spot(39, 0) and studio.keeps(planted_feet())
  expect studio.message == "" and studio.puppet().pose.angles[..8].all(angle => angle == 0)
  studio.type_keys("u")
  expect studio.puppet().pose.is_rest() and studio.keeps(planted_feet())
  studio.type_keys("u")
  expect studio.pins().size == 3
}

test "the root stops where the hind legs run out, and the feet never creep" {
  var studio = gecko_pinned_at(feet), rng = random.new(1)
  studio.tab_to_joint(:root)
  studio.type_keys("LLL")
  expect 49 <= studio.puppet().pose.shift.x <= 53 and 142 <= studio.held_back_by() <= 146
  expect studio.keeps(planted_feet()) and studio.angle_of("chest") == 0
  for _ in 0..500 {
    studio.type_keys(if rng.chance(0.5) { "H" } else { "L" })
    expect studio.keeps(planted_feet())
  }
}

test "the hips swing round when the root is carried farther than the planted feet allow" {
  var studio = gecko_pinned_at(["right finger", "left toe", "left finger", "right toe"])
  studio.tab_to_joint(:root)
  studio.type_keys("LLJ")
  expect studio.message == "Out of reach, by 95. A pin holds it back."
  expect studio.puppet().pose.shift == spot(49, 15)
  expect ["hips", "left shin", "right shin", "chest"].map(name => studio.angle_of(name))
    == [118, 607, -569, 0]
}

test "one finger stays while the body leans in to help the other" {
  var studio = gecko_pinned_at(["left finger"])
  studio.tab_to("right finger")
  if each(false, true) {
    studio.type_keys("L")
    expect studio.distance("right finger", point(269.0, 226.0)) < 1.0 and studio.message == ""
  } else {
    studio.type_keys("J")
    expect 16 <= studio.held_back_by() <= 20
  }

  expect studio.keeps(planted_feet().filter((name, _) => name == "left finger"))
  for name in [
    "hips", "left hip", "left thigh", "left shin", "left toe", "right hip", "right thigh",
    "right shin", "right toe",
  ] {
    expect studio.angle_of(name) == 0
  }
}

test "a pin goes along with a pull on its own joint, with r, and with a pose from the sheet" {
  var studio = after("pK", gecko())
  stepped = studio.pins()
  expect (stepped["right finger"] - point(204.0, 161.0)).length() < 1.0 and studio.keeps(stepped)
  studio.tab_to_joint(:root)
  studio.type_keys("ll")
  expect studio.keeps(stepped) and studio.puppet().pose.shift == spot(26, 0)
  added = copy studio.puppet().pose
  studio.type_keys("ar")
  expect studio.puppet().pose.is_rest() and studio.pins()["right finger"] == point(204.0, 226.0)
  studio.type_keys("5\r")
  expect studio.puppet().pose == added
  expect (studio.pins()["right finger"] - point(204.0, 161.0)).length() < 1.0
}

test "a pin goes where its joint ends up, and not to the cursor, and the other pins hold" {
  var studio = gecko_pinned_at(feet)
  studio.type_keys("JJJ")
  var expected = planted_feet()
  expected["right toe"] = studio.figure().joint(studio.joint)
  expect studio.keeps(expected) and studio.held_back_by() > 100
  expect expected["right toe"] != planted_feet()["right toe"]
}

test "a pull that the limits stop doesn't blame a pin" {
  expect after("pL").message == "Out of reach, by 30."
    and after("\t\tp\tL").message == "Out of reach, by 30."
}

test "the arms keep the fingers while the chest turns" {
  var studio = gecko_pinned_at(fingers)
  pins = studio.pins()
  studio.tab_to("chest")
  studio.type_keys("..")
  expect studio.angle_of("chest") == 10 * degree and studio.keeps(pins) and studio.message == ""
  turned = copy studio.puppet()
  studio.type_keys("P")
  expect studio.puppet().pose == turned.pose and studio.pins().is_empty()
  studio.type_keys("u")
  expect studio.puppet() == turned
}

test "a pinned chest can't be turned, but the root swings round it" {
  var studio = gecko_pinned_at(["chest"])
  studio.type_keys(".")
  expect studio.message == "A pin holds it back." and studio.puppet().pose.is_rest()
  studio.tab_to_joint(:root)
  studio.type_keys("J")
  expect studio.root_distance(point(39.0, 42.0)) <= 3.0 and studio.angle_of("chest") < -23 * degree
  expect studio.keeps(Map.of_pairs([("chest", point(130.0, 0.0))]))
  studio.type_keys("u")
  expect studio.puppet().pose.is_rest() and studio.pins().size == 1
  studio.type_keys("u")
  expect studio.puppet() == gecko()
}

test "a pinned bone that's at its limit says so" {
  expect after(".".repeat(15) + "p.").message == "The joint is at its limit."
}

// Whether anything has moved the joint that this bone hangs from, or turned the bone that ends
// there.
fn is_disturbed(bone: Size, before: Puppet, after: Puppet) -> Bool {
  before.pose.shift != after.pose.shift
    or before.skeleton.chain_to(before.skeleton.bones[bone].start)
      .any(above => before.pose.angles[above] != after.pose.angles[above])
}

type GeckoBone = Size where it < 24
type PinnedBones = List<GeckoBone> where it.size <= 6
type PosingKey = Size where it < 10
type Posings = List<(GeckoBone?, PosingKey)> where it.size <= 12

test "posing keeps the pins, and bends only the bones that it has to" (
  pinned: PinnedBones,
  posings: Posings,
) {
  (skeleton, keys) = (copy gecko().skeleton, "hjklHJKL,.")
  var studio = gecko_pinned_at(pinned.map(bone => copy skeleton.bones[bone].name))
  for (moved, key) in posings {
    studio.tab_to_joint(if moved is some(bone) { :tip(bone) } else { :root })
    (before, is_turn) = (copy studio.puppet(), key >= 8)
    var pins = studio.pins()
    studio.type_keys(keys[key..key + 1])
    now = studio.puppet()
    if moved is some(bone) and not is_turn and before.pins.has(bone) {
      pins[skeleton.bones[bone].name] = now.pins[bone].point()
    }

    expect studio.keeps(pins)
    expect moved is none or now.pose.shift == before.pose.shift
    if moved is some(bone) and is_turn {
      var free = copy before
      free.free_pins()
      free.turn(bone, if key == 8 { -5 * degree } else { 5 * degree })
      expect if studio.message == "A pin holds it back." {
        now == before
      } else {
        now.pose.angles[bone] == free.pose.angles[bone]
      }
    }

    leading = skeleton.chain_to(studio.joint)
    holding = before.pins.keys().flat_map(bone => skeleton.chain_to(:tip(bone)))
    for bone, angle in now.pose.angles {
      if angle == before.pose.angles[bone] or leading.has(bone) { continue }
      expect holding.has(bone) and is_disturbed(bone, before, now)
    }
  }
}
