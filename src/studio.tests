// These tests type keys at a studio, with no screen. This file has the helpers that they share, and
// the keys that several tools have. The tests of each tool or command are beside it, in tools/.
import ./helpers { pins_by_name, sleeve }
import ./plain_figure
import ./sample { gecko }
import /test/typing { type_keys }

fn Studio.type_keys(edit self, typed: Str) { type_keys(edit self, typed) }

fn after(typed: Str, take puppet: Puppet = sleeve()) -> Studio {
  var studio = Studio.new(puppet)
  studio.type_keys(typed)
  studio
}

fn Studio.bone_ends(self) -> List<(Spot, Spot)> {
  @puppet().skeleton.bones.map(bone => (@puppet().skeleton.spot_of(bone.start), bone.tip))
}

fn gecko_after(typed: Str) -> Puppet { after(typed, gecko()).puppet() }

// Presses Tab until this joint is selected.
fn Studio.tab_to_joint(edit self, joint: Joint) {
  @type_keys("\t")
  while @joint != joint { @type_keys("\t") }
}

// A joint is named for the bone that ends at it.
fn Studio.tab_to(edit self, name: Str) { @tab_to_joint(:tip(@bone_named(name))) }

fn Studio.pins(self) -> Map<Text, Point> { pins_by_name(@puppet()) }

fn Studio.bone_named(self, name: Str) -> Size {
  @puppet().skeleton.bones.find_where(bone => bone.name == name) else panic("there's no {name}")
}

fn Studio.angle_of(self, name: Str) -> Int { @puppet().pose.angles[@bone_named(name)] }

// How far the joint at the end of this bone is from a place, by the plain model.
fn Studio.distance(self, name: Str, from: Point) -> F64 {
  (plain_figure.joints(@puppet(), @puppet().pose)[@bone_named(name) + 1] - from).length()
}

fn Studio.root_distance(self, from: Point) -> F64 {
  (plain_figure.joints(@puppet(), @puppet().pose)[0] - from).length()
}

// The pins are just where they were, and each joint is within a unit of its own.
fn Studio.keeps(self, pins: Map<Text, Point>) -> Bool {
  @pins() == pins and pins.all((name, at) => @distance(name, at) < 1.001)
}

fn planted_feet() -> Map<Text, Point> {
  Map.of_pairs([
    ("left finger", point(204.0, -226.0)),
    ("right finger", point(204.0, 226.0)),
    ("left toe", point(-144.0, -226.0)),
    ("right toe", point(-144.0, 226.0)),
  ])
}

// The name and angle of each bone that isn't at rest.
fn Studio.bent_bones(self) -> List<(Text, Int)> {
  var bent = List<(Text, Int)>()
  for bone, angle in @puppet().pose.angles {
    if angle != 0 { bent.push((@puppet().skeleton.bones[bone].name, angle)) }
  }

  bent
}

test "a joint that's let go stays, and the nearest one is grabbed" {
  expect after(" JJ").puppet() == sleeve()
  expect after(" HHHj ").joint == :tip(0)
  expect after(" HHHj ").cursor == point(120.0, 0.0)
}

test "Tab goes round the joints" {
  expect after("\t").joint == :root and after("\t\t\t").joint == :tip(1)
}

test "c colors the skin by the selected bone" {
  expect after("").coloring_bone() is none and after("c").coloring_bone() == 1
}

test "a key that works on a bone asks for one while the root is selected" {
  expect after("\t" + each(".", "p", "[", "2x"), gecko()).message
    == "Select a bone first, with Tab."
}
