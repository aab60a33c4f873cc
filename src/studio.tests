// These tests type keys at a studio, with no screen.
import random
import ./geometry { spot }
import ./helpers { paint_point, percents_at, pins_by_name, sleeve }
import ./keys
import ./plain_figure
import ./sample { gecko }
import ./weights { Weights }
import /test/typing { key_of, type_keys }

fn Studio.type_keys(edit self, typed: Str) { type_keys(edit self, typed) }

fn after(typed: Str, take puppet: Puppet = sleeve()) -> Studio {
  var studio = Studio.new(puppet)
  studio.type_keys(typed)
  studio
}

test "the held joint follows the cursor" {
  studio = after("hhhhhjjj")
  expect (studio.figure().joint(:tip(1)) - studio.cursor).length() < 1.0
  expect studio.cursor == point(210.0, 18.0) and studio.message == ""
}

test "a target that's too far is reported" { expect after("L").message == "Out of reach, by 30." }

test "a snake's head follows the cursor, and isn't said to be out of reach" {
  var studio = after("N2HHHHH " + "L ".repeat(16) + "3HHH")
  for key in "kkkkkkhhhhhhjjjjjjjjjjjjllllll".chars {
    studio.type_keys("{key}")
    expect studio.message == ""
  }
}

test "a joint that's let go stays, and the nearest one is grabbed" {
  expect after(" JJ").puppet() == sleeve()
  expect after(" HHHj ").joint == :tip(0)
  expect after(" HHHj ").cursor == point(120.0, 0.0)
}

test "Tab goes round the joints" {
  expect after("\t").joint == :root and after("\t\t\t").joint == :tip(1)
}

test "a bone turns as far as its limit, which can be moved" {
  expect after("..,").puppet().pose.angles == [0, 50]
  expect after(".".repeat(16)).message == "The joint is at its limit."
  expect after("}" + ".".repeat(20)).puppet().pose.angles == [0, 800]
  expect after("]".repeat(20) + ",").puppet().pose.angles == [0, 0]
}

test "r returns to rest, and takes the cursor along" {
  studio = after("HHJJr")
  expect studio.puppet() == sleeve() and studio.cursor == point(240.0, 0.0)
}

test "a whole drag is one step to undo" {
  expect after("HHJJu").puppet() == sleeve()
  expect after("HHJJuU").puppet() == after("HHJJ").puppet()
  expect after("u").message == "There's nothing to undo."
}

test "corners are drawn in order on a blank page" {
  studio = after("N L J H ")
  expect studio.puppet().corners == [spot(0, 0), spot(60, 0), spot(60, 60), spot(0, 60)]
  expect after("N L J H xx").puppet().corners == [spot(0, 0), spot(60, 0)]
  expect after("N xx").message == "There's no corner to remove."
}

test "Space on a corner selects it, and the next corner goes after it" {
  expect after("N LL JJ KKHH KL ").puppet().corners
    == [spot(0, 0), spot(60, -60), spot(120, 0), spot(120, 120)]
}

test "a corner can be picked up and moved" {
  expect after("N L J l\rjj\rJ").puppet().corners == [spot(0, 0), spot(60, 0), spot(60, 84)]
}

test "nothing is drawn off the page" {
  studio = after("N" + "L".repeat(17) + " ")
  expect studio.puppet().corners.is_empty() and studio.message == "That's off the page."
}

test "a drag draws freehand, as one step" {
  var studio = after("N")
  studio.act(:press(point(0.0, 0.0)))
  for x in 1..=10 { studio.act(:drag(point(F64(10 * x), 0.0))) }
  expect studio.puppet().corners.map(corner => corner.x) == [0, 20, 40, 60, 80, 100]
  studio.type_keys("u")
  expect studio.puppet() == Puppet.blank()
}

test "arrows that are pressed while the mouse holds a joint are part of its drag" {
  var studio = after("a")
  studio.act(:press(point(240.0, 0.0)))
  studio.act(:drag(point(200.0, 40.0)))
  studio.type_keys("K")
  studio.act(:drag(point(180.0, 60.0)))
  studio.type_keys("u")
  expect studio.puppet() == after("a").puppet()
}

test "a zoom ends a drag" { expect after("HH+JJu").puppet() == after("HH").puppet() }

test "a cleared page can be brought back" { expect after("Nu").puppet() == sleeve() }

test "the outline is edited at rest, and the pose is kept" {
  expect after("HJ1").shown_pose().is_rest() and not after("HJ1").puppet().pose.is_rest()
}

fn Studio.bone_ends(self) -> List<(Spot, Spot)> {
  @puppet().skeleton.bones.map(bone => (@puppet().skeleton.spot_of(bone.start), bone.tip))
}

test "bones are laid in a chain, and branch from a selected joint" {
  expect after("N2L L L H J ").bone_ends()
    == [(spot(60, 0), spot(120, 0)), (spot(120, 0), spot(180, 0)), (spot(120, 0), spot(120, 60))]
}

test "x removes a branch, and new bones get names of their own" {
  studio = after("N2 L L H J \t\t\tx\t\tJ ")
  expect studio.puppet().skeleton.bones.map(bone => bone.name) == ["bone 1", "bone 3", "bone 4"]
  expect after("2\t\tx").message == "Removed 2 bones."
}

test "no bone is left without length" {
  expect after("N2  ").puppet().bone_count() == 0
  expect after("N2 L \rH").bone_ends() == [(spot(0, 0), spot(60, 0))]
  expect after("N2 L \rHH").bone_ends() == [(spot(0, 0), spot(-60, 0))]
}

test "a bone that leaves the outline is allowed, and pointed out" {
  expect after("2JJ ").puppet().bones_outside() == [2]
  expect gecko().bones_outside().is_empty()
}

test "a bone that leaves by a corner is pointed out too" {
  diamond = "NHH KKLL JJLL JJHH 2KK "
  expect after(diamond + "LLL ").puppet().bones_outside() == [0]
  expect after(diamond + "LL ").puppet().bones_outside().is_empty()
}

test "keys paint the selected bone, and Tab changes it without moving the brush" {
  at_elbow = "4HHHHkkkk"
  expect percents_at(after(at_elbow + " ").puppet(), spot(120, -24)) == [40, 60]
  expect percents_at(after(at_elbow + "xx").puppet(), spot(120, -24)) == [70, 30]
  expect percents_at(after(at_elbow + "\t ").puppet(), spot(120, -24)) == [60, 40]
  expect after(at_elbow + " t").puppet() == sleeve()
}

test "the Outline tool leaves each side's paint, where the outline passes a spot twice" {
  var puppet = sleeve()
  puppet.set_corners([
    spot(0, 0),
    spot(120, 0),
    spot(0, 0),
    spot(0, 60),
    spot(-60, 60),
    spot(-60, 0),
  ])
  paint_point(edit puppet, 5, Weights.in_proportion([1, 99]))

  // The fifth corner is removed, or moved, or has another put after it.
  edited = after("1\t\t\t\t" + each("x", "\rJ", "H "), puppet).puppet()
  expect edited.corners != puppet.corners
  expect edited.skin[5] == puppet.skin[5] and edited.skin.count(point => point.is_painted) == 1
}

test "Enter picks among the bones that pull on the nearest point" {
  expect after("4\r").bone() == 1 and after("4HHHH\r").bone() == 0
}

test "p goes to a pinch" {
  expect after("4p").message == "Nothing pinches in this pose."
  studio = after(".".repeat(15) + "4p")
  expect studio.nearest_point() is some(index)
    and studio.figure().pinches(studio.puppet()).has(index)
}

// A straight arm of three bones, which are turned by so many degrees at the elbow and the wrist.
fn bent_arm(elbow: Int, wrist: Int) -> Puppet {
  var puppet = sleeve()
  puppet.set_corners([spot(-12, -24), spot(372, -24), spot(372, 24), spot(-12, 24)])
  puppet.add_bone("hand", :tip(1), spot(360, 0))
  for (bone, degrees) in [(1, elbow), (2, wrist)] {
    puppet.set_limits(bone, Limits { least: -180 * degree, most: 180 * degree })
    puppet.turn(bone, degrees * degree)
  }

  puppet
}

test "p gets past a wrist that's folded flat, to the pinch in the elbow" {
  var studio = after("4", bent_arm(elbow: 75, wrist: 180)), nearest = F64.infinity()
  for _ in 0..20 {
    studio.type_keys("p")
    nearest = min(nearest, (studio.cursor - point(120.0, 0.0)).length())
  }

  expect nearest < 30.0
}

test "p goes to every pinch and nowhere else, wherever it starts" {
  bends = [-180, -75, 0, 120, 180]
  var studio = after("4" + each("", "HHHHK"), bent_arm(each(bends), each(bends)))
  figure = studio.figure()
  pinches = figure.pinches(studio.puppet()).map(index => figure.skin[index].point())
  var visited = List<Point>()
  for _ in pinches {
    studio.type_keys("p")
    visited.push(studio.cursor)
  }

  expect pinches.all(at => visited.has(at)) and visited.all(at => pinches.has(at))
}

test "a brush that can do nothing says why" {
  expect after("4JJJ ").message.starts_with("Only the outline")
  expect after("2x4 ").message.starts_with("It takes two bones")
}

test "c colors the skin by the selected bone" {
  expect after("").coloring_bone() is none and after("c").coloring_bone() == 1
}

test "a pose that's kept can be taken again, or removed" {
  expect after("..a..ar5h\r").puppet().pose.angles == [0, 100]
  expect after("..a..a5hx").puppet().sheet.map(kept => kept.name) == ["pose 2"]
  expect after("a5xx\r").tool is :sheet
}

test "the sheet's poses follow changes to the bones" {
  tightened = after(".".repeat(15) + "ar\{")
  expect tightened.puppet().sheet[0].pose.angles == [0, 700]
  expect tightened.message == "That changed 1 pose in the sheet."
  expect after("..a2J ").puppet().sheet[0].pose.angles == [0, 100, 0]
  expect after("\t\t..a\t2x").puppet().sheet[0].pose.angles == [100]
}

test "after an undo, drawing carries on from where it had got to" {
  expect after("N L L J uK ").puppet().corners == [spot(0, 0), spot(60, 0), spot(120, 0)]
  expect after("N LL JJ KKHH K uL ").puppet().corners[1] == spot(60, -60)
  expect after("N2 L L uJ ").bone_ends()[1] == (spot(60, 0), spot(120, 60))
}

fn gecko_after(typed: Str) -> Puppet { after(typed, gecko()).puppet() }

test "undoing a pull leaves the pose that was added before it" {
  expect gecko_after("KKaHHu").sheet.map(kept => kept.name) == ["pose 1"]
  expect gecko_after("KKaHHu") == gecko_after("KKa")
  expect gecko_after("KKaHHuu") == gecko_after("KK")
  expect gecko_after("KKaHHuuu") == gecko()
  expect gecko_after("KKaHHuuuUUU") == gecko_after("KKaHH")
}

test "undoing a pull leaves a return to rest" { expect gecko_after("KKrHHu").pose.is_rest() }

test "undoing a pull leaves a turn" {
  angles = gecko_after("..HHu").pose.angles
  expect angles.last() == 10 * degree and angles.count(angle => angle != 0) == 1
}

test "undoing a pull leaves a change of limit" {
  puppet = gecko_after("}}HHu")
  expect puppet.pose.is_rest()
  expect puppet.skeleton.bones.last()?.limits == Limits { least: -60 * degree, most: 70 * degree }
}

test "undoing a pull leaves a pose that was taken from the sheet" {
  expect gecko_after("KKar5\rHHu").pose == gecko_after("KK").pose
}

test "undoing the move of a joint leaves a change of limit" {
  finger = gecko_after("2\r}hu").skeleton.bones.last() else panic("the gecko has bones")
  expect finger.tip == spot(204, 226)
  expect finger.limits == Limits { least: -60 * degree, most: 65 * degree }
}

test "a pull that changes direction is still one step" { expect gecko_after("KKHHu") == gecko() }

const square = [spot(0, 0), spot(120, 0), spot(120, 120), spot(0, 120)]

// Draws the square, and places a root in its middle, before these keys.
fn after_root(typed: Str) -> Studio { after("N LL JJ HH 2KL " + typed, gecko()) }

test "undoing a root leaves the outline, however the cursor or the zoom has changed" {
  moves = each("", "L+")
  studio = after_root(moves + "u")
  expect studio.puppet().corners == square and studio.new_root is none
  expect studio.message == "Took back the root." and studio.cursor == after_root(moves).cursor
}

test "the undo after a root's takes the step before, and redo doesn't bring the root back" {
  expect after_root("uu").puppet().corners == square[..3]
  expect after_root("uuU").puppet().corners == square and after_root("uuU").new_root is none
  expect after_root("uuUU").message == "There's nothing to redo."
}

test "a root is placed afresh after one is taken back" {
  studio = after_root("ul l ")
  expect studio.puppet().corners == square and studio.bone_ends() == [(spot(72, 60), spot(84, 60))]
}

test "an undone bone can still be redone after a root is taken back" {
  expect after_root("L uJ uU").bone_ends() == [(spot(60, 60), spot(120, 60))]
}

test "an undone corner can still be redone after a root is taken back" {
  expect after("N u2 u").puppet() == Puppet.blank()
  expect after("N u2 uU").puppet().corners == [spot(0, 0)]
}

test "undoing a root leaves the removal of a bone" {
  expect after_root("L xJ u").bone_ends().is_empty()
  expect after_root("L xJ uu").bone_ends() == [(spot(60, 60), spot(120, 60))]
}

test "a limit's key has no bone to work on, and leaves the root for undo to take back" {
  expect after_root("[").message == "Select a bone first, with Tab."
  studio = after_root(each("[", "]", "\{", "}") + "u")
  expect studio.puppet().corners == square and studio.message == "Took back the root."
}

test "the first bone and its root are one step" {
  studio = after_root("L u")
  expect studio.puppet() == after_root("").puppet() and studio.new_root is none
}

// A studio beside a plain list of the puppets that undo and redo have to pass through.
type Timeline { studio: Studio, versions: List<Puppet>, position: Size = 0 }

// The sleeve is bent and has another pose in its sheet, so that every key has something to change.
fn Timeline.new(tool: Tool) -> Timeline {
  puppet = after("..a..").puppet()
  var studio = Studio.new(puppet)
  studio.act(:use(tool))
  Timeline { studio, versions: [puppet] }
}

// The sleeve's outline has no bones. Their removal can be undone, and a new first bone redone.
fn Timeline.without_bones() -> Timeline {
  var timeline = Timeline.new(:bones)
  timeline.perform([:bones(:remove)])
  timeline.perform([:bones(:remove)])
  timeline.perform([:bones(:add)])
  timeline.perform([:leap(:down)])
  timeline.perform([:bones(:add)])
  timeline.undo()
  expect timeline.studio.puppet().bone_count() == 0 and timeline.versions.size == 4
  timeline
}

fn Timeline.record(edit self) {
  @versions.truncate(@position + 1)
  @versions.push(@studio.puppet())
  @position += 1
}

// These actions are one thing to the student, so they're one step if any of them changes the
// puppet.
fn Timeline.perform(edit self, actions: [Action]) {
  var has_changed = false
  for action in actions {
    @studio.act(action)
    if @studio.puppet() != @versions[@position] { has_changed = true }
  }

  if has_changed { @record() }
}

fn Timeline.rename(edit self, name: Str) {
  @studio.rename(name)
  if @studio.puppet() != @versions[@position] { @record() }
}

// One undo takes back one thing. That's a waiting root if there is one, and otherwise a step.
fn Timeline.undo(edit self) {
  before = copy @studio
  @studio.act(:undo)
  if before.new_root is not none {
    expect @studio.puppet() == before.puppet() and @studio.corner == before.corner
    expect @studio.cursor == before.cursor and @studio.camera == before.camera
    expect @studio.message == "Took back the root."
  } else if @position > 0 {
    @position -= 1
  } else {
    expect @studio.message == "There's nothing to undo."
  }

  expect @studio.puppet() == @versions[@position] and @studio.new_root is none
}

fn Timeline.redo(edit self) {
  @studio.act(:redo)
  if @position + 1 < @versions.size {
    @position += 1
  } else {
    expect @studio.message == "There's nothing to redo."
  }

  expect @studio.puppet() == @versions[@position]
}

// Goes to each end of the history, and tries one step past it.
fn Timeline.undo_and_redo_all(edit self) {
  if @studio.new_root is not none { @undo() }
  for _ in 0..@versions.size { @undo() }
  for _ in 0..@versions.size { @redo() }
}

// What the tool's keys do, apart from moving, undo and redo. A key that's added later is among
// them.
fn commands(tool: Tool) -> List<Action> {
  List
    .filled_by(128, code => key_of(Char(u8(code))))
    .filter_map(key => keys.action_for(tool, key, :plain))
    .filter(action => action is not :step(_) | :leap(_) | :undo | :redo)
}

// There's no press if the button went down outside the stage.
fn mouse_drag(pressed_at: Point?, path: [Point]) -> List<Action> {
  var actions = List<Action>()
  if pressed_at is some(at) { actions.push(:press(at)) }
  for at in path { actions.push(:drag(at)) }
  actions.push(:release)
  actions
}

test "whatever comes before a drag is a step of its own, in every tool" {
  tool = each(Tool.all)
  var timeline = Timeline.new(tool)
  if tool.is_for_building and each(false, true) { timeline.perform([:grab]) }

  // One press is on a corner, and one is by the elbow, where a brush has something to change.
  path = [point(120.0, -30.0), point(135.0, -18.0)]
  by_keys: List<Action> = [:step(:left), :leap(:up)]
  drags = [point(252.0, -24.0), point(105.0, -24.0), none].map(at => mouse_drag(at, path))
  before = each(commands(tool).map(command => List.filled(1, command)) + drags + [by_keys])
  drag = each(if before == by_keys { drags } else { drags + [by_keys] })
  timeline.perform(before)
  timeline.perform(drag)
  timeline.undo_and_redo_all()
}

// The second click is outside the part of the page that the camera keeps the cursor in.
fn ways_to_place_a_root() -> List<List<Action>> {
  [[:bones(:add)], mouse_drag(point(60.0, 0.0), []), mouse_drag(point(-400.0, 0.0), [])]
}

test "a root that's taken back leaves all that can be undone and redone" {
  var timeline = Timeline.without_bones()
  timeline.perform(each(ways_to_place_a_root()))
  looks_around: List<List<Action>> = [
    [],
    [:step(:left), :leap(:up)],
    [:zoom_in],
    [:zoom_out],
    [:fit_view],
    mouse_drag(none, [point(120.0, 12.0)]),
  ]

  timeline.perform(each(looks_around))
  expect timeline.studio.new_root is not none
  timeline.undo()
  if each(false, true) { timeline.redo() }
  timeline.undo_and_redo_all()
}

test "whatever follows a root, one undo takes back one thing" {
  var timeline = Timeline.without_bones()
  timeline.perform(each(ways_to_place_a_root()))
  if each(false, true) { timeline.perform([:leap(:right)]) }
  timeline.perform([each(commands(:bones))])
  timeline.undo_and_redo_all()
}

// A place on or around the sleeve, on a grid that its corners and joints lie on.
data Place { column: Column, row: Row }

type Column = Int where -2 <= it <= 22
type Row = Int where -3 <= it <= 3

fn Place.point(self) -> Point { point(F64(12 * @column), F64(12 * @row)) }

type Deed = command(u8) | rename(Bool) | mouse(Place?, Places) | undo | redo

type Places = List<Place> where it.size <= 4
type Moves = List<(Direction, Bool)> where it.size <= 4

// Each deed is followed by a drag by keys, which may have no moves.
fn Timeline.play(edit self, deeds: [(Deed, Moves)]) {
  for (deed, moves) in deeds {
    match deed {
      :command(choice) => {
        choices = commands(@studio.tool)
        @perform([choices[Int(choice) % choices.size]])
      }
      :rename(is_left) => @rename(if is_left { "left" } else { "right" })
      :mouse(pressed_at, path) => {
        @perform(mouse_drag(pressed_at?.point(), path.map(place => place.point())))

        // One from outside the stage doesn't even end a drag by keys, so a command has to.
        if pressed_at is none { @perform([:fit_view]) }
      }
      :undo => @undo()
      :redo => @redo()
    }

    @perform(moves.map(((way, is_far)) => if is_far { Action.leap(way) } else { :step(way) }))
  }
}

test "undo and redo pass through every step, one at a time and in order" (
  tool: Tool,
  deeds: List<(Deed, Moves)>,
) {
  var timeline = Timeline.new(tool)
  timeline.play(deeds)
  timeline.undo_and_redo_all()
}

test "undo and redo pass through every step while a skeleton is begun" (
  deeds: List<(Deed, Moves)>,
) {
  var timeline = Timeline.without_bones()
  timeline.play(deeds)
  timeline.undo_and_redo_all()
}

// Presses Tab until the joint at the end of this bone is selected, or with no name, the root.
fn Studio.tab_to(edit self, name: Str = "") {
  bone = @puppet().skeleton.bones.find_where(each => each.name == name)
  expect (bone is none) == name.is_empty()
  @type_keys("\t")
  while @bone() != bone { @type_keys("\t") }
}

const fingers: List<Text> = ["left finger", "right finger"]
const feet: List<Text> = fingers + ["left toe", "right toe"]

fn gecko_pinned_at(names: [Text]) -> Studio {
  var studio = Studio.new(gecko())
  for name in names {
    studio.tab_to(name)
    studio.type_keys("p")
  }

  studio
}

fn Studio.pins(self) -> Map<Text, Point> { pins_by_name(@puppet()) }

test "p pins the selected joint or frees it, and P frees them all" {
  expect after("p").pins() == Map.of_pairs([("lower", point(240.0, 0.0))])
  expect after("p\t\tpp").puppet() == after("p").puppet()
  expect after("p\t\tp").pins().size == 2 and after("p\t\tpP").puppet() == sleeve()
}

test "the root can't be pinned" {
  studio = after(each("\tp", "N3p"))
  expect studio.message == "Select a bone first, with Tab." and studio.pins().is_empty()
}

test "each p or P that changes the pins is one step" {
  expect after("p\t\tpPPu").puppet() == after("p\t\tp").puppet()
  expect after("p\t\tpPuu").puppet() == after("p").puppet()
  expect after("HJpHJuu").puppet() == after("HJ").puppet()
  expect after("Pu").message == "There's nothing to undo."
}

test "removing a leg removes its pin, and undo brings both back" {
  var studio = gecko_pinned_at(feet)
  (before, had) = (copy studio.puppet(), studio.pins())
  studio.type_keys("2")
  studio.tab_to("left thigh")
  studio.type_keys("x")
  expect studio.pins() == had.filter((name, _) => name != "left toe") and studio.pins().size == 3
  studio.type_keys("u")
  expect studio.puppet() == before
}

fn Studio.bone_named(self, name: Str) -> Size {
  @puppet().skeleton.bones.find_where(bone => bone.name == name) else panic("there's no {name}")
}

fn Studio.angle_of(self, name: Str) -> Int { @puppet().pose.angles[@bone_named(name)] }

// How far a joint is from a place, by the plain model. With no name, it's the root.
fn Studio.distance(self, name: Str, from: Point) -> F64 {
  joints = plain_figure.joints(@puppet(), @puppet().pose)
  (joints[if name.is_empty() { 0 } else { @bone_named(name) + 1 }] - from).length()
}

// The pins are just where they were, and each joint is within a unit of its own.
fn Studio.keeps(self, pins: Map<Text, Point>) -> Bool {
  @pins() == pins and pins.all((name, at) => @distance(name, at) < 1.001)
}

// N, if the message is "Out of reach, by N. A pin holds it back."
fn Studio.held_back_by(self) -> Int {
  expect @message.starts_with("Out of reach, by ") and @message.ends_with(". A pin holds it back.")
  @message.words().get(4)?.trim_suffix(".").to_int() else panic("it has no number")
}

fn planted_feet() -> Map<Text, Point> {
  Map.of_pairs([
    ("left finger", point(204.0, -226.0)),
    ("right finger", point(204.0, 226.0)),
    ("left toe", point(-144.0, -226.0)),
    ("right toe", point(-144.0, 226.0)),
  ])
}

test "the legs keep the feet planted by themselves while the root is carried" {
  var studio = gecko_pinned_at(feet)
  studio.tab_to()
  studio.type_keys("lll")
  expect studio.puppet().pose.shift == spot(39, 0) and studio.keeps(planted_feet())
  expect studio.message == "" and studio.puppet().pose.angles[..8].all(angle => angle == 0)
  studio.type_keys("u")
  expect studio.puppet().pose.is_rest() and studio.keeps(planted_feet())
  studio.type_keys("u")
  expect studio.pins().size == 3
}

test "the root stops where the hind legs run out, and the feet never creep" {
  var studio = gecko_pinned_at(feet), rng = random.new(1)
  studio.tab_to()
  studio.type_keys("LLL")
  expect 49 <= studio.puppet().pose.shift.x <= 53 and 142 <= studio.held_back_by() <= 146
  expect studio.keeps(planted_feet()) and studio.angle_of("chest") == 0
  for _ in 0..500 {
    studio.type_keys(if rng.chance(0.5) { "H" } else { "L" })
    expect studio.keeps(planted_feet())
  }
}

test "one finger stays while the body leans in to help the other" {
  var studio = gecko_pinned_at(["left finger"])
  studio.tab_to("right finger")
  if each(false, true) {
    studio.type_keys("L")
    expect studio.distance("right finger", point(269.0, 226.0)) < 1.0 and studio.message == ""
  } else {
    studio.type_keys("J")
    expect 16 <= studio.held_back_by() <= 20
  }

  expect studio.keeps(planted_feet().filter((name, _) => name == "left finger"))
  for name in [
    "hips", "left hip", "left thigh", "left shin", "left toe", "right hip", "right thigh",
    "right shin", "right toe",
  ] {
    expect studio.angle_of(name) == 0
  }
}

test "a pin goes along with a pull on its own joint, with r, and with a pose from the sheet" {
  var studio = after("pK", gecko())
  stepped = studio.pins()
  expect (stepped["right finger"] - point(204.0, 161.0)).length() < 1.0 and studio.keeps(stepped)
  studio.tab_to()
  studio.type_keys("ll")
  expect studio.keeps(stepped) and studio.puppet().pose.shift == spot(26, 0)
  added = copy studio.puppet().pose
  studio.type_keys("ar")
  expect studio.puppet().pose.is_rest() and studio.pins()["right finger"] == point(204.0, 226.0)
  studio.type_keys("5\r")
  expect studio.puppet().pose == added
  expect (studio.pins()["right finger"] - point(204.0, 161.0)).length() < 1.0
}

test "a pin goes where its joint ends up, and not to the cursor, and the other pins hold" {
  var studio = gecko_pinned_at(feet)
  studio.type_keys("JJJ")
  var expected = planted_feet()
  expected["right toe"] = studio.figure().joint(studio.joint)
  expect studio.keeps(expected) and studio.held_back_by() > 100
  expect expected["right toe"] != planted_feet()["right toe"]
}

test "a pull that the limits stop doesn't blame a pin" {
  expect after("pL").message == "Out of reach, by 30."
    and after("\t\tp\tL").message == "Out of reach, by 30."
}

test "the arms keep the fingers while the chest turns" {
  var studio = gecko_pinned_at(fingers)
  pins = studio.pins()
  studio.tab_to("chest")
  studio.type_keys("..")
  expect studio.angle_of("chest") == 10 * degree and studio.keeps(pins) and studio.message == ""
  turned = copy studio.puppet()
  studio.type_keys("P")
  expect studio.puppet().pose == turned.pose and studio.pins().is_empty()
  studio.type_keys("u")
  expect studio.puppet() == turned
}

test "a pinned chest can't be turned, but the root swings round it" {
  var studio = gecko_pinned_at(["chest"])
  studio.type_keys(".")
  expect studio.message == "A pin holds it back." and studio.puppet().pose.is_rest()
  studio.tab_to()
  studio.type_keys("J")
  expect studio.distance("", point(39.0, 42.0)) <= 3.0 and studio.angle_of("chest") < -23 * degree
  expect studio.keeps(Map.of_pairs([("chest", point(130.0, 0.0))]))
  studio.type_keys("u")
  expect studio.puppet().pose.is_rest() and studio.pins().size == 1
  studio.type_keys("u")
  expect studio.puppet() == gecko()
}

test "a pinned bone that's at its limit says so" {
  expect after(".".repeat(15) + "p.").message == "The joint is at its limit."
}

// Whether anything has moved the joint that this bone hangs from, or turned the bone that ends
// there.
fn is_disturbed(bone: Size, before: Puppet, after: Puppet) -> Bool {
  before.pose.shift != after.pose.shift
    or before.skeleton.chain_to(before.skeleton.bones[bone].start)
      .any(above => before.pose.angles[above] != after.pose.angles[above])
}

type GeckoBone = Size where it < 24
type PinnedBones = List<GeckoBone> where it.size <= 6
type PosingKey = Size where it < 10
type Posings = List<(GeckoBone?, PosingKey)> where it.size <= 12

test "posing keeps the pins, and bends only the bones that it has to" (
  pinned: PinnedBones,
  posings: Posings,
) {
  (skeleton, keys) = (copy gecko().skeleton, "hjklHJKL,.")
  var studio = gecko_pinned_at(pinned.map(bone => copy skeleton.bones[bone].name))
  for (moved, key) in posings {
    studio.tab_to(if moved is some(bone) { skeleton.bones[bone].name } else { "" })
    (before, is_turn) = (copy studio.puppet(), key >= 8)
    var pins = studio.pins()
    studio.type_keys(keys[key..key + 1])
    now = studio.puppet()
    if moved is some(bone) and not is_turn and before.pins.has(bone) {
      pins[skeleton.bones[bone].name] = now.pins[bone].point()
    }

    expect studio.keeps(pins)
    expect moved is none or now.pose.shift == before.pose.shift
    if moved is some(bone) and is_turn {
      var free = copy before
      free.free_pins()
      free.turn(bone, if key == 8 { -5 * degree } else { 5 * degree })
      expect if studio.message == "A pin holds it back." {
        now == before
      } else {
        now.pose.angles[bone] == free.pose.angles[bone]
      }
    }

    leading = skeleton.chain_to(studio.joint)
    holding = before.pins.keys().flat_map(bone => skeleton.chain_to(:tip(bone)))
    for bone, angle in now.pose.angles {
      if angle == before.pose.angles[bone] or leading.has(bone) { continue }
      expect holding.has(bone) and is_disturbed(bone, before, now)
    }
  }
}

// The name and angle of each bone that isn't at rest.
fn Studio.bent_bones(self) -> List<(Text, Int)> {
  var bent = List<(Text, Int)>()
  for bone, angle in @puppet().pose.angles {
    if angle != 0 { bent.push((@puppet().skeleton.bones[bone].name, angle)) }
  }

  bent
}

test "a finger that's pulled out of reach bends the arm and the chest, and nothing else" {
  studio = after("KLL", gecko())
  expect studio.message == "Out of reach, by 14."
  expect studio.bent_bones() == [
    ("chest", -25),
    ("right shoulder", -100),
    ("right upper arm", -550),
    ("right forearm", 530),
    ("right finger", -141),
  ]
}

test "the hips swing round when the root is carried farther than the planted feet allow" {
  var studio = gecko_pinned_at(["right finger", "left toe", "left finger", "right toe"])
  studio.tab_to()
  studio.type_keys("LLJ")
  expect studio.message == "Out of reach, by 95. A pin holds it back."
  expect studio.puppet().pose.shift == spot(49, 15)
  expect ["hips", "left shin", "right shin", "chest"].map(name => studio.angle_of(name))
    == [118, 607, -569, 0]
}

test "a limit stops at the rest pose" {
  studio = after("]".repeat(12), gecko())
  expect studio.puppet().skeleton.bones.last()?.limits.least == 0 and studio.message == ""
  expect after("]".repeat(13), gecko()).message
    == "A limit lies between the rest pose and half a turn from it."
}

test "a key that works on a bone asks for one while the root is selected" {
  expect after("\t" + each(".", "p", "[", "2x"), gecko()).message
    == "Select a bone first, with Tab."
}

test "m gives a bone the opposite of its twin's angle, and another m gives the pose back" {
  studio = after("..m", gecko())
  expect studio.bent_bones() == [("left finger", -10 * degree)]
  expect studio.message == "Mirrored the pose, with 8 pairs of twins."
  expect studio.selected_name() == "right finger"
  expect gecko_after("..mm") == gecko_after("..")
}

test "m takes the cursor along with a held joint, and is one step that leaves the sheet" {
  expect after("KK", gecko()).distance("right finger", point(204.0, 96.0)) < 1.0
  studio = after("KKm", gecko())
  expect studio.distance("left finger", point(204.0, -96.0)) < 1.0
  for part in ["shoulder", "upper arm", "forearm", "finger"] {
    expect studio.angle_of("right {part}") == 0
  }

  expect studio.cursor == point(204.0, 226.0) and studio.is_holding
  expect gecko_after("KKmu") == gecko_after("KK") and gecko_after("KKmuu") == gecko()
  expect gecko_after("KKmHHu") == studio.puppet()
  expect gecko_after("KKam").sheet == gecko_after("KKa").sheet
}

test "m leaves the cursor if no joint is held" {
  studio = after("KK m", gecko())
  expect studio.puppet() == gecko_after("KKm") and studio.cursor == after("KK", gecko()).cursor
}

test "m reverses a bone that has no twin, and leaves the root where it is" {
  var studio = Studio.new(gecko())
  for (name, typed) in [("chest", ".."), ("tail 4", ",,,"), ("", "jjm")] {
    studio.tab_to(name)
    studio.type_keys(typed)
  }

  expect studio.bent_bones() == [("chest", -10 * degree), ("tail 4", 15 * degree)]
  expect studio.distance("", point(30.0, 26.0)) == 0.0
  expect studio.distance("head", point(291.0, -20.0)) < 1.0
}

test "a pin goes along with its own joint when the pose is mirrored, and not to the twin" {
  var studio = after("pKm", gecko())
  expect studio.keeps(Map.of_pairs([("right finger", point(204.0, 226.0))]))
  expect studio.distance("left finger", point(204.0, -161.0)) < 1.0
  studio.type_keys("u")
  expect studio.puppet() == gecko_after("pK")
  expect studio.distance("right finger", point(204.0, 161.0)) < 1.0
  expect (studio.pins()["right finger"] - point(204.0, 161.0)).length() < 1.0
}

test "m goes by the names that the bones have now" {
  (renamed, name, bent, pairs) = each(
    ("left finger", "LEFT finger", "LEFT finger", 8),
    ("left finger", "claw", "right finger", 7),
    ("tail 4", "left finger", "right finger", 7),
  )
  var studio = Studio.new(gecko())
  studio.tab_to(renamed)
  studio.rename(name)
  studio.tab_to("right finger")
  studio.type_keys("..m")
  expect studio.bent_bones() == [(bent, -10 * degree)]
  expect studio.message == "Mirrored the pose, with {pairs} pairs of twins."
}

test "m says when there are no bones, no twins, or just one pair" {
  expect after("N3m", gecko()).message == "There are no bones yet."
  var studio = after("N3m2 L L 3..m", gecko())
  expect studio.bent_bones() == [("bone 2", -10 * degree)]
  expect studio.message
    == `Mirrored the pose. Name bones like "left arm" and "right arm" to swap them.`

  // A bone's twin may even be its parent.
  studio.rename("left arm")
  studio.tab_to("bone 1")
  studio.rename("right arm")
  studio.type_keys("m")
  expect studio.bent_bones() == [("right arm", 10 * degree)]
  expect studio.message == "Mirrored the pose, with 1 pair of twins."
}

test "m stops a bone at its limit, and u still gives the pose back" {
  past_the_twins_limit = "}}" + ".".repeat(14)
  expect after(past_the_twins_limit, gecko()).bent_bones() == [("right finger", 70 * degree)]
  studio = after(past_the_twins_limit + "m", gecko())
  expect studio.bent_bones() == [("left finger", -60 * degree)]
  expect studio.message == "Mirrored the pose, but a bone stopped at its limit: left finger."
  expect gecko_after(past_the_twins_limit + "mu") == gecko_after(past_the_twins_limit)
}

// Lets the left finger go only to -20°, and turns the right one by so many steps of 5°.
fn Studio.set_fingers(edit self, step_count: Size) {
  @tab_to("left finger")
  @type_keys("]".repeat(8))
  @tab_to("right finger")
  @type_keys(".".repeat(step_count))
}

test "m names a bone that stops short, but not one whose mirrored angle is just its limit" {
  (step_count, message) = each(
    (10, "Mirrored the pose, but a bone stopped at its limit: left finger."),
    (4, "Mirrored the pose, with 8 pairs of twins."),
  )
  var studio = Studio.new(gecko())
  studio.set_fingers(step_count)
  studio.type_keys("m")
  expect studio.bent_bones() == [("left finger", -20 * degree)] and studio.message == message
  studio.type_keys("m")
  expect studio.bent_bones() == [("right finger", 20 * degree)]
  expect studio.message == "Mirrored the pose, with 8 pairs of twins."
}

test "m names a bone with no twin that stops short, and counts several" {
  var studio = Studio.new(gecko())
  studio.tab_to("tail 4")
  studio.type_keys("]".repeat(13) + "......m")
  expect studio.bent_bones().is_empty()
  expect studio.message == "Mirrored the pose, but a bone stopped at its limit: tail 4."
  studio.type_keys("u")
  studio.set_fingers(10)
  studio.type_keys("m")
  expect studio.message == "Mirrored the pose, but 2 bones stopped at their limits."
}

test "m says that a bone stopped short in a puppet that has no twins" {
  expect after("]".repeat(15) + ".m").message
    == "Mirrored the pose, but a bone stopped at its limit: lower."
}

// These are few, so that an angle is often just at its twin's limit, or a tenth of a degree past
// it.
type Leeway = Int where 0 <= it <= 2
type Slant = Int where -2 <= it <= 2

test "what m says is true of the pose that it gives" (
  bones: [(Leeway, Leeway, Slant); 3],
  has_twins: Bool,
) {
  names: List<Text> = ["left arm", if has_twins { "right arm" } else { "wing" }, "tail"]
  var puppet = Puppet.blank()
  for bone, (below, above, angle) in bones {
    puppet.add_bone(names[bone], :root, spot(30, 30 * bone), Limits { least: -below, most: above })
    puppet.turn(bone, angle)
  }

  studio = after("m", puppet)
  sources = if has_twins { [1, 0, 2] } else { [0, 1, 2] }
  cut = [0, 1, 2].filter(bone => {
    studio.puppet().pose.angles[bone] != -puppet.pose.angles[sources[bone]]
  })

  expect studio.message == match cut {
    [] if has_twins => "Mirrored the pose, with 1 pair of twins."
    [] => `Mirrored the pose. Name bones like "left arm" and "right arm" to swap them.`
    [bone] => "Mirrored the pose, but a bone stopped at its limit: {names[bone]}."
    else => "Mirrored the pose, but {cut.size} bones stopped at their limits."
  }
}

test "the two halves of README.md's walk are each other's reflections" {
  var studio = after("L", gecko())
  studio.tab_to("left toe")
  studio.type_keys("Lama")
  [first, second] = studio.puppet().sheet else panic("the sheet should have both halves")
  halves = [first, second].map(kept => plain_figure.joints(studio.puppet(), kept.pose))
  for (stepped, twin) in [("right finger", "left finger"), ("left toe", "right toe")] {
    was = halves[0][studio.bone_named(stepped) + 1]
    expect was.x > planted_feet()[stepped].x + 60.0
    expect (halves[1][studio.bone_named(twin) + 1] - point(was.x, -was.y)).length() < 0.001
  }
}
