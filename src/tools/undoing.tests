// Examples of undo and redo come first. The rest compares them with a plain model, `Timeline`.
import /src/geometry { spot }
import /src/helpers { sleeve }
import /src/keys
import /src/sample { gecko }
import /test/typing { key_of }

test "a whole drag is one step to undo" {
  expect after("HHJJu").puppet() == sleeve()
  expect after("HHJJuU").puppet() == after("HHJJ").puppet()
  expect after("u").message == "There's nothing to undo."
}

test "arrows that are pressed while the mouse holds a joint are part of its drag" {
  var studio = after("a")
  studio.act(:press(point(240.0, 0.0)))
  studio.act(:drag(point(200.0, 40.0)))
  studio.type_keys("K")
  studio.act(:drag(point(180.0, 60.0)))
  studio.type_keys("u")
  expect studio.puppet() == after("a").puppet()
}

test "a zoom ends a drag" { expect after("HH+JJu").puppet() == after("HH").puppet() }

test "a cleared page can be brought back" { expect after("Nu").puppet() == sleeve() }

test "after an undo, drawing carries on from where it had got to" {
  expect after("N L L J uK ").puppet().corners == [spot(0, 0), spot(60, 0), spot(120, 0)]
  expect after("N LL JJ KKHH K uL ").puppet().corners[1] == spot(60, -60)
  expect after("N2 L L uJ ").bone_ends()[1] == (spot(60, 0), spot(120, 60))
}

test "undoing a pull leaves the pose that was added before it" {
  expect gecko_after("KKaHHu").sheet.map(kept => kept.name) == ["pose 1"]
  expect gecko_after("KKaHHu") == gecko_after("KKa")
  expect gecko_after("KKaHHuu") == gecko_after("KK")
  expect gecko_after("KKaHHuuu") == gecko()
  expect gecko_after("KKaHHuuuUUU") == gecko_after("KKaHH")
}

test "undoing a pull leaves a return to rest" { expect gecko_after("KKrHHu").pose.is_rest() }

test "undoing a pull leaves a turn" {
  angles = gecko_after("..HHu").pose.angles
  expect angles.last() == 10 * degree and angles.count(angle => angle != 0) == 1
}

test "undoing a pull leaves a change of limit" {
  puppet = gecko_after("}}HHu")
  expect puppet.pose.is_rest()
  expect puppet.skeleton.bones.last()?.limits == Limits { least: -60 * degree, most: 70 * degree }
}

test "undoing a pull leaves a pose that was taken from the sheet" {
  expect gecko_after("KKar5\rHHu").pose == gecko_after("KK").pose
}

test "undoing the move of a joint leaves a change of limit" {
  finger = gecko_after("2\r}hu").skeleton.bones.last() else panic("the gecko has bones")
  expect finger.tip == spot(204, 226)
  expect finger.limits == Limits { least: -60 * degree, most: 65 * degree }
}

test "a pull that changes direction is still one step" { expect gecko_after("KKHHu") == gecko() }

const square = [spot(0, 0), spot(120, 0), spot(120, 120), spot(0, 120)]

// Draws the square, and places a root in its middle, before these keys.
fn after_root(typed: Str) -> Studio { after("N LL JJ HH 2KL " + typed, gecko()) }

test "undoing a root leaves the outline, however the cursor or the zoom has changed" {
  moves = each("", "L+")
  studio = after_root(moves + "u")
  expect studio.puppet().corners == square and studio.new_root is none
  expect studio.message == "Took back the root." and studio.cursor == after_root(moves).cursor
}

test "the undo after a root's takes the step before, and redo doesn't bring the root back" {
  expect after_root("uu").puppet().corners == square[..3]
  expect after_root("uuU").puppet().corners == square and after_root("uuU").new_root is none
  expect after_root("uuUU").message == "There's nothing to redo."
}

test "a root is placed afresh after one is taken back" {
  studio = after_root("ul l ")
  expect studio.puppet().corners == square and studio.bone_ends() == [(spot(72, 60), spot(84, 60))]
}

test "an undone bone can still be redone after a root is taken back" {
  expect after_root("L uJ uU").bone_ends() == [(spot(60, 60), spot(120, 60))]
}

test "an undone corner can still be redone after a root is taken back" {
  expect after("N u2 u").puppet() == Puppet.blank()
  expect after("N u2 uU").puppet().corners == [spot(0, 0)]
}

test "undoing a root leaves the removal of a bone" {
  expect after_root("L xJ u").bone_ends().is_empty()
  expect after_root("L xJ uu").bone_ends() == [(spot(60, 60), spot(120, 60))]
}

test "a limit's key has no bone to work on, and leaves the root for undo to take back" {
  expect after_root("[").message == "Select a bone first, with Tab."
  studio = after_root(each("[", "]", "\{", "}") + "u")
  expect studio.puppet().corners == square and studio.message == "Took back the root."
}

test "the first bone and its root are one step" {
  studio = after_root("L u")
  expect studio.puppet() == after_root("").puppet() and studio.new_root is none
}

// A studio beside a plain list of the puppets that undo and redo have to pass through.
type Timeline { studio: Studio, versions: List<Puppet>, position: Size = 0 }

// The sleeve is bent and has another pose in its sheet, so that every key has something to change.
fn Timeline.new(tool: Tool) -> Timeline {
  puppet = after("..a..").puppet()
  var studio = Studio.new(puppet)
  studio.act(:use(tool))
  Timeline { studio, versions: [puppet] }
}

// The sleeve's outline has no bones. Their removal can be undone, and a new first bone redone.
fn Timeline.without_bones() -> Timeline {
  var timeline = Timeline.new(:bones)
  timeline.perform([:bones(:remove)])
  timeline.perform([:bones(:remove)])
  timeline.perform([:bones(:add)])
  timeline.perform([:leap(:down)])
  timeline.perform([:bones(:add)])
  timeline.undo()
  expect timeline.studio.puppet().bone_count() == 0 and timeline.versions.size == 4
  timeline
}

fn Timeline.record(edit self) {
  @versions.truncate(@position + 1)
  @versions.push(@studio.puppet())
  @position += 1
}

// These actions are one thing to the student, so they're one step if any of them changes the
// puppet.
fn Timeline.perform(edit self, actions: [Action]) {
  var has_changed = false
  for action in actions {
    @studio.act(action)
    if @studio.puppet() != @versions[@position] { has_changed = true }
  }

  if has_changed { @record() }
}

fn Timeline.rename(edit self, name: Str) {
  @studio.rename(name)
  if @studio.puppet() != @versions[@position] { @record() }
}

// One undo takes back one thing. That's a waiting root if there is one, and otherwise a step.
fn Timeline.undo(edit self) {
  before = copy @studio
  @studio.act(:undo)
  if before.new_root is not none {
    expect @studio.puppet() == before.puppet() and @studio.corner == before.corner
    expect @studio.cursor == before.cursor and @studio.camera == before.camera
    expect @studio.message == "Took back the root."
  } else if @position > 0 {
    @position -= 1
  } else {
    expect @studio.message == "There's nothing to undo."
  }

  expect @studio.puppet() == @versions[@position] and @studio.new_root is none
}

fn Timeline.redo(edit self) {
  @studio.act(:redo)
  if @position + 1 < @versions.size {
    @position += 1
  } else {
    expect @studio.message == "There's nothing to redo."
  }

  expect @studio.puppet() == @versions[@position]
}

// Goes to each end of the history, and tries one step past it.
fn Timeline.undo_and_redo_all(edit self) {
  if @studio.new_root is not none { @undo() }
  for _ in 0..@versions.size { @undo() }
  for _ in 0..@versions.size { @redo() }
}

// What the tool's keys do, apart from moving, undo and redo. A key that's added later is among
// them.
fn commands(tool: Tool) -> List<Action> {
  List
    .filled_by(128, code => key_of(Char(u8(code))))
    .filter_map(key => keys.action_for(tool, key, :plain))
    .filter(action => action is not :step(_) | :leap(_) | :undo | :redo)
}

// There's no press if the button went down outside the stage.
fn mouse_drag(pressed_at: Point?, path: [Point]) -> List<Action> {
  var actions = List<Action>()
  if pressed_at is some(at) { actions.push(:press(at)) }
  for at in path { actions.push(:drag(at)) }
  actions.push(:release)
  actions
}

test "whatever comes before a drag is a step of its own, in every tool" {
  tool = each(Tool.all)
  var timeline = Timeline.new(tool)
  if tool.is_for_building and each(false, true) { timeline.perform([:grab]) }

  // One press is on a corner, and one is by the elbow, where a brush has something to change.
  path = [point(120.0, -30.0), point(135.0, -18.0)]
  by_keys: List<Action> = [:step(:left), :leap(:up)]
  drags = [point(252.0, -24.0), point(105.0, -24.0), none].map(at => mouse_drag(at, path))
  before = each(commands(tool).map(command => List.filled(1, command)) + drags + [by_keys])
  drag = each(if before == by_keys { drags } else { drags + [by_keys] })
  timeline.perform(before)
  timeline.perform(drag)
  timeline.undo_and_redo_all()
}

// The second click is outside the part of the page that the camera keeps the cursor in.
fn ways_to_place_a_root() -> List<List<Action>> {
  [[:bones(:add)], mouse_drag(point(60.0, 0.0), []), mouse_drag(point(-400.0, 0.0), [])]
}

test "a root that's taken back leaves all that can be undone and redone" {
  var timeline = Timeline.without_bones()
  timeline.perform(each(ways_to_place_a_root()))
  looks_around: List<List<Action>> = [
    [],
    [:step(:left), :leap(:up)],
    [:zoom_in],
    [:zoom_out],
    [:fit_view],
    mouse_drag(none, [point(120.0, 12.0)]),
  ]

  timeline.perform(each(looks_around))
  expect timeline.studio.new_root is not none
  timeline.undo()
  if each(false, true) { timeline.redo() }
  timeline.undo_and_redo_all()
}

test "whatever follows a root, one undo takes back one thing" {
  var timeline = Timeline.without_bones()
  timeline.perform(each(ways_to_place_a_root()))
  if each(false, true) { timeline.perform([:leap(:right)]) }
  timeline.perform([each(commands(:bones))])
  timeline.undo_and_redo_all()
}

// A place on or around the sleeve, on a grid that its corners and joints lie on.
data Place { column: Column, row: Row }

type Column = Int where -2 <= it <= 22
type Row = Int where -3 <= it <= 3

fn Place.point(self) -> Point { point(F64(12 * @column), F64(12 * @row)) }

type Deed = command(u8) | rename(Bool) | mouse(Place?, Places) | undo | redo

type Places = List<Place> where it.size <= 4
type Moves = List<(Direction, Bool)> where it.size <= 4

// Each deed is followed by a drag by keys, which may have no moves.
fn Timeline.play(edit self, deeds: [(Deed, Moves)]) {
  for (deed, moves) in deeds {
    match deed {
      :command(choice) => {
        choices = commands(@studio.tool)
        @perform([choices[Int(choice) % choices.size]])
      }
      :rename(is_left) => @rename(if is_left { "left" } else { "right" })
      :mouse(pressed_at, path) => {
        @perform(mouse_drag(pressed_at?.point(), path.map(place => place.point())))

        // One from outside the stage doesn't even end a drag by keys, so a command has to.
        if pressed_at is none { @perform([:fit_view]) }
      }
      :undo => @undo()
      :redo => @redo()
    }

    @perform(moves.map(((way, is_far)) => if is_far { Action.leap(way) } else { :step(way) }))
  }
}

test "undo and redo pass through every step, one at a time and in order" (
  tool: Tool,
  deeds: List<(Deed, Moves)>,
) {
  var timeline = Timeline.new(tool)
  timeline.play(deeds)
  timeline.undo_and_redo_all()
}

test "undo and redo pass through every step while a skeleton is begun" (
  deeds: List<(Deed, Moves)>,
) {
  var timeline = Timeline.without_bones()
  timeline.play(deeds)
  timeline.undo_and_redo_all()
}
