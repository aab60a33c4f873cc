// The editor's state, and what each action does to it. It knows nothing of keys or the screen.
// What's particular to one tool or command is in its own part.
part tools/outlining, tools/boning, tools/posing, tools/painting, tools/sheet
part tools/mirroring, tools/naming, tools/new_creature, tools/pinning, tools/undoing
part proofs/undo

import unicode
import ./brush { Brush, Dab }
import ./camera { Camera }
import ./figure { Figure }
import ./geometry { Point, Spot, point }
import ./history { History }
import ./mirror { MirrorReport, mirrors_exactly }
import ./pose { Pose }
import ./puppet { Puppet }
import ./reach { miss }
import ./skeleton { Joint, Limits, Skeleton, degree }

// A tool that builds the puppet shows it at rest, and the others show it in its pose.
pub table Tool | title: Str | is_for_building: Bool {
  outline      | "Outline"  | true
  bones        | "Bones"    | true
  pose         | "Pose"     | false
  paint        | "Paint"    | false
  sheet        | "Sheet"    | false
}

pub type Direction = left | right | up | down

table heading(direction: Direction) -> Point {
  :left  => point(-1.0, 0.0)
  :right => point(1.0, 0.0)
  :up    => point(0.0, -1.0)
  :down  => point(0.0, 1.0)
}

pub type Action =
  | step(Direction)
  | leap(Direction)
  | zoom_in
  | zoom_out
  | fit_view
  | toggle_coloring
  | use(Tool)
  | clear_page
  | undo
  | redo
  // Selects the next or the previous of the tool's handles.
  | next
  | previous
  // Picks up the handle that's nearest to the cursor, or lets it go.
  | grab
  // The mouse's button. Only a press on the stage is an action, but a drag may come from anywhere.
  | press(Point)
  | drag(Point)
  | release
  | outline(OutlineAction)
  | bones(BoneAction)
  | pose(PoseAction)
  | paint(PaintAction)
  | sheet(SheetAction)

// A tool's own actions take that tool for granted.
pub spec fn Action.suits(self, tool: Tool) -> Bool {
  match self {
    :outline(_) => tool is :outline
    :bones(_) => tool is :bones
    :pose(:move_limit(_, _)) => tool is :bones | :pose
    :pose(_) => tool is :pose
    :paint(_) => tool is :paint
    :sheet(:keep | :take_pose | :remove) => tool is :pose | :sheet
    else => true
  }
}

type Drag = by_keys | by_mouse

// A press is part of the drag that it begins, so a stroke is undone along with its first mark.
table drag_begun_by(action: Action) -> Drag? {
  :step(_) or :leap(_)  => :by_keys
  :press(_) or :drag(_) => :by_mouse
  _                     => none
}

// Only more of the drag that's under way joins a step to undo. Any other action begins its own.
table continues(drag: Drag?, action: Action) -> Bool {
  some(_)         | :step(_) or :leap(_) => true
  some(:by_mouse) | :drag(_)             => true
  _               | _                    => false
}

const steps_per_leap = 5.0
const zoom_factor = 1.25

// The cursor is on a handle if it's within this many steps of it.
const handle_radius = 1.5

pub type Studio {
  history: History,
  // Where the new creature begins in the history, if there is one. See tools/new_creature.
  new_creature_from: Size? = none,
  // The drag that the last action was part of, if any.
  drag_under_way: Drag? = none,
  // Whether the mouse's button went down on the stage, and is still down.
  is_pressed: Bool = false,
  pub readonly tool: Tool = :pose,
  pub readonly camera: Camera = Camera {},
  pub readonly cursor: Point = point(0.0, 0.0),
  // While this is true, the selected handle goes with the cursor.
  pub readonly is_holding: Bool = false,
  // The selected corner. It's 0 while there are none.
  pub readonly corner: Size = 0,
  // The selected joint. It's the root while there are no bones.
  pub readonly joint: Joint = :root,
  // Where the first bone will start, once that's been placed. It isn't in the history until then.
  pub readonly new_root: Spot? = none,
  // Whether the Bones and Pose tools color the skin by the selected bone, as Paint always does.
  wants_coloring: Bool = false,
  // The mouse paints with the brush that a key used last.
  pub readonly brush: Brush = :more,
  brush_size: BrushSize = 4,
  // The selected pose of the sheet. It's 0 while there are none.
  slot: Size = 0,
  // What the last action has to say, if anything.
  pub readonly message: Text = "",
}
  claim if @new_creature_from is some(at) { at <= @history.position() }
  // Nothing that she does takes away a step that she could have undone.
  claim every pub method { @history.keeps_past_of(old @history) }
  // A root waits only while it's the last thing that she did, so nothing in the history is newer.
  claim every pub method {
    if (old self).is_sound() {
      @is_sound() and if @new_root is not none { @history.is_same_as(old @history) }
    }
  }

// This is true of a new studio, and after each public method. The private ones may break it
// partway, so it can't be the type's claim.
spec fn Studio.is_sound(self) -> Bool {
  @new_root is none
    or (@tool is :bones and not @is_holding and @history.present.skeleton.bones.is_empty())
}

spec fn may_end_wait(action: Action) -> Bool {
  action is :bones(_) | :press(_) | :undo | :redo | :use(_) | :clear_page
}

pub fn Studio.new(take puppet: Puppet) -> Studio {
  claim result.is_sound() and not result.is_pressed
  claim result.history.versions().size == 1 and result.puppet() == old puppet

  joint = puppet.skeleton.joints().last() else :root
  var studio = Studio { history: History.new(puppet), joint }
  studio.use(if joint is :root { :outline } else { :pose })
  studio.fit_view()
  studio
}

pub fn Studio.puppet(self) -> read Puppet { @history.present.value }

pub fn Studio.shown_pose(self) -> Pose {
  if @tool.is_for_building { @puppet().rest_pose() } else { @puppet().pose }
}

pub fn Studio.figure(self) -> Figure { Figure.of(@puppet(), @shown_pose()) }

// The selected bone is the one that ends at the selected joint.
pub fn Studio.bone(self) -> Size? {
  if @joint is :tip(bone) { bone } else { none }
}

// Says so if no bone is selected.
fn Studio.bone_to_work_on(edit self) -> Size? {
  bone = @bone()
  if bone is none { @say("Select a bone first, with Tab.") }
  bone
}

// The bone whose influence colors the skin.
pub fn Studio.coloring_bone(self) -> Size? {
  match @tool {
    :outline | :sheet => none
    :bones | :pose => if @wants_coloring { @bone() } else { none }
    :paint => @bone()
  }
}

// Whether this is part of a drag that began outside the stage.
fn Studio.is_from_off_stage(self, action: Action) -> Bool {
  action is :drag(_) | :release and not @is_pressed
}

pub fn Studio.say(edit self, message: Str) { @message = message }

pub fn Studio.act(edit self, action: Action) {
  proved require action.suits(@tool)

  // The mouse does nothing at all, except from a press on the stage until it's let go.
  claim if action is :drag(_) | :release and not old @is_pressed { identical(self, old self) }
  claim @is_pressed == (action is :press(_) or (old @is_pressed and action is not :release))

  // Letting go ends the drag, and leaves all else that the click did or said.
  claim if action is :release {
    @history.is_same_as(old @history) and identical(self, Studio {
      ..old self,
      is_pressed: false,
      is_holding: @is_holding,
      history: @history,
      drag_under_way: @drag_under_way,
    })
  }

  // Undo takes back a waiting root, and that's all that it then does.
  claim if action is :undo { @new_root is none }
  claim if action is :undo and old @new_root is not none {
    identical(self, Studio {
      ..old self,
      new_root: none,
      message: @message,
      history: @history,
      drag_under_way: none,
    })
  }

  // A root goes on waiting until she lays a bone, takes it back, or turns to something else.
  claim if (old self).is_sound() and old @new_root is not none and not may_end_wait(action) {
    @new_root == old @new_root
  }

  // Undo and redo go through the same versions, one at a time, and stop only at the ends.
  claim if action is :undo | :redo { identical(@history.versions(), (old @history).versions()) }
  claim if action is :undo {
    @history.position()
      == if old @new_root is none {
        max((old @history).position() - 1, 0)
      } else {
        (old @history).position()
      }
  }

  claim if action is :redo {
    @history.position() == min((old @history).position() + 1, @history.versions().size - 1)
  }

  // Any other change is a step of its own, unless it's more of a drag that has begun one.
  claim if action is not :undo | :redo {
    @history.records_change_from(
      old @history,
      joins: continues(old @drag_under_way, action) and (old @history).is_in_step(),
    )
  } by {
    cases action
  }

  // A drag's step is under way from its first change.
  claim if action is :step(_) | :leap(_) | :press(_) | :drag(_)
      and not (old self).is_from_off_stage(action) {
    @history.is_in_step()
      == ((continues(old @drag_under_way, action) and (old @history).is_in_step())
        or @history.present != (old @history).present)
  }

  // Whatever `continues` says, a command or a click never joins the step before it.
  claim if action is not :undo | :redo | :step(_) | :leap(_) | :drag(_) {
    @history.records_change_from(old @history, joins: false)
  }

  claim @drag_under_way
    == if continues(old @drag_under_way, action) or (old self).is_from_off_stage(action) {
      old @drag_under_way
    } else {
      drag_begun_by(action)
    }

  // A blank page is a new creature, whatever she then does, until she undoes as far as before it.
  claim if action is :clear_page { @has_new_creature() }
  claim match old @new_creature_from {
    some(at) if action is :undo and @history.position() < at => not @has_new_creature()
    some(at) => @new_creature_from == at
    none => not @has_new_creature()
      or (action is :clear_page | :redo and @new_creature_from == @history.position())
  }

  if @is_from_off_stage(action) { return }
  if action is not :release { @message.clear() }
  if not continues(@drag_under_way, action) {
    @history.end_step()
    @drag_under_way = drag_begun_by(action)
  }

  match action {
    :step(direction) => @move(direction, 1.0)
    :leap(direction) => @move(direction, steps_per_leap)
    :zoom_in => @camera.zoom(zoom_factor, @cursor)
    :zoom_out => @camera.zoom(1.0 / zoom_factor, @cursor)
    :fit_view => @fit_view()
    :toggle_coloring => @wants_coloring = not @wants_coloring
    :use(tool) => @use(tool)
    :clear_page => @clear_page()
    // A waiting root is the last thing that was done. It goes alone, and the page doesn't scroll.
    :undo if @new_root is not none => return @take_back_root()
    :undo => @undo()
    :redo => @redo()
    :next => @cycle(1)
    :previous => @cycle(-1)
    :grab => if @is_holding { @is_holding = false } else { @grab() }
    :press(at) => @press(at)
    :drag(at) => @drag(at)
    :release => (@is_pressed, @is_holding) = (false, false)
    :outline(outlining) => @act_on_outline(outlining)
    :bones(boning) => @act_on_bones(boning)
    :pose(posing) => @act_on_pose(posing)
    :paint(painting) => @act_on_paint(painting)
    :sheet(sheeting) => @act_on_sheet(sheeting)
  }

  // The page holds still under the mouse, or a drag would run away with it.
  if action is not :press(_) | :drag(_) | :release { @camera.follow(@cursor) }
}

// A terminal may not say when the button is let go outside its window. So a press outside the stage
// ends any drag that began on it, and then does what's at that place, if anything.
pub fn Studio.click_off_stage(edit self, action: Action? = none) {
  proved require if action is some(chosen) { chosen is :use(_) | :sheet(:select(_)) }
  claim not @is_pressed

  @act(:release)
  if action is some(chosen) { @act(chosen) }
}

fn Studio.use(edit self, tool: Tool) {
  @tool = tool
  @is_holding = tool == :pose
  @settle()
}

// Brings the selection and the cursor into line with a puppet that has changed under them.
fn Studio.settle(edit self) {
  @new_root = none
  if not @joint.is_among(@puppet().bone_count()) {
    @joint = @puppet().skeleton.joints().last() else :root
  }

  if @tool is :paint and @joint is :root and @puppet().bone_count() > 0 { @joint = :tip(0) }
  @corner = min(@corner, max(@puppet().corners.size - 1, 0))
  @move_in_sheet(0)
  if @handles().is_empty() { @is_holding = false }
  if @is_holding { @select(@selected_handle()) }
}

fn Studio.fit_view(edit self) { @camera = Camera.around(@figure().extent() + [@cursor]) }

fn Studio.move(edit self, direction: Direction, steps: F64) {
  if @tool is :sheet { return @move_in_sheet(slot_change(direction)) }
  @move_to(@cursor + heading(direction) * (steps * @camera.step()))
}

fn Studio.move_to(edit self, at: Point) {
  @cursor = at
  if not @is_holding { return }
  match @tool {
    :outline => @move_corner()
    :bones => @move_joint()
    :pose => @pull()
    :paint | :sheet => {}
  }
}

// The things that the tool can select, which are corners or joints.
fn Studio.handles(self) -> List<Point> {
  if @tool is :outline {
    @puppet().corners.map(corner => corner.point())
  } else {
    @figure().joints()
  }
}

fn Studio.selected_handle(self) -> Size {
  if @tool is :outline { @corner } else if @bone() is some(bone) { bone + 1 } else { 0 }
}

// Selects a handle, and puts the cursor on it.
fn Studio.select(edit self, handle: Size) {
  if @tool is :outline { @corner = handle } else { @joint = @puppet().skeleton.joints()[handle] }
  @cursor = @handles()[handle]
}

fn Studio.cycle(edit self, by: Int) {
  if @tool is :paint { return @cycle_bone(by) }
  if @tool is :sheet { return @move_in_sheet(by) }
  count = @handles().size
  if count == 0 { return }
  @is_holding = @tool == :pose
  @select((@selected_handle() + by).floor_mod(count))
}

fn Studio.nearest_handle(self) -> Size? { @handles().find_min_by(at => (at - @cursor).length()) }

fn Studio.handle_at_cursor(self) -> Size? {
  nearest = try @nearest_handle()
  is_on_it = (@handles()[nearest] - @cursor).length() <= handle_radius * @camera.step()
  if is_on_it { nearest } else { none }
}

// Says so if the cursor is off the page.
fn Studio.spot_at_cursor(edit self) -> Spot? {
  at = Spot.near(@cursor)
  if at is none { @say("That's off the page.") }
  at
}

fn Studio.grab(edit self) {
  @select(@nearest_handle() else return @say("There's nothing to pick up yet."))
  @is_holding = true
}

fn Studio.press(edit self, at: Point) {
  (@cursor, @is_pressed, @is_holding) = (at, true, false)
  match @tool {
    :outline => if @handle_at_cursor() is none { @add_corner() } else { @grab() }
    :bones => if @handle_at_cursor() is none { @add_bone() } else { @grab() }
    :pose => @grab()
    :paint => @dab()
    :sheet => {}
  }
}

fn Studio.drag(edit self, at: Point) {
  @move_to(at)
  if @tool is :outline and not @is_holding { @extend_stroke() }
  if @tool is :paint { @dab() }
}

fn unused_name(kind: Str, taken: [Text]) -> Text {
  var number = taken.size + 1
  while taken.has("{kind} {number}") { number += 1 }
  "{kind} {number}"
}
