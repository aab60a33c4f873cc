// The rules on undo that span several actions. Each public function plays them at a studio, as a
// test would, and returns whether the rule held. It's proved to for every studio that the program
// can reach, and for drags of any length. The program doesn't call them.
part of studio

// Whatever command came before a drag by keys, it's left alone when the drag is undone.
pub fn undoes_a_drag_by_keys(
  take studio: Studio,
  command: Action,
  first: Action,
  rest: [Action],
) -> Bool {
  proved require studio.is_sound() and command.suits(studio.tool)
  require command is not :step(_) | :leap(_) | :press(_) | :drag(_)
    and not studio.is_from_off_stage(command)
  require first is :step(_) | :leap(_)
  require every move in rest { move is :step(_) | :leap(_) }
  claim result

  studio.act(command)
  before = copy studio.puppet()
  if not studio.play_drag(first, rest) { return true }
  studio.undoes_to(before)
}

// So is whatever came before the mouse's button went down, even if that was another drag.
pub fn undoes_a_drag_by_mouse(take studio: Studio, at: Point, rest: [Action]) -> Bool {
  proved require studio.is_sound()
  require every move in rest { move is :drag(_) | :step(_) | :leap(_) }
  claim result

  before = copy studio.puppet()
  if not studio.play_drag(:press(at), rest) { return true }
  studio.act(:release)
  studio.undoes_to(before)
}

// Whatever came before `m` is left alone when that's undone, even a drag that was under way.
pub fn undoes_a_mirroring(take studio: Studio) -> Bool {
  proved require studio.is_sound() and studio.tool is :pose
  claim result

  before = copy studio.puppet()
  studio.act(:pose(:mirror))
  studio.puppet() == before or studio.undoes_to(before)
}

// A root is placed, and is still waiting after each of `rest`, which may be any actions at all.
pub fn takes_back_a_root(take studio: Studio, placing: Action, rest: [Action]) -> ProofOnly<Bool> {
  proved require studio.is_sound() and studio.tool is :bones and placing.suits(:bones)
  proved require every action in rest { action.suits(:bones) }
  claim result

  studio.act(placing)
  if studio.new_root is none { return proof_only(true) }
  for action in rest {
    invariant studio.history.is_same_as((old studio).history)

    studio.act(action)
    if studio.new_root is none { return proof_only(true) }
  }

  studio.act(:undo)
  proof_only(studio.new_root is none and studio.history.is_same_as((old studio).history))
}

// Returns whether one undo gives `before`, and one redo then gives the present back.
fn Studio.undoes_to(edit self, before: Puppet) -> Bool {
  after = copy @puppet()
  @act(:undo)
  if @puppet() != before { return false }
  @act(:redo)
  @puppet() == after
}

// Returns whether any move of the drag changed the puppet.
fn Studio.play_drag(edit self, first: Action, rest: [Action]) -> Bool {
  proved require @is_sound() and first is :step(_) | :leap(_) | :press(_)
  proved require not continues(@drag_under_way, first)
  proved require every move in rest { continues(drag_begun_by(first), move) }
  claim @is_sound() and @is_after_drag(old self, has_changed: result)

  before = @history.present
  @act(first)
  var has_changed = @history.present != before
  for move in rest {
    invariant @is_sound() and @is_after_drag(old self, has_changed)
    invariant @drag_under_way == drag_begun_by(first) and @history.is_in_step() == has_changed

    @act(move)
    if @history.present != before { has_changed = true }
  }

  has_changed
}

spec fn Studio.is_after_drag(self, before: Studio, has_changed: Bool) -> Bool {
  if not has_changed { return @history.is_same_as(before.history) }
  @new_root is none and @history.is_one_step_after(before.history)
}
