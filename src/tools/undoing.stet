// Undo and redo, which work in every tool.
part of studio

fn Studio.undo(edit self) {
  corner_count = @puppet().corners.size
  undoes_blank_page = @new_creature_from == @history.undo_count()
  if not @history.undo() { return @say("There's nothing to undo.") }
  if undoes_blank_page { @new_creature_from = none }
  @settle_after_travel(corner_count)
}

fn Studio.redo(edit self) {
  corner_count = @puppet().corners.size
  if not @history.redo() { return @say("There's nothing to redo.") }
  if @history.is_at_blank_page() { @begin_new_creature() }
  @settle_after_travel(corner_count)
}

// The selection goes back or forward along with the corners, so that drawing carries on from the
// same place.
fn Studio.settle_after_travel(edit self, old_corner_count: Size) {
  @corner = max(@corner + @puppet().corners.size - old_corner_count, 0)
  @settle()
}
