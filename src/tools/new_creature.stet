// Starting again on a blank page. What she draws there is a new creature until she saves it or
// undoes the blank page, and redoing that begins one again. Saving asks before a new creature
// replaces a saved puppet.
part of studio

pub fn Studio.has_new_creature(self) -> Bool { @new_creature_from is not none }

pub fn Studio.mark_saved(edit self) { @new_creature_from = none }

// `App.clear_page` says what has happened.
fn Studio.clear_page(edit self) {
  @history.clear_page()
  @begin_new_creature()
  (@camera, @cursor) = (Camera {}, point(0.0, 0.0))
  @use(:outline)
}

// After several blank pages, she has to undo them all to get back to the puppet that she had.
fn Studio.begin_new_creature(edit self) {
  if @new_creature_from is none { @new_creature_from = @history.undo_count() }
}
