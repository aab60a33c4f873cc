// The Outline tool: adding, moving and removing the corners of the drawing.
part of studio

pub type OutlineAction = add | remove

fn Studio.act_on_outline(edit self, action: OutlineAction) {
  @is_holding = false
  match action {
    :add => if @handle_at_cursor() is some(corner) { @select(corner) } else { @add_corner() }
    :remove => @remove_corner()
  }
}

// The new corner goes after the selected one, so a run of them draws a line.
fn Studio.add_corner(edit self) {
  at = @spot_at_cursor() else return
  var corners = copy @puppet().corners
  @corner = if corners.is_empty() { 0 } else { @corner + 1 }
  corners.insert(@corner, at)
  @set_corners(corners)
}

// Selects the corner before it, so that removing again rubs the line out backward.
fn Studio.remove_corner(edit self) {
  var corners = copy @puppet().corners
  if corners.is_empty() { return @say("There's no corner to remove.") }
  _ = corners.remove(@corner)
  @set_corners(corners)
  @corner = if corners.is_empty() { 0 } else { (@corner - 1).floor_mod(corners.size) }
}

fn Studio.move_corner(edit self) {
  var corners = copy @puppet().corners
  corners[@corner] = @spot_at_cursor() else return
  @set_corners(corners)
}

// The selected corner is the one that has been added, moved or removed.
fn Studio.set_corners(edit self, corners: [Spot]) {
  edited = @corner
  @history.change(puppet => puppet.set_corners(copy corners, edited))
}

// A drag that began on the empty page draws freehand.
fn Studio.extend_stroke(edit self) {
  if @handle_at_cursor() is none { @add_corner() }
}
