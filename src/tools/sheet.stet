// The Sheet tool: the poses that have been kept.
part of studio

pub type SheetAction = keep | select(Size) | take_pose | remove

// The sheet is laid out in rows of so many poses.
pub const sheet_columns = 3

fn Studio.act_on_sheet(edit self, action: SheetAction) {
  match action {
    :keep => @keep_pose()
    :select(slot) => @move_in_sheet(slot - @slot)
    :take_pose => {
      slot = @selected_slot() else return
      @history.change(puppet => puppet.take_pose(slot))
      @use(:pose)
    }
    :remove => {
      slot = @selected_slot() else return
      @history.change(puppet => puppet.remove_pose(slot))
      @settle()
    }
  }
}

pub fn Studio.selected_slot(self) -> Size? {
  if @puppet().sheet.is_empty() { none } else { @slot }
}

fn Studio.keep_pose(edit self) {
  name = unused_name("pose", @puppet().sheet.map(kept => kept.name))
  @slot = @puppet().sheet.size
  @history.change(puppet => puppet.keep_pose(name))
  @say("Added {name} to the sheet.")
}

table slot_change(direction: Direction) -> Int {
  :left  => -1
  :right => 1
  :up    => -sheet_columns
  :down  => sheet_columns
}

// The selection stops at either end.
fn Studio.move_in_sheet(edit self, by: Int) {
  @slot = (@slot + by).clamp(0, max(@puppet().sheet.size - 1, 0))
}
