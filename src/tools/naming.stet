// Naming bones and poses.
part of studio

// The name of what's selected, if the tool can rename it.
pub fn Studio.selected_name(self) -> Text? {
  match @tool {
    :outline => none
    :bones | :pose | :paint => @puppet().skeleton.bones[try @bone()].name
    :sheet => @puppet().sheet[try @selected_slot()].name
  }
}

// A blank name leaves the old one.
pub fn Studio.rename(edit self, typed: Str) {
  claim @history.records_change_from(old @history, joins: false)
  claim if @puppet() != (old self).puppet() { not @history.is_in_step() }

  name = unicode.trim(typed)
  if name.is_empty() { return }
  @history.end_step()
  if @tool is :sheet {
    slot = @selected_slot() else return
    @history.change(puppet => puppet.rename_pose(slot, name))
  } else {
    bone = @bone() else return
    @history.change(puppet => puppet.rename_bone(bone, name))
  }

  @history.end_step()
}
