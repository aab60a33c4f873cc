// The Bones tool: laying, moving and removing bones.
part of studio

pub type BoneAction = add | remove

fn Studio.act_on_bones(edit self, action: BoneAction) {
  @is_holding = false
  match action {
    :add => if @handle_at_cursor() is some(joint) { @select(joint) } else { @add_bone() }
    :remove => @remove_bone()
  }
}

// Lays a bone from the selected joint to the cursor. The first bone needs both of its ends placed.
fn Studio.add_bone(edit self) {
  tip = @spot_at_cursor() else return
  count = @puppet().bone_count()
  if count == 0 {
    if @new_root is none or @new_root == tip {
      @new_root = tip
      return @say("That's the root. Now place the other end of the first bone.")
    }
  }

  (root, start) = (@new_root.take(), @joint)
  name = unused_name("bone", @puppet().skeleton.bones.map(bone => bone.name))
  @history.change(puppet => {
    if root is some(at) { puppet.move_joint(:root, at) }
    puppet.add_bone(name, start, tip)
  })

  @joint = :tip(count)
}

fn Studio.take_back_root(edit self) {
  @new_root = none
  @say("Took back the root.")
}

fn Studio.remove_bone(edit self) {
  if @new_root.take() is not none { return }
  bone = @bone_to_work_on() else return
  before = @puppet().bone_count()
  @joint = @puppet().skeleton.bones[bone].start
  @history.change(puppet => puppet.remove_branch(bone))
  @say("Removed {(before - @puppet().bone_count()).with_noun("bone", "bones")}.")
}

fn Studio.move_joint(edit self) {
  (joint, to) = (@joint, @spot_at_cursor() else return)
  if @puppet().skeleton.is_next_to(joint, to) { return @say("A bone needs some length.") }
  @history.change(puppet => puppet.move_joint(joint, to))
}
