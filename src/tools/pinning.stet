// Pinning joints and freeing them, in the Pose tool. holding.stet keeps the pins while she poses.
part of studio

fn Studio.toggle_pin(edit self) {
  bone = @bone_to_work_on() else return
  @history.change(puppet => puppet.toggle_pin(bone))
}

fn Studio.free_pins(edit self) { @history.change(puppet => puppet.free_pins()) }
