// The Pose tool: pulling joints, turning bones and setting their limits.
part of studio

// A sense of turning, as it looks on the screen.
pub table Sense    | sign: Int {
  counterclockwise | -1
  clockwise        | 1
}

pub type PoseAction =
  | turn(Sense)
  // Moves the limit on the first side, in the second sense.
  | move_limit(Sense, Sense)
  | rest
  | mirror
  | toggle_pin
  | free_pins

const turn_step = 5 * degree
const held_back = "A pin holds it back."

fn Studio.act_on_pose(edit self, action: PoseAction) {
  match action {
    :turn(sense) => @turn(sense)
    :move_limit(side, sense) => @move_limit(side, sense)
    :rest => @change_pose(puppet => puppet.return_to_rest())
    :mirror => @mirror()
    :toggle_pin => @toggle_pin()
    :free_pins => @free_pins()
  }
}

// The cursor goes along with a joint that's held.
fn Studio.change_pose(edit self, apply: fn(edit Puppet)) {
  @history.change(apply)
  @settle()
}

fn Studio.pull(edit self) {
  (joint, target) = (@joint, @cursor)
  var is_held_back = false
  @history.change(puppet => is_held_back = puppet.pull(joint, target))
  distance = miss(@puppet().skeleton, @puppet().pose, joint, target)
  if distance >= 1.0 { @say("Out of reach, by {distance.to_fixed(0)}.") }
  if is_held_back { @message.add(" {held_back}") }
}

fn Studio.turn(edit self, sense: Sense) {
  bone = @bone_to_work_on() else return
  before = @puppet().pose.angles[bone]
  var is_held_back = false
  @change_pose(puppet => is_held_back = puppet.turn(bone, sense.sign * turn_step))
  if is_held_back { return @say(held_back) }
  if @puppet().pose.angles[bone] == before { @say("The joint is at its limit.") }
}

fn Studio.move_limit(edit self, side: Sense, sense: Sense) {
  bone = @bone_to_work_on() else return
  (had, change) = (@puppet().skeleton.bones[bone].limits, sense.sign * turn_step)
  limits = match side {
    :counterclockwise => Limits { ..had, least: (had.least + change).clamp(-180 * degree, 0) }
    :clockwise => Limits { ..had, most: (had.most + change).clamp(0, 180 * degree) }
  }

  if limits == had {
    return @say("A limit lies between the rest pose and half a turn from it.")
  }

  beyond = @puppet().sheet.count(kept => not limits.least <= kept.pose.angles[bone] <= limits.most)
  @change_pose(puppet => puppet.set_limits(bone, limits))
  if beyond > 0 {
    @say("That changed {beyond.with_noun("pose", "poses")} in the sheet.")
  }
}
