// Mirroring the pose, in the Pose tool, and saying how that went.
part of studio

fn Studio.mirror(edit self) {
  // She's warned just when the pose that she gets isn't a true mirror.
  claim @message.starts_with("Mirrored the pose, but ")
    == not mirrors_exactly(@puppet().pose, (old self).puppet().pose, @puppet().skeleton)

  if @puppet().bone_count() == 0 { return @say("There are no bones yet.") }
  var report = MirrorReport {}
  @change_pose(puppet => report = puppet.mirror())
  @say(mirroring_message(report, @puppet().skeleton))
}

fn mirroring_message(report: MirrorReport, skeleton: Skeleton) -> Text {
  claim result.starts_with("Mirrored the pose, but ") == not report.stopped_short.is_empty() by {
    // The "b" of "but" tells it from the other messages.
    prove if result.starts_with("Mirrored the pose, but ") { result[19] == 'b' }
  }

  match report.stopped_short {
    [] if report.twin_pairs == 0 =>
      `Mirrored the pose. Name bones like "left arm" and "right arm" to swap them.`
    [] => "Mirrored the pose, with {report.twin_pairs.with_noun("pair")} of twins."
    [bone] => "Mirrored the pose, but a bone stopped at its limit: {skeleton.bones[bone].name}."
    several => "Mirrored the pose, but {several.size} bones stopped at their limits."
  }
}
