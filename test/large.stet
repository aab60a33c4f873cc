// Draws a centipede of 1,000 corners and 100 bones in the built program, works on it, and checks
// the rules on what's saved. It reads the file with types of its own, which refuse nothing.
import json { Json }
import ./player { Player }

data Spot { x: Int, y: Int }
data Limits { least: Int, most: Int }
data Bone { limits: Limits }
data Skeleton { bones: List<Bone> }
data Weights { percents: List<Int> }
data SkinPoint { at: Spot, weights: Weights, is_painted: Bool }
data Pose { angles: List<Int> }
data KeptPose { pose: Pose }

data Saved {
  corners: List<Spot>,
  skeleton: Skeleton,
  skin: List<SkinPoint>,
  pose: Pose,
  sheet: List<KeptPose>,
}

Saved is Json

fn check(is_true: Bool, rule: Str) {
  if not is_true { panic("it isn't so that {rule}") }
}

fn checked(file: Str, bone_count: Int) -> Saved {
  saved = json.decode<Saved>(file)
  bones = saved.skeleton.bones
  check(saved.corners.size == 1000 and bones.size == bone_count, "every corner and bone is there")
  spots = Set.of(saved.skin.map(point => point.at))
  check(saved.corners.all(corner => spots.has(corner)), "the skin follows the corners")
  for point in saved.skin {
    percents = point.weights.percents
    check(percents.size == bone_count and percents.sum() == 100, "influences add up to 100%")
    check(percents.all(percent => percent >= 0), "no influence is negative")
  }

  for pose in [saved.pose] + saved.sheet.map(kept => kept.pose) {
    check(pose.angles.size == bone_count, "a pose has an angle for each bone")
    for index, angle in pose.angles {
      check(bones[index].limits.least <= angle <= bones[index].limits.most, "joints keep to limits")
    }
  }

  saved
}

// It has 125 legs on each side, and a spine of 100 bones. At this zoom a step is 3 units.
fn draw_centipede(edit player: Player) -> Text {
  _ = player.save_after("N++++++" + "H".repeat(50) + "K" + " KK ll JJ ll".repeat(125))
  _ = player.save_after("hhJJ" + " JJ hh KK hh".repeat(125))
  player.save_after("2llK " + "L ".repeat(100))
}

fn main() {
  var player = Player.start()
  player.press("", "right finger")
  drawn = draw_centipede(edit player)
  _ = checked(drawn, 100)

  // The tail is pulled out of reach, and then curled back.
  player.press("3" + "L".repeat(5), "Out of reach")
  curled = checked(player.save_after("K".repeat(10) + "H".repeat(20)), 100)
  check(curled.pose.angles.count(angle => angle != 0) > 10, "a pull bends the spine")
  mirrored = checked(player.save_after("m"), 100)
  check(mirrored.pose.angles == curled.pose.angles.map(angle => -angle), "m curls it the other way")
  check(Saved { ..mirrored, pose: curled.pose } == curled, "m changes only the pose")
  check(checked(player.save_after("u"), 100) == curled, "undo takes m back")
  check(player.save_after("r") == drawn, "the rest pose restores the drawing")

  // The pose is brought back and kept, the tail is painted, and the first corner is moved.
  worked_on = player.save_after("ua4]]]]xx1\t\rkk\r")
  whole = checked(worked_on, 100)
  check(whole.sheet.map(kept => kept.pose) == [curled.pose], "the pose is in the sheet")
  check(whole.corners != curled.corners, "a corner can be moved")
  painted = whole.skin.filter(point => point.is_painted).map(point => point.at)
  check(not painted.is_empty(), "the tail takes paint")

  // Tab goes round to the root, and on to the 51st bone.
  halved = checked(player.save_after("2" + "\t".repeat(52) + "x"), 50)
  check(halved.pose.angles == curled.pose.angles[..50], "the other bones keep their angles")
  for point in halved.skin {
    check(point.is_painted == painted.has(point.at), "paint stays where it was")
    if point.is_painted {
      check(point.weights.percents[49] == 100, "paint passes to the parent")
    }
  }

  check(player.save_after("u") == worked_on, "undo brings the bones back")
  player.press("u".repeat(1200), "There's nothing to undo.")
  check(json.decode<Saved>(player.save_after("")).corners.size == 110, "the gecko is back")
  player.press("U".repeat(1200), "There's nothing to redo.")

  // That has redone the N, so the centipede is a new creature again, and the gecko is what's saved.
  check(player.save_after("u", is_asked: true) == worked_on, "redo passes through every step")
  player.quit()

  var again = Player.start()
  again.press("", "bone 100")
  check(again.save_after("a") != worked_on, "a puppet that's opened can be changed")
  check(again.save_after("u") == worked_on, "what's saved is what's opened")
  again.quit()
}
