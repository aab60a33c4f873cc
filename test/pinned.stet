// Poses a large puppet with ten pins in the built program. It times each key, and checks the pins
// in what's saved.
import io
import settings
import ./player { Player }
import /src/geometry { Spot, spot }
import /src/puppet { Puppet }
import /src/skeleton { Joint }
import /src/storage

// The processor's time is measured, since other scripts may be running.
const max_time_per_key = 250ms

// It has 4,000 points, and 100 bones in a spine and ten legs, whose feet are pinned. The end of the
// spine is its last bone, so that's the one that is held at the start.
fn centipede(leg_size: Int) -> Puppet {
  var puppet = Puppet.blank(), corners = List<Spot>(), end: Joint = :root
  spine_size = 100 - 10 * leg_size
  puppet.move_joint(:root, spot(-700, 0))
  for bone in 0..spine_size {
    x = 1400 * (bone + 1) / spine_size - 700
    puppet.add_bone("spine {bone + 1}", end, spot(x, 0))
    end = :tip(puppet.bone_count() - 1)
    if bone % (spine_size / 10) != spine_size / 20 { continue }
    var leg_end = end
    for part in 1..=leg_size {
      side = if puppet.pins.size % 2 == 0 { 1 } else { -1 }
      puppet.add_bone("leg", leg_end, spot(x + 20 * (part % 2), side * 200 * part / leg_size))
      leg_end = :tip(puppet.bone_count() - 1)
    }

    puppet.toggle_pin(puppet.bone_count() - 1)
  }

  for i in 0..501 { corners.push(spot(3 * i - 750, -20 - 40 * (i % 2))) }
  for i in 0..499 { corners.push(spot(747 - 3 * i, 20 + 40 * (i % 2))) }
  puppet.set_corners(corners)
  if (puppet.skin.size, puppet.bone_count(), puppet.pins.size) != (4000, 100, 10) {
    panic("it's the wrong size")
  }

  puppet
}

// Returns how long the slowest key took. A question follows each, to show when it has been
// answered.
fn play(edit player: Player, keys: Str) -> Duration {
  var slowest = 0s
  for key in keys.chars {
    before = player.processor_time()
    player.press("{key}q", "aren't saved")
    slowest = max(slowest, player.processor_time() - before)
    player.press_until("\x1b", "the stage", screen => not screen.contains("aren't saved"))
  }

  slowest
}

fn measure(leg_size: Int) {
  puppet = centipede(leg_size)
  folder: Path = "./legs-{leg_size}"
  io.make_folders(folder)
  io.save("{folder}/puppet.json", storage.encode(puppet))
  var player = Player.start(folder)
  player.press("aL", "Out of reach")

  // The tail is pulled, then the root is carried, and then the first bone is turned. Last,
  // the pose is mirrored, and undoing that has to put every pin back.
  slowest = play(edit player, "JJJJHHHHHHKKKKKKKK\tlJJJJHHHH\t..,,,,mu")
  Console.print("with legs of {leg_size} bones, the slowest key took {slowest}")
  if slowest > max_time_per_key { panic("a key took {slowest}") }

  // Opening it checks that each pin is within a unit of its joint.
  player.press("s", "Saved puppet.json and sheet.svg")
  saved = storage.decode(io.read("{folder}/puppet.json"))
  if saved.pins != puppet.pins { panic("a pin has moved") }
  if saved.pose.angles.count(angle => angle != 0) < 10 { panic("it has hardly bent") }
  player.quit()
}

fn main() {
  if not io.exists("/proc/self/stat") {
    skip_file = settings.path("SKIP_FILE") else panic("SKIP_FILE isn't set")
    return io.save(skip_file, "The processor's time is read from /proc.")
  }

  for leg_size in [1, 5] { measure(leg_size) }
}
