// Poses a large puppet with ten pins in the built program. It times each key, and checks the pins
// in what's saved.
import io
import settings
import ./creatures { centipede }
import ./player { Player }
import /src/storage

// The processor's time is measured, since other scripts may be running.
const max_time_per_key = 250ms

// Returns how long the slowest key took. A question follows each, to show when it has been
// answered.
fn play(edit player: Player, keys: Str) -> Duration {
  var slowest = 0s
  for key in keys.chars {
    before = player.processor_time()
    player.press("{key}q", "aren't saved")
    slowest = max(slowest, player.processor_time() - before)
    player.press_until("\x1b", "the stage", screen => not screen.contains("aren't saved"))
  }

  slowest
}

fn measure(leg_size: Int) {
  puppet = centipede(leg_size)
  folder: Path = "./legs-{leg_size}"
  var player = Player.start_on(puppet, folder)
  player.press("aL", "Out of reach")

  // The tail is pulled, then the root is carried, and then the first bone is turned. Last,
  // the pose is mirrored, and undoing that has to put every pin back.
  slowest = play(edit player, "JJJJHHHHHHKKKKKKKK\tlJJJJHHHH\t..,,,,mu")
  Console.print("with legs of {leg_size} bones, the slowest key took {slowest}")
  if slowest > max_time_per_key { panic("a key took {slowest}") }

  // Opening it checks that each pin is within a unit of its joint.
  player.press("s", "Saved puppet.json and sheet.svg")
  saved = storage.decode(io.read("{folder}/puppet.json"))
  if saved.pins != puppet.pins { panic("a pin has moved") }
  if saved.pose.angles.count(angle => angle != 0) < 10 { panic("it has hardly bent") }
  player.quit()
}

fn main() {
  if not io.exists("/proc/self/stat") {
    skip_file = settings.path("SKIP_FILE") else panic("SKIP_FILE isn't set")
    return io.save(skip_file, "The processor's time is read from /proc.")
  }

  for leg_size in [1, 5] { measure(leg_size) }
}
