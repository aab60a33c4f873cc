// Measures what steps to undo add to the built program's peak memory, and checks that undo and redo
// still pass through them.
import io
import settings
import ./player { Player }

const step_count = 500
const megabyte = 1_000_000

// Each step is made by the next of `keys`, going round, once `first` has been typed.
data Work { name: Str, first: Str, keys: List<Str> }

// Types the keys, saves the puppet, and returns the file.
fn save_after(edit player: Player, keys: Str) -> Text {
  player.press_until(keys, "a change", screen => not screen.contains("Saved"))
  player.press("s", "Saved puppet.json and sheet.svg")
  io.read_text("puppet/puppet.json")
}

fn measure(work: Work, max_megabytes: Int) {
  var player = Player.start()
  before = save_after(edit player, work.first)
  peak_before = player.peak_memory()
  steps = List.filled_by(step_count, step => work.keys[step % work.keys.size])
  after = save_after(edit player, steps.join(""))
  added = (player.peak_memory() - peak_before) / megabyte
  Console.print("{work.name} added {added} MB")
  if added >= max_megabytes { panic("{work.name} added {added} MB") }

  if save_after(edit player, "u".repeat(step_count - 1)) == before { panic("a step is missing") }
  if save_after(edit player, "u") != before { panic("undo didn't give the puppet from before") }
  if save_after(edit player, "U".repeat(step_count)) != after { panic("redo gave another puppet") }
  player.quit()
}

fn main() {
  if not io.exists("/proc/self/status") {
    skip_file = settings.path("SKIP_FILE") else panic("SKIP_FILE isn't set")
    return io.save(skip_file, "Peak memory is read from /proc.")
  }

  kinds = [
    Work { name: "turns", first: "", keys: [".", ","] },
    Work { name: "dabs", first: "4\t", keys: [" ", "x"] },
  ]

  for work in kinds {
    io.remove("puppet/puppet.json")
    measure(work, max_megabytes: 12)
  }
}
