// Measures what steps to undo add to the built program's peak memory, and checks that undo and redo
// still pass through them.
import io
import settings
import tasks
import ./creatures { caterpillar }
import ./player { Player }
import /src/puppet { Puppet }
import /src/sample { gecko }
import /src/storage

// Each step is made by the next of `keys`, going round, once `first` has been typed.
data Work { name: Text, first: Text, keys: List<Text>, step_count: Size = 100 }

// Every kind of step that doesn't tie the skin again. The `f` ends a drag, and clears the message.
const every_kind: List<Work> = [
  Work { name: "turns", first: "", keys: [".", ","], step_count: 500 },
  Work { name: "pulls", first: "", keys: ["hf", "lf"] },
  Work { name: "limits", first: "", keys: ["[", "]"] },
  Work { name: "pins", first: "", keys: ["p", "P"] },
  Work { name: "mirrorings", first: ".", keys: ["m"] },
  Work { name: "names", first: "", keys: ["na\rf", "nb\rf"] },
  Work { name: "changes to the sheet", first: "5", keys: ["a", "x"] },
  Work { name: "dabs", first: "4\t", keys: [" ", "x"], step_count: 500 },
]

fn measure(puppet: Puppet, work: Work, max_bytes_per_step: Int) {
  var player = Player.start_on(puppet, "./{work.name}")
  before = player.save_after(work.first, may_be_unchanged: true)
  peak_before = player.peak_memory()
  step_count = work.step_count
  steps = List.filled_by(step_count, step => work.keys[step % work.keys.size])
  after = player.save_after(steps.join(""), may_be_unchanged: true)
  added = player.peak_memory() - peak_before
  report = "with {puppet.skin.size} points, {step_count} {work.name} added {added / 1_000_000} MB"
  Console.print(report)
  if added >= step_count * max_bytes_per_step { panic("{report}") }

  if player.save_after("u".repeat(step_count - 1), may_be_unchanged: true) == before {
    panic("a step is missing")
  }

  if player.save_after("u", may_be_unchanged: true) != before {
    panic("undo didn't give the puppet from before")
  }

  if player.save_after("U".repeat(step_count), may_be_unchanged: true) != after {
    panic("redo gave another puppet")
  }

  player.quit()
}

fn main() {
  if not io.exists("/proc/self/status") {
    skip_file = settings.path("SKIP_FILE") else panic("SKIP_FILE isn't set")
    return io.save(skip_file, "Peak memory is read from /proc.")
  }

  // 500 steps have to add under 12 MB on the gecko, and under 100 MB on the caterpillar.
  for (puppet, max_bytes_per_step) in [(gecko(), 24_000), (caterpillar(), 200_000)] {
    _ = tasks.map(every_kind, work => measure(puppet, work, max_bytes_per_step))
  }
}
