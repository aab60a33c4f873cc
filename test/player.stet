// Runs the built program, PROGRAM, on a terminal of its own, for the scripts in this folder.
import exec
import io
import net
import settings
import tasks
import unix { SignalKind }
import extra/tui
import /src/puppet { Puppet }
import /src/storage

// The program is stuck if it draws nothing for this long. It handles all the keys that have arrived
// before it draws, and a script may send hundreds at once.
const patience = 120s

// `screen` is a terminal emulator, on which the program's output is played.
pub type Player { child: exec.Child, screen: tui.Pane, folder: Path }

pub fn Player.start(folder: Path? = none) -> Player {
  program = settings.program("PROGRAM") else panic("PROGRAM isn't set")
  options = exec.Start {
    input: :terminal,
    output: :terminal,
    rows: 24,
    columns: 80,
    input_permit: exec.any_input(),
  }

  command: exec.Command = if folder is some(named) {
    "{program} {exec.any_argument(named)}"
  } else {
    program
  }

  :started(child) = exec.start(command, options) else panic("it didn't start")
  Player { child, screen: tui.Pane.new(80, 24, 0), folder: folder else "puppet" }
}

// Saves the puppet in the folder, and starts the program on it.
pub fn Player.start_on(puppet: Puppet, folder: Path) -> Player {
  io.make_folders(folder)
  io.save("{folder}/puppet.json", storage.encode(puppet))
  Player.start(folder)
}

fn Player.terminal(self) -> net.ConnId {
  Exec.stream(@child, :input) else panic("it has no terminal")
}

// Types the keys, and waits for the screen to show the text.
pub fn Player.press(edit self, keys: Str, expected: Str) {
  @press_until(keys, expected, screen => screen.contains(expected))
}

pub fn Player.press_until(edit self, keys: Str, expected: Str, is_done: fn(Str) -> Bool) {
  terminal = @terminal()
  terminal.add(keys.bytes)
  while not is_done(@screen.frame(0).text()) {
    output = tasks.limit_waits(patience, () => terminal.next()) catch _ { none }
    _ = @screen.push(output else panic("it didn't show {expected}, but {@screen.frame(0).text()}"))
  }
}

// Types the keys, saves the puppet, and returns the file. The keys have to leave unsaved changes
// unless `may_be_unchanged`, and `is_asked` says that saving has to ask about a new creature.
pub fn Player.save_after(
  edit self,
  keys: Str,
  may_be_unchanged: Bool = false,
  is_asked: Bool = false,
) -> Text {
  // A frame arrives in pieces, so the last save's message may still be under the new title.
  @press_until(keys, "a change", screen => {
    (may_be_unchanged or screen.contains("(unsaved)")) and not screen.contains("Saved")
  })

  if is_asked { @press("s", "This new creature will replace") }
  @press(if is_asked { "y" } else { "s" }, "Saved puppet.json and sheet.svg")
  io.read_text("{@folder}/puppet.json")
}

// Types the keys, and doesn't wait.
pub fn Player.send(self, keys: Str) { @terminal().add(keys.bytes) }

pub fn Player.signal(self, kind: SignalKind) { _ = Exec.signal(@child, kind, false) }

// Presses Ctrl-C, unless the terminal has been closed at either end.
pub fn Player.interrupt(self) {
  terminal = Exec.stream(@child, :input) else return
  terminal.add("\x03".bytes) catch _ {}
}

pub fn Player.close_terminal(self) {
  if Exec.stream(@child, :input) is some(terminal) { Net.close(terminal.into_owner()) }
}

// Waits this long at most, and reads the terminal meanwhile.
pub fn Player.wait_for_end(self, limit: Duration) -> exec.StopResult {
  terminal = Exec.stream(@child, :input)
  tasks.cancel_when(
    () => tasks.limit_waits(limit, () => exec.wait_for_end(@child)),
    () => {
      if terminal is some(open) {
        while (open.next() catch _ { none }) is not none {}
      }

      _ = tasks.sleep(forever)
    },
  )
}

// The most memory that the program has held so far, in bytes. Only Linux says.
pub fn Player.peak_memory(self) -> Int {
  status = io.read_text("/proc/{Exec.pid(@child)}/status")
  line = status.lines().first_where(each => each.starts_with("VmHWM:")) else panic("it has no peak")
  1024 * (line.words().get(1)?.to_int() else panic("the peak isn't a number"))
}

// How long the program has spent running so far. Only Linux says, in hundredths of a second.
pub fn Player.processor_time(self) -> Duration {
  stat = io.read_text("/proc/{Exec.pid(@child)}/stat")
  fields = (stat.cut_last(')').1 else panic("it has no name")).words().list()
  ticks = fields[11..13].sum(field => field.to_int() else panic("a time isn't a number"))
  Duration.from_ms(10 * ticks)
}

pub fn Player.quit(take self) {
  terminal = @terminal()
  terminal.add("q".bytes)

  // Read to the end, since it can't end while the terminal's buffer is full.
  while tasks.limit_waits(patience, () => terminal.next()) is not none {}
  if not exec.wait_for_end(@child) is :exited(0) { panic("it didn't end cleanly") }
}
