// bones [FOLDER]
//
// A studio for flat puppets, on the terminal.
import cli
import io
import screen_io { ScreenIo }
import sockets
import tasks
import terminal
import unix { SignalKind }
import extra/term_ui as ui
import ./app { App }
import ./storage
import ./view

// Draw a flat creature, lay bones inside it, and pose it.
data Options {
  folder: cli.File?,  // where the puppet is kept, which is ./puppet if this is left out
}

Options is cli.Cli { folder as "FOLDER" }

const stop_signals: List<SignalKind> = [:hup, :int, :quit, :term]

// How long the program has to finish after a signal such as SIGTERM. Any limit could cut off the
// rescue of her work, on a slow enough machine.
const time_to_stop = forever

// Runs the view until she quits, or something stops it.
fn run_view(edit app: App, folder: Path) -> ui.Ending {
  ui.run(edit app, (edit draft, edit provider) => with ui.View = edit provider {
    // After a signal, the keys that are still waiting find no view, and so are dropped.
    if tasks.yield_now() { view.show(edit draft, folder) }
  })
}

// Keeps any unsaved changes, says where, and returns the exit code.
fn rescue_changes(app: App, folder: Path) -> u8 {
  if app.has_changes() {
    spare = tasks.uncanceled(
      time_to_stop,
      () => storage.rescue(folder, app.studio.puppet()),
    ) catch e {
      return io.report(1, "bones: your unsaved changes are lost: {e}")
    }

    Log.line("bones: your unsaved changes are in {spare.display()}")
  }

  130  // as a shell reports Ctrl-C
}

// Takes over the terminal, and puts it back once her work is safe. Returns the exit code.
fn run_on_screen(edit app: App, folder: Path) -> u8 {
  ((exit_code, interrupt), received) = terminal.full_screen(time_to_stop, screen => {
    // `full_screen` ends the program at once if SIGINT follows another signal. So that one is kept
    // from it, and stops the view from here.
    sockets.ignore_signals([:int], () => sockets.receive_signals([:int], interrupts => {
      (ending, signal) = tasks.race(
        () => with ScreenIo = screen.io() { run_view(edit app, folder) },
        () => interrupts.next(),
      )

      (if ending is :quit { u8(0) } else { rescue_changes(app, folder) }, signal)
    }))
  })

  // If a signal stopped the program, it exits by that signal once main has returned.
  if (received else interrupt) is some(signal) { Signals.exit_with_signal(signal) }
  exit_code
}

fn main() -> u8 {
  options = cli.read<Options>("bones") catch e { return cli.report(e) }
  folder: Path = if options.folder is some(named) { named.path() } else { "puppet" }
  var app = App.open(folder) catch e {
    return match e {
      io.Error(error) => io.report(1, "bones: {error}")
      storage.Damaged(damage) => io.report(1, "bones: puppet.json is damaged: {damage.reason}")
    }
  }

  // Where her changes went is only shown once the screen has closed, and then Ctrl-C is a signal.
  sockets.ignore_signals(stop_signals, () => run_on_screen(edit app, folder)) catch e {
    io.report(1, "bones: can't use the terminal: {e}")
  }
}
