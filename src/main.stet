// bones [FOLDER]
//
// A studio for flat puppets, on the terminal.
import cli
import io
import screen_io { ScreenIo }
import tasks
import terminal
import extra/term_ui as ui
import ./app { App }
import ./storage
import ./view

// Draw a flat creature, lay bones inside it, and pose it.
data Options {
  folder: cli.File?,  // where the puppet is kept, which is ./puppet if this is left out
}

Options is cli.Cli { folder as "FOLDER" }

// How long the program has to finish after a signal such as SIGTERM. Any limit could cut off the
// rescue of her work, on a slow enough machine.
const time_to_stop = forever

// Takes over the terminal, runs the view until it ends, and then puts the terminal back.
fn run_on_screen(edit app: App, folder: Path) -> ui.Ending {
  (ending, received) = terminal.full_screen(time_to_stop, screen => with ScreenIo = screen.io() {
    ui.run(edit app, (edit draft, edit provider) => with ui.View = edit provider {
      // After a signal, the keys that are still waiting find no view, and so are dropped.
      if tasks.yield_now() { view.show(edit draft, folder) }
    })
  })

  // If a signal stopped the program, it exits by that signal once main has returned.
  if received is some(signal) { Signals.exit_with_signal(signal) }
  ending
}

fn main() -> u8 {
  options = cli.read<Options>("bones") catch e { return cli.report(e) }
  folder: Path = if options.folder is some(named) { named.path() } else { "puppet" }
  var app = App.open(folder) catch e {
    return match e {
      io.Error(error) => io.report(1, "bones: {error}")
      storage.Damaged(damage) => io.report(1, "bones: puppet.json is damaged: {damage.reason}")
    }
  }

  var exit_code: u8 = 130  // as a shell reports Ctrl-C
  {
    if run_on_screen(edit app, folder) is :quit { return 0 }
  } catch e {
    exit_code = io.report(1, "bones: can't use the terminal: {e}")
  }

  if app.has_changes() {
    spare = storage.rescue(folder, app.studio.puppet()) catch e {
      return io.report(1, "bones: your unsaved changes are lost: {e}")
    }

    Log.line("bones: your unsaved changes are in {spare.display()}")
  }

  exit_code
}
