// Running on the terminal, in such a way that nothing that stops the program loses her work.
//
// Ctrl-C, a signal or a closed terminal sets off these steps, in this order:
// 1. The view ends. Ctrl-C is just a key, since the terminal is raw. The others cancel the view.
// 2. Unsaved changes are written, while the terminal is still raw.
// 3. The terminal is put back, and only then shows the line that says where the changes are.
// 4. Once main has returned, the program ends by the signal that stopped it, if one did.
//
// Three layers keep another signal from cutting that short. Each is a function here, and calls the
// next.
import screen_io { ScreenIo }
import sockets
import tasks
import terminal
import unix { SignalKind }
import extra/term_ui as ui
import ./app { App }
import ./storage
import ./view

pub const stop_signals: List<SignalKind> = [:hup, :int, :quit, :term]

// How long the program has to finish after a signal such as SIGTERM. Any limit could cut off the
// rescue of her work, on a slow enough machine.
const time_to_stop = forever

// 130 is what a shell reports for Ctrl-C. After a signal, the program ends by that, and no exit
// code is seen.
pub table Outcome          | exit_code: u8 {
  quit                     | 0
  stopped                  | 130
  stopped_and_lost_changes | 1
}

// The outer layer guards step 3. With the terminal put back, Ctrl-C is a signal again, and any
// signal would end the program before she had been told where her changes are. So they're ignored.
pub fn run_on_screen(edit app: App, folder: Path) -> Outcome {
  sockets.ignore_signals(stop_signals, () => run_full_screen(edit app, folder))
}

// The middle layer guards steps 1 and 2 against SIGHUP, SIGQUIT, SIGTERM and a closed terminal.
// `full_screen` catches them, and only cancels what it runs.
fn run_full_screen(edit app: App, folder: Path) -> Outcome {
  ((outcome, sigint), other_signal) =
    terminal.full_screen(time_to_stop, screen => run_with_sigint_held(edit app, folder, screen))
  if (other_signal else sigint) is some(signal) { Signals.exit_with_signal(signal) }
  outcome
}

// The inner layer guards steps 1 and 2 against SIGINT, at which `full_screen` would end the program
// at once if it followed another signal. So it's hidden from `full_screen`, and waited for here.
// Returns it too, if it stopped the view.
fn run_with_sigint_held(
  edit app: App,
  folder: Path,
  screen: terminal.Screen,
) -> (Outcome, SignalKind?) {
  sockets.ignore_signals([:int], () => sockets.receive_signals([:int], sigints => {
    (ending, sigint) = tasks.race(() => run_view(edit app, folder, screen), () => sigints.next())
    (finish(app, folder, ending), sigint)
  }))
}

// Runs the view until she quits, or something stops it.
fn run_view(edit app: App, folder: Path, screen: terminal.Screen) -> ui.Ending {
  with ScreenIo = screen.io() {
    ui.run(edit app, (edit draft, edit provider) => with ui.View = edit provider {
      // After a signal, the keys that are still waiting find no view, and so are dropped.
      if not has_been_stopped() { view.show(edit draft, folder) }
    })
  }
}

// A signal cancels the view's task, which runs on all the same. `yield_now` lets other tasks run,
// so that a signal that has just come is seen, and then returns false if this one is canceled.
fn has_been_stopped() -> Bool { not tasks.yield_now() }

fn finish(app: App, folder: Path, ending: ui.Ending) -> Outcome {
  if ending is :quit { return :quit }
  rescue_changes(app, folder) catch e {
    Log.line("bones: your unsaved changes are lost: {e}")
    return :stopped_and_lost_changes
  }

  :stopped
}

// Keeps any unsaved changes, and says where. A canceled task can't write without `uncanceled`.
fn rescue_changes(app: App, folder: Path) {
  if not app.has_changes() { return }
  spare = tasks.uncanceled(time_to_stop, () => storage.rescue(folder, app.studio.puppet()))
  Log.line("bones: your unsaved changes are in {spare.display()}")
}
