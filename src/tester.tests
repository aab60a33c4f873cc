// Runs the view with no terminal, for the tests that type at it. Its folder is "puppet".
import extra/term_ui as ui
import ./app { App }
import ./puppet { Puppet }
import ./sample { gecko }
import ./view

pub data Tester { app: App, session: ui.Session }

pub fn Tester.new(size: (Int, Int) = (80, 24), take puppet: Puppet = gecko()) -> Tester {
  Tester { app: App.new(puppet), session: ui.Session.new(size) }
}

// Starts on what's saved in the folder, as the program does.
pub fn Tester.open(size: (Int, Int)) -> Tester {
  Tester { app: App.open("puppet"), session: ui.Session.new(size) }
}

// Returns the text on the screen after these keys are typed.
pub fn Tester.type_keys(edit self, typed: Str) -> Text {
  @session.send_keys(typed)
  @session
    .render((edit provider) => with ui.View = edit provider { view.show(edit @app, "puppet") })
    .text()
}
