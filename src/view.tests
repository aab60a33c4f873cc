// A Session runs the view with no terminal.
import ./sample { gecko }

// Returns the text on the screen after these keys are typed.
fn screen_after(typed: Str) -> Text {
  var studio = Studio.new(gecko()), session = ui.Session.new((80, 24))
  session.send_keys(typed)
  frame = session.render((edit provider) => with ui.View = edit provider { show(edit studio) })
  frame.text()
}

fn cursor_row(screen: Str) -> Size? { screen.lines().find_where(line => line.contains("┼")) }

test "the cursor moves, and the page scrolls to keep it in sight" {
  expect cursor_row(screen_after("\t ")) == 11
  expect cursor_row(screen_after("\t jj\x1b[B\x1b[B")) == 12
  expect cursor_row(screen_after("K".repeat(30))) == 0
}

test "f brings the puppet back into sight" {
  expect screen_after("").contains("◆")
  expect not screen_after("L".repeat(20)).contains("◆")
  expect screen_after("L".repeat(20) + "f").contains("◆")
}
