// A Session runs the view with no terminal.
import ./sample { gecko }

type Tester { studio: Studio, session: ui.Session }

fn Tester.new(size: (Int, Int) = (80, 24)) -> Tester {
  Tester { studio: Studio.new(gecko()), session: ui.Session.new(size) }
}

// Returns the text on the screen after these keys are typed.
fn Tester.type_keys(edit self, typed: Str) -> Text {
  @session.send_keys(typed)
  @session.render((edit provider) => with ui.View = edit provider { show(edit @studio) }).text()
}

fn screen_after(typed: Str) -> Text {
  var tester = Tester.new()
  tester.type_keys(typed)
}

// What a terminal sends when the left button is dragged between two cells, counted from 1.
fn drag(from: (Int, Int), to: (Int, Int)) -> Text {
  "\x1b[<0;{from.0};{from.1}M\x1b[<32;{to.0};{to.1}M\x1b[<0;{to.0};{to.1}m"
}

fn cursor_row(screen: Str) -> Size? {
  screen.lines().find_where(line => line.contains("┼") or line.contains("╋"))
}

test "the cursor moves, and the page scrolls to keep it in sight" {
  expect cursor_row(screen_after("\t ")) == 11
  expect cursor_row(screen_after("\t jj\x1b[B\x1b[B")) == 13
  expect cursor_row(screen_after("K".repeat(30))) == 1
}

test "f brings the puppet back into sight" {
  expect screen_after("").contains("◆")
  expect not screen_after("L".repeat(20)).contains("◆")
  expect screen_after("L".repeat(20) + "f").contains("◆")
}

test "the panel has the selected bone's numbers" {
  screen = screen_after("..")
  for text in ["right finger", "67.1", "-60° to 60°", " 10°", "rest pose"] {
    expect screen.contains(text)
  }
}

test "the mouse drags the tail, and the cursor ends under it" {
  var tester = Tester.new()
  screen = tester.type_keys(drag((5, 12), (12, 5)))
  expect screen.contains("tail 4") and screen.lines()[4].char_list()[11] == '┼'
  expect (tester.studio.figure().joint(:tip(7)) - tester.studio.cursor).length() < 1.0
}

test "a pinch is marked" {
  expect not screen_after("").contains("×") and screen_after("KKK").contains("×")
}

test "the Paint tool lists the nearest point's weights" {
  screen = screen_after("4Kh")
  expect screen.lines().any(line => line.contains("Tied point") and line.contains("100%"))
  expect screen.contains("right forearm")
}

test "the sheet shows the page that has the selected pose" {
  expect screen_after("5").contains("The sheet is empty")
  seven = "a".repeat(7) + "5"
  expect screen_after(seven).contains("▶ pose 7") and not screen_after(seven).contains("pose 6")
  expect screen_after(seven + "k").contains("▶ pose 4")
    and screen_after(seven + "k").contains("pose 1")
  expect screen_after(seven + "k" + drag((28, 5), (28, 5))).contains("▶ pose 2")
}
