import system { FakeDisk }
import ./geometry { Point, point }
import ./helpers { sleeve }
import ./plain_figure
import ./sample { gecko }
import ./skeleton { Angle }
import ./skin
import ./tester { Tester }

with Fs, Disk, FileInfo, FileControl = FakeDisk.new()

fn screen_after(typed: Str) -> Text {
  var tester = Tester.new()
  tester.type_keys(typed)
}

// What a terminal sends for the left button. Cells are counted from 1.
fn press_at(cell: (Int, Int)) -> Text { "\x1b[<0;{cell.0};{cell.1}M" }

fn move_through(cells: [(Int, Int)]) -> Text {
  cells.map(cell => "\x1b[<32;{cell.0};{cell.1}M").join("")
}

fn let_go_at(cell: (Int, Int)) -> Text { "\x1b[<0;{cell.0};{cell.1}m" }

fn stroke(cells: [(Int, Int)]) -> Text {
  press_at(cells[0]) + move_through(cells[1..]) + let_go_at(cells[cells.size - 1])
}

fn drag(from: (Int, Int), to: (Int, Int)) -> Text { stroke([from, to]) }

fn click(cell: (Int, Int)) -> Text { stroke([cell]) }

fn cursor_row(screen: Str) -> Size? {
  screen.lines().find_where(line => line.contains("┼") or line.contains("╋"))
}

test "the cursor moves, and the page scrolls to keep it in sight" {
  expect cursor_row(screen_after("\t ")) == 11
  expect cursor_row(screen_after("\t jj\x1b[B\x1b[B")) == 13
  expect cursor_row(screen_after("K".repeat(30))) == 1
}

test "f brings the puppet back into sight" {
  expect screen_after("").contains("◆")
  expect not screen_after("L".repeat(20)).contains("◆")
  expect screen_after("L".repeat(20) + "f").contains("◆")
}

test "the panel has the selected bone's numbers" {
  screen = screen_after("..")
  for text in ["right finger", "67.1", "-60° to 60°", " 10°", "rest pose"] {
    expect screen.contains(text)
  }
}

test "the mouse drags the tail, and the cursor ends under it" {
  var tester = Tester.new()
  screen = tester.type_keys(drag((5, 12), (12, 5)))
  expect screen.contains("tail 4") and screen.lines()[4].char_list()[11] == '┼'
  expect (tester.app.studio.figure().joint(:tip(7)) - tester.app.studio.cursor).length() < 1.0
}

test "a click on a tool's name that slips onto the stage only chooses the tool" {
  (column, tool) = each((5, Tool.outline), (24, Tool.pose))
  var tester = Tester.new()
  _ = tester.type_keys(drag((column, 1), (column, 2)))
  expect tester.app.studio.tool == tool and tester.app.studio.puppet().corners.size == 110
  expect tester.app.studio.puppet().pose.is_rest()
  expect tester.type_keys("u").contains("There's nothing to undo.")
}

test "a mouse drag that comes in from the panel leaves the pull before it" {
  var tester = Tester.new()
  _ = tester.type_keys("KK")
  pulled = copy tester.app.studio.puppet()
  _ = tester.type_keys(stroke([(70, 10), (50, 10), (40, 10)]))
  expect tester.app.studio.puppet() == pulled
  _ = tester.type_keys("u")
  expect tester.app.studio.puppet() == gecko()
}

test "a mouse drag that's let go over the panel drops the joint" {
  var tester = Tester.new()
  _ = tester.type_keys(stroke([(45, 18), (40, 15), (70, 15)]))
  pulled = copy tester.app.studio.puppet()
  _ = tester.type_keys("KK")
  expect pulled != gecko() and tester.app.studio.puppet() == pulled
}

test "a stroke that's let go over the panel isn't undone with the next" {
  var tester = Tester.new()
  _ = tester.type_keys("N" + stroke([(40, 5), (40, 15), (70, 15)]) + drag((30, 5), (20, 5)) + "u")
  expect tester.app.studio.puppet().corners.size == 3
}

test "a right click doesn't drop the corner that's being dragged" {
  var tester = Tester.new()
  _ = tester.type_keys("1\x1b[<0;5;12M\x1b[<32;5;10M\x1b[<2;5;10M\x1b[<2;5;10m\x1b[<32;5;3M")
  expect tester.app.studio.puppet().corners.size == gecko().corners.size
}

// Cells on the stage, the panel, the title and the legend.
const places_on_screen = [(20, 11), (70, 5), (70, 1), (20, 24)]

// This runs along the sleeve and past its elbow, so that it draws, pulls or paints.
const path_on_stage: List<(Int, Int)> = [(12, 10), (28, 10), (30, 14)]

test "wherever the mouse is pressed and let go, the next drag is undone by itself" {
  var tester = Tester.new(puppet: sleeve())
  (from, to) = (each(places_on_screen), each(places_on_screen))
  _ = tester.type_keys(each("1", "3", "4") + stroke([from] + path_on_stage + [to]))
  before = copy tester.app.studio.puppet()
  _ = tester.type_keys(each("KH", stroke([(70, 5), (26, 14), (24, 7)]), drag((26, 14), (24, 7))))
  if tester.app.studio.puppet() != before { _ = tester.type_keys("u") }
  expect tester.app.studio.puppet() == before
}

// Cells on each tool's name, the title, the panel, the message and the legend.
const places_off_stage: List<(Int, Int)> = [
  (5, 1),
  (15, 1),
  (24, 1),
  (33, 1),
  (42, 1),
  (70, 1),
  (57, 11),
  (20, 23),
  (20, 24),
]

// Types `before`, which ends with a press, and then `meanwhile`, with and without a drag after it.
fn expect_drag_to_do_nothing(before: Str, meanwhile: Str) {
  var still = Tester.new(puppet: sleeve()), slipped = Tester.new(puppet: sleeve())
  screen = still.type_keys(before + meanwhile)
  expect slipped.type_keys(before + meanwhile + move_through(path_on_stage) + let_go_at((30, 14)))
    == screen
  expect slipped.app.studio == still.app.studio
}

test "a drag that begins outside the stage does nothing, in any tool" {
  // A terminal may never say that the button was let go, if that was outside its window.
  earlier = each("", "K", click((20, 11)), press_at((20, 11)))
  expect_drag_to_do_nothing(
    each("1", "2", "3", "4") + earlier + press_at(each(places_off_stage)),
    "",
  )
}

test "a drag does nothing if it began on the sheet, or while a question hid the stage" {
  expect_drag_to_do_nothing(each("", press_at((20, 11))) + "a5" + press_at((10, 5)), each("1", "3"))
  expect_drag_to_do_nothing("n" + press_at(each((40, 12), (5, 5))), "\r")
}

test "a drag that begins on the stage goes on after it has left, or after a key" {
  var tester = Tester.new(puppet: sleeve())
  meanwhile = each(move_through([(70, 5), (20, 1), (20, 24)]), "+", "n\r", "\x1b[<64;20;11M")
  _ = tester.type_keys(press_at((50, 11)) + move_through([(45, 14)]) + meanwhile)
  before = copy tester.app.studio.puppet()
  screen = tester.type_keys(move_through([(35, 18)]))
  expect tester.app.studio.puppet().pose != before.pose
    and screen.lines()[17].char_list()[34] == '╋'
}

test "the mouse's other buttons make no difference to a drag" {
  (tool, button) = (each("1", "2", "3", "4"), each(1, 2))
  (start, rest) = ("{tool}\x1b[<0;19;11M\x1b[<32;28;10M", "\x1b[<32;30;14M\x1b[<0;30;14m")
  var plain = Tester.new(puppet: sleeve()), clicked = Tester.new(puppet: sleeve())
  _ = plain.type_keys(start + rest)
  _ = clicked.type_keys("{start}\x1b[<{button};28;10M\x1b[<{button};28;10m{rest}")
  expect plain.app.studio.puppet() != sleeve()
  expect clicked.app.studio.puppet() == plain.app.studio.puppet()
  _ = clicked.type_keys("u")
  expect clicked.app.studio.puppet() == sleeve()
}

test "what a click says is still showing once the button is up" {
  (typed, cell, said) = each(
    ("N LL JJ HH 2", (33, 14), "That's the root. Now place the other end of the first bone."),
    ("4", (2, 2), "Only the outline takes paint"),
  )
  var tester = Tester.new()
  expect tester.type_keys(typed + click(cell)).contains(said)
  expect not tester.type_keys(each("l", click((33, 1)))).contains(said)
}

test "a pull that's let go out of reach still says so" {
  expect screen_after(drag((5, 12), (1, 22))).contains("Out of reach, by")
}

test "a root that's clicked is taken back by u" {
  expect screen_after("N LL JJ HH 2" + click((33, 14)) + "u").contains("Took back the root.")
}

test "undoing a clicked root leaves a freehand outline" {
  var tester = Tester.new()
  _ = tester.type_keys("N" + stroke([(10, 5), (40, 5), (40, 18), (10, 18)]))
  drawn = copy tester.app.studio.puppet()
  expect drawn.corners.size == 4
  _ = tester.type_keys("2" + click((25, 12)))
  expect tester.app.studio.new_root is not none
  screen = tester.type_keys("u")
  expect tester.app.studio.puppet() == drawn and screen.contains("Took back the root.")

  // The cursor would hide a root that was still marked.
  expect not tester.type_keys("L").contains("◆")
}

// What's on the stage of an 80 by 24 screen, and the middle of each cell, in the stage's dots.
fn marks_on_stage(screen: Str) -> List<(Char, Point)> {
  var marks = List<(Char, Point)>()
  for row, line in screen.lines()[1..22] {
    for column, char in line.char_list().first_items(56) {
      if char != ' ' {
        marks.push((char, point(F64(2 * column + 1), F64(4 * row + 2))))
      }
    }
  }

  marks
}

test "the bones on the screen lie where the pose puts them" (angles: [Angle; 24]) {
  var puppet = gecko()
  puppet.set_corners([])
  for bone, angle in angles { puppet.turn(bone, angle) }

  // With the root in her hand, there's no fan of limits to draw.
  var tester = Tester.new(puppet: puppet)
  marks = marks_on_stage(tester.type_keys("\t"))
  lens = tester.app.studio.camera.lens(size_in_dots(56, 21))
  for joint in plain_figure.joints(puppet, puppet.pose) {
    at = lens.to_picture(joint)
    expect marks.any(
      ((char, middle)) => char is 'o' | '╋'
        and (middle.x - at.x).abs() < 1.01
        and (middle.y - at.y).abs() < 2.01
    )
  }

  // No dot is farther than this from the middle of its cell.
  slack = 2.25 / lens.scale
  bones = plain_figure.bones(puppet, puppet.pose)
  for (_, middle) in marks {
    expect bones.any(bone => bone.distance_to(lens.to_page(middle)) < slack)
  }

  for bone in bones {
    expect marks.any(
      ((_, middle)) => (lens.to_page(middle) - bone.from.mix(bone.to, 0.5)).length()
        < slack + 1.0 / lens.scale
    )
  }
}

test "a bone in the middle of a star isn't outside it, but one between its legs is" {
  var tester = Tester.new()
  _ = tester.type_keys("NKKK JJJJJJLL KKKKHHHHH LLLLLL JJJJHHHHH ")
  expect tester.app.studio.puppet().corners.map(corner => (corner.x, corner.y))
    == [(0, -180), (120, 180), (-180, -60), (180, -60), (-120, 180)]

  (typed, tip, outside) = each(("KK ", -120, "0"), ("JJ ", 120, "1"))
  screen = tester.type_keys("2LLKKK " + typed)
  expect tester.app.studio.figure().joints() == [point(0.0, 0.0), point(0.0, F64(tip))]
  expect screen.lines().any(line => line.contains("Bones outside") and line.ends_with(outside))
}

test "the Pose and Paint tools draw each pinned joint, and the others draw none" {
  (tool, count) = each(("3", 2), ("4", 2), ("1", 0), ("2", 0), ("a5", 0))
  expect screen_after("p\t\tp\t" + tool).count("■") == count
}

test "a pin is drawn where its joint is, even while that's held" {
  marks = marks_on_stage(screen_after(""))
  held = marks.filter(mark => mark.0 == '╋').map(mark => mark.1)
  pinned = marks_on_stage(screen_after(each("p", "p\t"))).filter(mark => mark.0 == '■')
  expect held.size == 1 and pinned.map(mark => mark.1) == held
  expect not screen_after(each("pp", "pP", "pu")).contains("■")
}

test "the Pose tool's panel counts the pins, and has room for all its numbers and keys" {
  (typed, count) = each(("", "0"), ("p\t\tp", "2"), ("p\t", "1"))
  screen = screen_after(typed)
  expect screen.lines().any(line => line.contains("Pinned joints") and line.ends_with(count))
  expect screen.contains("Pinched points") and screen.contains("q quit")
  expect screen.contains("p     pin or free it") and screen.contains("P     free all pins")
  for (_, help) in keys.legend(:pose) { expect screen.contains(help) }
}

test "a pin is an unsaved change" {
  expect screen_after("p").contains("(unsaved)") and not screen_after("P").contains("(unsaved)")
}

test "the panel lists m, which is an unsaved change unless nothing changed" {
  expect screen_after("").contains("m     mirror the pose")
  screen = screen_after("m")
  expect screen.contains("Mirrored the pose, with 8 pairs of twins.")
  expect screen.lines()[0] == screen_after("").lines()[0]
  expect screen_after("mu").contains("There's nothing to undo.")

  var bent = gecko()
  bent.turn(0, 100)
  var tester = Tester.new(puppet: bent)
  expect tester.type_keys("m").contains("(unsaved)")
  expect not tester.type_keys("u").contains("(unsaved)")
}

test "the whole of what m says fits on the screen" {
  expect screen_after("N2 L L 3m")
    .contains(`Mirrored the pose. Name bones like "left arm" and "right arm" to swap them.`)
  expect screen_after("]".repeat(12) + "\x1b[Z".repeat(8) + ".m")
    .contains("Mirrored the pose, but a bone stopped at its limit: right finger.")
}

test "m does nothing in the other tools" {
  typed = "KK" + each("1", "2", "4", "5")
  var plain = Tester.new(), pressed = Tester.new()
  expect pressed.type_keys(typed + "m") == plain.type_keys(typed) and pressed.app == plain.app
}

test "a pinch is marked" {
  expect not screen_after("").contains("×") and screen_after("KKK").contains("×")
}

test "the Paint tool lists the nearest point's weights" {
  screen = screen_after("4Kh")
  expect screen.lines().any(line => line.contains("Tied point") and line.contains("100%"))
  expect screen.contains("right forearm")
}

test "the sheet shows the page that has the selected pose" {
  expect screen_after("5").contains("The sheet is empty")
  seven = "a".repeat(7) + "5"
  expect screen_after(seven).contains("▶ pose 7") and not screen_after(seven).contains("pose 6")
  expect screen_after(seven + "k").contains("▶ pose 4")
    and screen_after(seven + "k").contains("pose 1")
  expect screen_after(seven + "k" + drag((28, 5), (28, 5))).contains("▶ pose 2")
}

test "bones and poses can be named, and the letters aren't taken as commands" {
  expect screen_after("n quick 12 \r").lines()[1].trim_end().ends_with("quick 12")
  expect screen_after("a5nwaving\r").contains("▶ waving")
  for typed in ["nclaw\ru", "n \r", "nclaw\x1b"] {
    expect screen_after(typed).contains("right finger")
  }

  expect screen_after("\tn").contains("Select a bone or a pose")
}

const command_keys = "12345  \r\thjklHJKLxxuUN+-f,.[]\{}rcabpPtm"

fn input_for(choice: u8, column: Int, row: Int) -> Text {
  if choice % 5 == 4 {
    return drag((column + 1, row + 1), (choice % 40 + 1, row / 2 + 2))
  }

  "{Char(command_keys[(choice + column) % command_keys.size])}"
}

test "no keys or clicks break the studio, and undo takes them all back" (
  steps: List<(u8, u8, u8)>,
  ends_with_root: Bool,
) {
  var tester = Tester.new((60, 16), sleeve())
  for (choice, column, row) in steps {
    _ = tester.type_keys(input_for(choice, column % 60, row % 16))
    puppet = tester.app.studio.puppet()
    expect puppet.pose.fits(puppet.skeleton) and puppet.passes_pin_check()
    expect puppet.skin.map(each => each.at) == skin.trace_outline(puppet.corners)
  }

  // Random keys seldom leave a root waiting.
  if ends_with_root { _ = tester.type_keys("N2 ") }
  last = copy tester.app.studio.puppet()

  // A waiting root isn't a step, so there will be no redo for it.
  if tester.app.studio.new_root is not none {
    expect tester.type_keys("u").contains("Took back the root.")
  }

  var undone = 0
  while not tester.type_keys("u").contains("nothing to undo") { undone += 1 }
  expect tester.app.studio.puppet() == sleeve()
  _ = tester.type_keys("U".repeat(undone))
  expect tester.app.studio.puppet() == last
}

test "every tool can be drawn on a screen of any size" (columns: u8, rows: u8) {
  var tester = Tester.new((Int(columns) / 2, Int(rows) / 6), sleeve())
  for typed in ["a", "1", "2", "4", "5", "n"] { _ = tester.type_keys(typed) }
}
