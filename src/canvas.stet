// A picture made of braille dots, two across and four down in each of the terminal's cells. The
// dots are about square, and a cell has one color for its dots and one behind them.
import extra/tui { Color, Frame, Style }
import ./geometry { Point, point }

pub data Rgb { red: u8, green: u8, blue: u8 }

pub fn rgb(red: u8, green: u8, blue: u8) -> Rgb { Rgb { red, green, blue } }

pub fn Rgb.color(self) -> Color { :rgb(@red, @green, @blue) }

// The color that's `part` of the way to `other`.
pub fn Rgb.mix(self, other: Rgb, part: F64) -> Rgb {
  rgb(
    mixed(@red, other.red, part),
    mixed(@green, other.green, part),
    mixed(@blue, other.blue, part),
  )
}

fn mixed(from: u8, to: u8, part: F64) -> u8 {
  u8((F64(from) + (F64(to) - F64(from)) * part).round().to_int_clamped(0, 255))
}

pub const paper = rgb(18, 20, 26)

// A cell shows its `mark` if it has one, and otherwise its dots.
data Cell { dots: u8 = 0, mark: Char? = none, ink: Rgb = paper, background: Rgb = paper }

// Unicode's bit for each dot of a braille character, by row and then column.
const dot_bits: [[u8; 2]; 4] = [[0x01, 0x08], [0x02, 0x10], [0x04, 0x20], [0x40, 0x80]]
const blank_braille: u32 = 0x2800

pub type Canvas { pub readonly columns: Size, pub readonly rows: Size, cells: List<Cell> }

pub fn Canvas.new(columns: Size, rows: Size) -> Canvas {
  Canvas { columns, rows, cells: List.filled(columns * rows, Cell {}) }
}

// The size in dots of so many cells.
pub fn size_in_dots(columns: Int, rows: Int) -> Point { point(F64(2 * columns), F64(4 * rows)) }

pub fn Canvas.size(self) -> Point { size_in_dots(@columns, @rows) }

// A dot's cell, and its bit in that cell.
data Dot { cell: Size, bit: u8 }

fn Canvas.dot_at(self, at: Point) -> Dot? {
  (x, y) = (try at.x.floor().to_int(), try at.y.floor().to_int())
  if not (0 <= x < 2 * @columns and 0 <= y < 4 * @rows) { return none }
  Dot { cell: y / 4 * @columns + x / 2, bit: dot_bits[y % 4][x % 2] }
}

// Cells are numbered along each row in turn.
pub fn Canvas.cell_at(self, at: Point) -> Size? { @dot_at(at)?.cell }

pub fn Canvas.set_background(edit self, cell: Size, color: Rgb) { @cells[cell].background = color }

pub fn Canvas.mark(edit self, at: Point, mark: Char, ink: Rgb) {
  dot = @dot_at(at) else return
  @cells[dot.cell].mark = mark
  @cells[dot.cell].ink = ink
}

pub fn Canvas.plot(edit self, at: Point, ink: Rgb) {
  dot = @dot_at(at) else return
  edit cell = @cells[dot.cell]
  cell.dots |= dot.bit
  if cell.mark is none { cell.ink = ink }
}

// Draws every dot of a line, or with a wider `spacing`, a dotted one.
pub fn Canvas.line(edit self, from: Point, to: Point, ink: Rgb, spacing: F64 = 1.0) {
  length = (to - from).max_abs_component()
  steps = (length / spacing).ceil().to_int_clamped(low: 1)
  for step in 0..=steps { @plot(from.mix(to, F64(step) / F64(steps)), ink) }
}

fn Cell.char(self) -> Char {
  if @mark is some(mark) { return mark }
  if @dots == 0 { return ' ' }
  Char.of(blank_braille + @dots) else panic("every pattern of dots is a character")
}

pub fn Canvas.put_on(self, edit frame: Frame) {
  for index, cell in @cells {
    style = Style { color: cell.ink.color(), background: cell.background.color() }
    frame.put(index % @columns, index / @columns, "{cell.char()}", style)
  }
}
