// Fills an outline on a canvas, with colors that spread inward from its points.
import ./canvas { Canvas, Rgb, paper, rgb }
import ./geometry { Point, Polygon }

const dots_per_cell = 8.0
const blur_passes = 12

// From blue to red, and dark enough for lines to show on them.
const heat_colors = [
  rgb(25, 35, 120),
  rgb(15, 105, 125),
  rgb(35, 120, 45),
  rgb(150, 120, 15),
  rgb(175, 35, 30),
]

// The color of an influence from 0 to 1.
pub fn heat(level: F64) -> Rgb {
  position = level * F64(heat_colors.size - 1)
  below = position.to_int_clamped(0, heat_colors.size - 2)
  heat_colors[below].mix(heat_colors[below + 1], position - F64(below))
}

// `levels` has a number from 0 to 1 for each point of `outline`, and `color` says how a level
// looks.
pub fn fill(edit canvas: Canvas, outline: [Point], levels: [F64], color: fn(F64) -> Rgb) {
  require levels.size == outline.size

  shape = Polygon.new(outline)
  covered = covered_dots(canvas, shape)
  spread = spread_inward(canvas, levels_on_outline(canvas, shape, levels), covered)
  for cell, count in covered {
    if count == 0 { continue }

    // No level arrives if the view is wholly inside the shape.
    level = spread[cell] else nearest_level(outline, levels, canvas.size() / 2.0)
    canvas.set_background(cell, paper.mix(color(level), F64(count) / dots_per_cell))
  }
}

fn nearest_level(outline: [Point], levels: [F64], to: Point) -> F64 {
  levels[outline.find_min_by(at => (at - to).length()) else panic("a shape that covers has points")]
}

// How many of each cell's dots are inside. This counts windings, so that a limb that lies over the
// body doesn't cut a hole in it.
fn covered_dots(canvas: Canvas, shape: Polygon) -> List<Int> {
  var covered = List.filled(canvas.columns * canvas.rows, 0)
  for y in 0..4 * canvas.rows {
    var crossings =
      shape.edges.filter_map(edge => { (try edge.x_at(F64(y) + 0.5), edge.winding()) })

    crossings.sort_by(crossing => crossing.0)

    var winding = 0, start = 0
    for (x, direction) in crossings {
      end = x.round().to_int_clamped(0, 2 * canvas.columns)
      if winding != 0 {
        for dot in start..end { covered[y / 4 * canvas.columns + dot / 2] += 1 }
      }

      winding += direction
      start = end
    }
  }

  covered
}

fn levels_on_outline(canvas: Canvas, shape: Polygon, levels: [F64]) -> List<F64?> {
  var cells: List<F64?> = List.filled(canvas.columns * canvas.rows, none)
  for index, edge in shape.edges {
    (from, to) = (levels[index], levels[(index + 1) % levels.size])
    steps = (edge.to - edge.from).length().ceil().to_int_clamped(low: 1)
    for step in 0..steps {
      part = F64(step) / F64(steps)
      cell = canvas.cell_at(edge.from.mix(edge.to, part)) else continue
      cells[cell] = from + (to - from) * part
    }
  }

  cells
}

// Gives each covered cell the level of the nearest cell of the outline, and then blurs the seams.
fn spread_inward(canvas: Canvas, take seeds: List<F64?>, covered: [Int]) -> List<F64?> {
  var levels = seeds, reached = List<Size>()
  for cell, level in levels {
    if level is not none { reached.push(cell) }
  }

  seed_count = reached.size
  var next = 0
  while reached.get(next) is some(cell) {
    for neighbor in neighbors(canvas, cell) {
      if covered[neighbor] > 0 and levels[neighbor] is none {
        levels[neighbor] = levels[cell]
        reached.push(neighbor)
      }
    }

    next += 1
  }

  for _ in 0..blur_passes {
    for cell in reached[seed_count..] {
      around = neighbors(canvas, cell).filter_map(neighbor => levels[neighbor])
      levels[cell] = around.sum() / F64(around.size)
    }
  }

  levels
}

// At the canvas's edge, a cell is its own neighbor.
fn neighbors(canvas: Canvas, cell: Size) -> [Size; 4] {
  (column, row) = (cell % canvas.columns, cell / canvas.columns)
  [
    if column > 0 { cell - 1 } else { cell },
    if column + 1 < canvas.columns { cell + 1 } else { cell },
    if row > 0 { cell - canvas.columns } else { cell },
    if row + 1 < canvas.rows { cell + canvas.columns } else { cell },
  ]
}
