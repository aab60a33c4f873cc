// The sheet of poses on the screen, a page at a time.
import extra/term_ui as ui
import extra/tui { Style }
import ./canvas { Canvas }
import ./stage
import ./studio { Studio, sheet_columns }

const rows = 2

pub fn show(edit studio: Studio) {
  ui.column(width: :fill, () => {
    selected = studio.selected_slot() else return ui.text(
      "The sheet is empty. Press 3 to pose the puppet, and then a to add the pose."
    )
    first = selected - selected % (rows * sheet_columns)
    for row in 0..rows {
      ui.row(
        height: :fill,
        () => for column in 0..sheet_columns {
          show_slot(edit studio, first + row * sheet_columns + column)
        },
      )
    }
  })
}

fn show_slot(edit studio: Studio, slot: Size) {
  kept = studio.puppet().sheet.get(slot) else return ui.spacer()
  is_selected = studio.selected_slot() == slot
  title = if is_selected { "▶ {kept.name}" } else { kept.name }
  border = if is_selected { Style { color: :yellow, bold: true } } else { Style { dim: true } }
  ui.panel(title, width: :fill, height: :fill, border_style: border, () => {
    ui.canvas((edit frame) => {
      stage.thumbnail(studio.puppet(), kept.pose, Canvas.new(frame.columns, frame.rows))
        .put_on(edit frame)
    })

    if ui.is_clicked() { studio.click_off_stage(:sheet(:select(slot))) }
  })
}
