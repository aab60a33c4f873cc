// What the screen shows, and where each key goes.
import extra/term_ui as ui
import extra/tui { Style }
import ./canvas { Canvas }
import ./keys
import ./stage
import ./studio { Studio }

// This runs again after every event, so the state changes only inside a handler.
pub fn show(edit studio: Studio) {
  ui.canvas((edit frame) => {
    var canvas = Canvas.new(frame.columns, frame.rows)
    stage.draw(edit canvas, studio)
    canvas.put_on(edit frame)
  })

  ui.label(studio.message, style: Style { color: :yellow })
  ui.label(keys.common_legend, style: Style { dim: true })

  if ui.is_pressed(:char('q')) { ui.quit() }
  ui.on_event(event => {
    :key(key, mods) = event else return false
    studio.act(keys.action_for(studio.tool, key, mods) else return false)
    true
  })
}
