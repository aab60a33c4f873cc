// What the screen shows, and where each key goes.
import extra/term_ui as ui
import extra/tui { Style }
import ./app { App, Loss }
import ./canvas { Canvas, size_in_dots }
import ./keys
import ./panel
import ./sheet_view
import ./stage
import ./studio { Studio, Tool }

// This runs again after every event, so the state changes only inside a handler.
pub fn show(edit app: App, folder: Path) {
  show_top_row(edit app, folder.display())
  show_studio(edit app, folder)
  if ui.is_pressed(:char('n')) { app.ask_for_name() }
  if ui.is_pressed(:char('s')) { _ = app.save(folder) }
  if ui.is_pressed(:char('q')) {
    if app.has_changes() { app.question = :quit } else { ui.quit() }
  }

  match app.question else return {
    :name => ask_for_name(edit app)
    :replace(loss) => ask_to_replace(edit app, folder, loss)
    :quit => ask_before_quitting(edit app, folder)
  }
}

fn ask_before_quitting(edit app: App, folder: Path) {
  ui.dialog("quit", "Quit", gap: 1, () => {
    ui.text("The puppet has changes that aren't saved.")
    if ui.is_pressed(:char('s'), help: "save and quit") and app.save(folder) { ui.quit() }
    if ui.is_pressed(:char('d'), help: "discard") { ui.quit() }
    if ui.is_pressed(:escape, help: "stay") { app.question = none }
    ui.key_help()
  })
}

fn ask_to_replace(edit app: App, folder: Path, loss: Loss) {
  ui.dialog("replace", "Replace it?", gap: 1, () => {
    ui.text(match loss {
      :own_puppet => "This new creature will replace the saved puppet and its sheet."
      :outside_change => "Something else has saved a puppet in {folder.display()}."
    })

    if ui.is_pressed(:char('y'), help: "replace it") { _ = app.save(folder, agreed: loss) }
    if ui.is_pressed(:escape, help: "don't save") { app.question = none }
    ui.key_help()
  })
}

fn ask_for_name(edit app: App) {
  ui.dialog("name", "Name", () => {
    if ui.text_input(
      "typed",
      edit app.typed_name,
      placeholder: app.studio.selected_name() else "",
    ) {
      app.studio.rename(app.typed_name)
      app.question = none
    }

    if ui.is_pressed(:escape, help: "keep the old name") { app.question = none }
    ui.key_help()
  })
}

fn show_studio(edit app: App, folder: Path) {
  edit studio = app.studio
  ui.row(height: :fill, () => {
    if studio.tool is :sheet { sheet_view.show(edit studio) } else { show_stage(edit studio) }
    panel.show(studio)
  })

  if ui.is_clicked() { studio.click_off_stage() }
  ui.label(studio.message, style: Style { color: :yellow })
  ui.label(keys.common_legend, style: Style { dim: true })
  ui.on_event(event => {
    match event {
      :key(key, mods) => match keys.action_for(app.studio.tool, key, mods) else return false {
        :clear_page => app.clear_page(folder)
        action => app.studio.act(action)
      }
      // The stage may be gone by the time that its drag is let go.
      :mouse(mouse) if keys.ends_drag(mouse.act) => app.studio.act(:release)
      else => return false
    }

    true
  })
}

fn show_top_row(edit app: App, title: Str) {
  ui.row(() => {
    for index, tool in Tool.all {
      ui.row(() => {
        ui.label(" {index + 1} {tool.title} ", style: Style { reverse: tool == app.studio.tool })
        if ui.is_clicked() { app.studio.click_off_stage(:use(tool)) }
      })
    }

    ui.label("{title} ", align: :right, width: :fill)
    if app.cannot_save { ui.label("(can't save) ") }
    if app.has_changes() { ui.label("(unsaved) ") }
  })
}

fn show_stage(edit studio: Studio) {
  ui.with_size((columns, rows) => {
    ui.canvas((edit frame) => {
      stage.draw(studio, Canvas.new(frame.columns, frame.rows)).put_on(edit frame)
    })

    ui.on_event(event => {
      :mouse(mouse) = event else return false
      lens = studio.camera.lens(size_in_dots(columns, rows))
      middle_of_cell = size_in_dots(mouse.column, mouse.row) + size_in_dots(1, 1) / 2.0
      studio.act(keys.mouse_action(mouse.act, lens.to_page(middle_of_cell)) else return false)
      true
    })
  })
}
