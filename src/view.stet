// What the screen shows, and what each key does.
import extra/term_ui as ui
import extra/tui { Run, Style }
import ./app { App }
import ./bits_panel
import ./readings_panel

// This runs several times for each key, so the state only changes inside a handler.
pub fn show(edit app: App) {
  bits_panel.show(app.inspector.stored, app.inspector.cursor)
  readings_panel.show(app.readings)
  handle_keys(edit app)
  help_line([
    ("←→", "move"),
    ("Space", "flip"),
    ("↑↓", "step"),
    ("p", "precision"),
    ("j k PgUp PgDn", "scroll"),
    ("q", "quit"),
  ])
}

fn handle_keys(edit app: App) {
  if ui.is_pressed(:left) { app.apply(:move_cursor(1)) }
  if ui.is_pressed(:right) { app.apply(:move_cursor(-1)) }
  if ui.is_pressed(:home) { app.apply(:move_cursor(i8.max_value())) }
  if ui.is_pressed(:end) { app.apply(:move_cursor(i8.min_value())) }
  if ui.is_pressed(:char(' ')) { app.apply(:flip) }
  if ui.is_pressed(:up) { app.apply(:step(:up)) }
  if ui.is_pressed(:down) { app.apply(:step(:down)) }
  if ui.is_pressed(:char('p')) { app.apply(:switch_precision) }
  if ui.is_pressed(:char('j')) { readings_panel.scroll_by(1) }
  if ui.is_pressed(:char('k')) { readings_panel.scroll_by(-1) }
  if ui.is_pressed(:char('q')) { ui.quit() }
}

// `ui.key_help` gives each key an entry of its own, which wouldn't fit in 80 columns.
fn help_line(entries: [(Str, Str)]) {
  var runs = List<Run>()
  for (keys, purpose) in entries {
    runs.push(Run { text: " {keys}", style: Style { bold: true } })
    runs.push(Run { text: " {purpose} ", style: Style { dim: true } })
  }

  ui.styled_text(runs)
}
