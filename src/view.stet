// What the screen shows, and what each key does.
import extra/term_ui as ui
import extra/tui { Run, Style }
import ./app { App }
import ./bits_panel
import ./readings_panel

const inspecting_help: List<(Text, Text)> = [
  ("←→", "move"),
  ("Space", "flip"),
  ("↑↓", "step"),
  ("p", "precision"),
  ("j k PgUp PgDn", "scroll"),
  ("q", "quit"),
]

const typing_help: List<(Text, Text)> = [("Enter", "store the number"), ("Esc", "cancel")]

// These fit in one row of a small screen.
const short_inspecting_help: List<(Text, Text)> = [("j k", "scroll"), ("q", "quit")]
const short_typing_help: List<(Text, Text)> = [("Esc", "cancel")]

// This runs several times for each key, so the state only changes inside a handler.
pub fn show(edit app: App) {
  ui.with_size((columns, rows) => {
    if app.number_line.show() { submit(edit app) }
    if has_room_for_panels(columns, rows) { show_panels(app) } else { show_one_page(app) }
    if not app.number_line.is_open() { handle_keys(edit app) }
  })
}

// Whether the bits and the help, which wrap below 80 columns, leave a few rows for the decimals.
fn has_room_for_panels(columns: Size, rows: Size) -> Bool {
  (columns >= 80 and rows >= 12) or (columns >= 40 and rows >= 18)
}

fn show_panels(app: App) {
  bits_panel.show(app.inspector.stored, app.inspector.cursor)
  readings_panel.show(app.readings)
  help_line(if app.number_line.is_open() { typing_help } else { inspecting_help })
}

// On a small screen, the bits and the help scroll along with the decimals.
fn show_one_page(app: App) {
  readings_panel.show_between(
    app.readings,
    header: () => bits_panel.show(app.inspector.stored, app.inspector.cursor),
    footer: () => help_line(inspecting_help),
  )
  help_line(if app.number_line.is_open() { short_typing_help } else { short_inspecting_help })
}

fn submit(edit app: App) {
  app.submit_draft()
  if not app.number_line.is_open() { readings_panel.scroll_to_top() }
}

fn handle_keys(edit app: App) {
  if ui.is_pressed(:left) { app.apply(:move_cursor(1)) }
  if ui.is_pressed(:right) { app.apply(:move_cursor(-1)) }
  if ui.is_pressed(:home) { app.apply(:move_cursor(i8.max_value())) }
  if ui.is_pressed(:end) { app.apply(:move_cursor(i8.min_value())) }
  if ui.is_pressed(:char(' ')) { app.apply(:flip) }
  if ui.is_pressed(:up) { app.apply(:step(:up)) }
  if ui.is_pressed(:down) { app.apply(:step(:down)) }
  if ui.is_pressed(:char('p')) { app.apply(:switch_precision) }
  if ui.is_pressed(:char('j')) { readings_panel.scroll_by(1) }
  if ui.is_pressed(:char('k')) { readings_panel.scroll_by(-1) }
  if ui.is_pressed(:char('q')) { ui.quit() }

  // This comes last, so that a shortcut doesn't open the number line.
  ui.on_event(event => app.number_line.open_at(event))
}

// `ui.key_help` gives each key an entry of its own, which wouldn't fit in 80 columns.
fn help_line(entries: [(Text, Text)]) {
  var runs = List<Run>()
  for (keys, purpose) in entries {
    runs.push(Run { text: " {keys}", style: Style { bold: true } })
    runs.push(Run { text: " {purpose} ", style: Style { dim: true } })
  }

  ui.styled_text(runs)
}
