// What the screen shows, and what each key does.
import extra/term_ui as ui
import extra/tui { Editor, Run, Style }
import ./app { App, Draft }
import ./bits_panel
import ./number_input
import ./readings_panel

const hint = " Type a number or calculation: 0.1+0.2, -2.5e-7, 0x3f800000, inf or nan."

const inspecting_help: List<(Text, Text)> = [
  ("←→", "move"),
  ("Space", "flip"),
  ("↑↓", "step"),
  ("p", "precision"),
  ("j k PgUp PgDn", "scroll"),
  ("q", "quit"),
]

const typing_help: List<(Text, Text)> = [("Enter", "store the number"), ("Esc", "cancel")]

// These fit in one row of a small screen.
const short_inspecting_help: List<(Text, Text)> = [("j k", "scroll"), ("q", "quit")]
const short_typing_help: List<(Text, Text)> = [("Esc", "cancel")]

// This runs several times for each key, so the state only changes inside a handler.
pub fn show(edit app: App) {
  ui.with_size((columns, rows) => {
    number_line(edit app)
    if has_room_for_panels(columns, rows) { show_panels(app) } else { show_one_page(app) }
    if app.draft is none { handle_keys(edit app) }
  })
}

// Whether the bits and the help, which wrap below 80 columns, leave a few rows for the decimals.
fn has_room_for_panels(columns: Size, rows: Size) -> Bool {
  (columns >= 80 and rows >= 12) or (columns >= 40 and rows >= 18)
}

fn show_panels(app: App) {
  bits_panel.show(app.inspector.stored, app.inspector.cursor)
  readings_panel.show(app.readings)
  help_line(if app.draft is none { inspecting_help } else { typing_help })
}

// On a small screen, the bits and the help scroll along with the decimals.
fn show_one_page(app: App) {
  readings_panel.show_between(
    app.readings,
    header: () => bits_panel.show(app.inspector.stored, app.inspector.cursor),
    footer: () => help_line(inspecting_help),
  )
  help_line(if app.draft is none { short_inspecting_help } else { short_typing_help })
}

fn number_line(edit app: App) {
  edit draft = app.draft else return ui.label(hint)

  var is_submitted = false
  ui.row(gap: 1, padding: (1, 0), () => {
    ui.label("Number:", style: Style { bold: true })
    is_submitted = number_input.show(edit draft.editor)
  })

  if ui.has_changed("draft", draft.editor.text()) { draft.refusal = none }
  if draft.refusal is some(refusal) {
    ui.text(" {refusal.message()}", style: Style { color: :red })
  }

  if ui.is_pressed(:escape) {
    app.draft = none
  } else if is_submitted {
    app.submit_draft()
    if app.draft is none { readings_panel.scroll_to_top() }
  }
}

fn handle_keys(edit app: App) {
  if ui.is_pressed(:left) { app.apply(:move_cursor(1)) }
  if ui.is_pressed(:right) { app.apply(:move_cursor(-1)) }
  if ui.is_pressed(:home) { app.apply(:move_cursor(i8.max_value())) }
  if ui.is_pressed(:end) { app.apply(:move_cursor(i8.min_value())) }
  if ui.is_pressed(:char(' ')) { app.apply(:flip) }
  if ui.is_pressed(:up) { app.apply(:step(:up)) }
  if ui.is_pressed(:down) { app.apply(:step(:down)) }
  if ui.is_pressed(:char('p')) { app.apply(:switch_precision) }
  if ui.is_pressed(:char('j')) { readings_panel.scroll_by(1) }
  if ui.is_pressed(:char('k')) { readings_panel.scroll_by(-1) }
  if ui.is_pressed(:char('q')) { ui.quit() }

  // Any other character is left for the parser to judge, since ignoring the first key of ",5" or
  // "e-5" would store another number.
  ui.on_event(event => {
    text = match event {
      :key(:char(first), :plain) => "{first}"
      :paste(pasted) => "{number_input.on_one_row(pasted).trim_chars(" ")}"
      else => return false
    }

    app.draft = Draft { editor: Editor.with_text(text, history: []) }
    true
  })
}

// `ui.key_help` gives each key an entry of its own, which wouldn't fit in 80 columns.
fn help_line(entries: [(Text, Text)]) {
  var runs = List<Run>()
  for (keys, purpose) in entries {
    runs.push(Run { text: " {keys}", style: Style { bold: true } })
    runs.push(Run { text: " {purpose} ", style: Style { dim: true } })
  }

  ui.styled_text(runs)
}
