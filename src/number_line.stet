// The top row, where an entry is typed: what opens it, edits it, submits it and closes it.
import extra/term_ui as ui
import extra/tui { Editor, Event, Frame, Style }
import ./entries { Entry }
import ./refusals { Refusal }

const hint = " Type a number or calculation: 0.1+0.2, -2.5e-7, 0x3f800000, inf or nan."
const line_breaks = ascii_set("\r\n")

// Only the text near the cursor is drawn, so that a huge paste isn't laid out for each frame. This
// leaves room for combining marks.
const bytes_per_column = 16

// The line is open while it has a draft, and then it gets the keys.
pub type NumberLine { pub readonly draft: Draft? = none }

// A refusal is shown until the text changes.
pub type Draft { pub readonly editor: Editor, refusal: Refusal? = none }

pub fn NumberLine.new() -> NumberLine { NumberLine {} }

pub fn NumberLine.is_open(self) -> Bool { @draft is not none }

// Opens the line at a paste or at any character, and returns false for other events. The parser is
// left to judge the text, since ignoring the first key of ",5" or "e-5" would store another number.
pub fn NumberLine.open_at(edit self, event: Event) -> Bool {
  text = match event {
    :key(:char(first), :plain) => "{first}"
    // Stray spaces are dropped, so that typing can go on with the number. A tab stays, since it may
    // be all that parts one cell or line from the next, as in a pasted "1\t" and a typed 500.
    :paste(pasted) => "{on_one_row(pasted).trim_chars(" ")}"
    else => return false
  }

  @draft = Draft { editor: Editor.with_text(text, history: []) }
  true
}

// Closes the line and returns its entry. If that's refused, the line stays open, to be corrected.
pub fn NumberLine.submit(edit self) -> Entry? {
  claim if old @draft is some(submitted) {
    result == entries.parse(submitted.editor.text()) and match result {
      some(_) => @draft is none
      none => @draft is some(kept) and kept.editor.text() == submitted.editor.text()
    }
  }

  edit draft = @draft else panic("nothing is being typed")
  text = draft.editor.text()
  entry = entries.parse(text) else {
    draft.refusal = refusals.choose(text)
    return none
  }

  @draft = none
  entry
}

// Draws the line, and handles its keys while it's open. Returns true when Enter is pressed.
pub fn NumberLine.show(edit self) -> Bool {
  edit draft = @draft else {
    ui.label(hint)
    return false
  }

  var is_submitted = false
  ui.row(gap: 1, padding: (1, 0), () => {
    ui.label("Number:", style: Style { bold: true })
    is_submitted = draft.show_field()
  })

  if draft.refusal is some(refusal) {
    ui.text(" {refusal.message()}", style: Style { color: :red })
  }

  if ui.is_pressed(:escape) { @draft = none }
  is_submitted
}

// This stands in for `ui.text_input`, which turns a pasted line break into a space that a
// calculation would allow, and has no way to put other text at its cursor.
fn Draft.show_field(edit self) -> Bool {
  ui.intercept_keys(event => @handle_event(event))
  ui.canvas(height: :fixed(1), (edit frame) => draw(@editor, edit frame))
  ui.is_pressed(:enter)
}

// Returns false if the event is left for the rest of the screen.
fn Draft.handle_event(edit self, event: Event) -> Bool {
  input = editor_input(event) else return false
  if @refusal is none { return @editor.handle_event(input) }

  refused = @editor.text()
  is_handled = @editor.handle_event(input)
  if @editor.text() != refused { @refusal = none }
  is_handled
}

// What the editor is given for this event, if anything.
fn editor_input(event: Event) -> Event? {
  input: Event = match event {
    :paste(pasted) => :paste(on_one_row(pasted))
    // A line feed arrives as Ctrl-J.
    :key(:tab, :plain) | :key(:char('j'), :ctrl) => :paste("\t")
    // Caps Lock may be on, as for a pattern's digits.
    :key(:char(letter), :alt) => :key(:char(letter.lower_ascii()), :alt)
    // The editor would start a new row at these, or move to another.
    :key(:enter | :up | :down, _) | :key(:char('n' | 'p'), :ctrl) => return none
    else => event
  }

  if input is :paste(_) or is_editing_key(input) { input } else { none }
}

// This asks a blank editor, since even a key that an editor doesn't handle ends its undo step.
fn is_editing_key(key: Event) -> Bool {
  var blank = Editor.new([])
  blank.handle_event(key)
}

// Line breaks at the very end are dropped. Any other becomes a tab, which the parsers refuse if it
// has text on both sides.
fn on_one_row(pasted: Str) -> Text {
  pasted.trim_end_chars(line_breaks).replace("\r\n", "\t").replace("\r", "\t").replace("\n", "\t")
}

// The text scrolls sideways just far enough to keep the cursor in view.
fn draw(editor: Editor, edit frame: Frame) {
  reach = frame.columns * bytes_per_column
  before = editor.before_cursor.last_bytes(reach)
  width = tui.display_width(before)
  cursor = min(width, frame.columns - 1)
  frame.put(cursor - width, 0, before + editor.after_cursor.first_bytes(reach), Style {})
  frame.cursor = (cursor, 0)
}
