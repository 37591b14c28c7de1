// The field of one row on the number line. `ui.text_input` won't do, because it turns a pasted line
// break into a space, which a calculation allows, and has no way to put other text at its cursor.
import extra/term_ui as ui
import extra/tui { Editor, Event, Frame, Style }

// Only the text near the cursor is drawn, so that a huge paste isn't laid out for each frame. This
// leaves room for combining marks.
const bytes_per_column = 16

// Returns true when Enter is pressed.
pub fn show(edit editor: Editor) -> Bool {
  ui.intercept_keys(event => handle_event(edit editor, event))
  ui.canvas(height: :fixed(1), (edit frame) => draw(editor, edit frame))
  ui.is_pressed(:enter)
}

// Returns false if the event is left for the rest of the screen.
fn handle_event(edit editor: Editor, event: Event) -> Bool {
  input: Event = match event {
    :paste(pasted) => :paste(on_one_row(pasted))
    // A line feed arrives as Ctrl-J.
    :key(:tab, :plain) | :key(:char('j'), :ctrl) => :paste("\t")
    // Caps Lock may be on, as for a pattern's digits.
    :key(:char(letter), :alt) => :key(:char(letter.lower_ascii()), :alt)
    // The editor would start a new row at these, or move to another.
    :key(:enter | :up | :down, _) | :key(:char('n' | 'p'), :ctrl) => return false
    else => event
  }

  (input is :paste(_) or is_editing_key(input)) and editor.handle_event(input)
}

// This asks a blank editor, since even a key that an editor doesn't handle ends its undo step.
fn is_editing_key(key: Event) -> Bool {
  var blank = Editor.new([])
  blank.handle_event(key)
}

// Line breaks at the very end are dropped. Any other becomes a tab, which the parsers refuse if it
// has text on both sides.
pub fn on_one_row(pasted: Str) -> Text {
  pasted.trim_end_chars(line_breaks).replace("\r\n", "\t").replace("\r", "\t").replace("\n", "\t")
}

const line_breaks = ascii_set("\r\n")

// The text scrolls sideways just far enough to keep the cursor in view.
fn draw(editor: Editor, edit frame: Frame) {
  reach = frame.columns * bytes_per_column
  before = editor.before_cursor.last_bytes(reach)
  width = tui.display_width(before)
  cursor = min(width, frame.columns - 1)
  frame.put(cursor - width, 0, before + editor.after_cursor.first_bytes(reach), Style {})
  frame.cursor = (cursor, 0)
}
