// The program on a screen with no terminal, and the keys that tests press there.
import extra/term_ui as ui
import ./app { App }
import ./samples { labeled }
import ./view
import ./wording { Reading }

pub const up = "\x1b[A"
pub const down = "\x1b[B"
pub const right = "\x1b[C"
pub const left = "\x1b[D"
pub const home = "\x1b[H"
pub const end = "\x1b[F"
pub const escape = "\x1b"
pub const backspace = "\x7f"
pub const page_up = "\x1b[5~"
pub const page_down = "\x1b[6~"

pub const shortcuts: List<Char> = [' ', 'p', 'j', 'k', 'q']

// The bytes that a terminal sends for a paste, if it marks its pastes.
pub fn paste(text: Str) -> Text { "\x1b[200~{text}\x1b[201~" }

pub const usual_size = (80, 24)

// `text` is what was drawn after the latest keys.
pub data Screen { app: App, session: ui.Session, text: Text = "" }

// Starts the program afresh, and presses these keys.
pub fn Screen.after(keys: Str, size: (Int, Int) = usual_size) -> Screen {
  var screen = Screen { app: App.new(), session: ui.Session.new(size) }
  screen.press(keys)
  screen
}

pub fn Screen.press(edit self, keys: Str) {
  @session.send_keys(keys)
  frame = @session.render((edit provider) => with ui.View = edit provider { view.show(edit @app) })
  @text = frame.text()
}

pub fn Screen.bits(self) -> u64 { @app.inspector.stored.bits() }

// This and `stages` find their lines whether or not they're in view.
pub fn Screen.line(self, label: Str) -> Reading { labeled(@app.readings, label) }

pub fn Screen.stages(self) -> List<Text> {
  @app.readings.filter(reading => reading.label.starts_with("#")).map(reading => reading.summary)
}

// The rows inside the lower panel, without its border and its scrollbar.
pub fn decimal_rows(drawn: Str) -> List<Text> {
  (_, some(panel)) = drawn.cut_text("exact decimals") else panic("there's no such panel")
  rows = panel.lines().filter(line => line.starts_with("│"))
  rows.map(row => row.replace("│", "").replace("┃", " "))
}

const not_a_number = "That isn't a number. Try 0.1, -2.5e-7, 0x3f800000, inf, nan or 0.1+0.2."

// Presses these keys and Enter. The number line should stay open with the text `kept`, over the
// message, and nothing else should change.
pub fn expect_refused(
  keys: Str,
  kept: Str,
  message: Str = not_a_number,
  size: (Int, Int) = usual_size,
) {
  fresh = Screen.after("", size)
  var screen = Screen.after("{keys}\r", size)
  expect screen.app.number_line.draft.map(draft => draft.editor.text()) == kept
  expect screen.app.inspector == fresh.app.inspector

  [number_row, message_row, title, ..] = screen.text.lines() else panic("there are too few rows")
  whole_row = " Number: {as_drawn(kept)}"
  if whole_row.size < size.0 { expect number_row.words().list() == whole_row.words().list() }
  expect message_row == " {message}"
  expect title.contains("double precision, 0x3fb999999999999a")

  screen.press(escape)
  expect screen.text == fresh.text
}

// Any control character but a tab is drawn as a question mark.
fn as_drawn(text: Str) -> Text {
  text.char_list()
    .map(c => if c is '\x00'..='\x1f' | '\x7f' and c != '\t' { "?" } else { "{c}" })
    .join("")
}

// Spaces could stand at some places in this, and not at others.
pub const whole_text = "-(0.5+12)*3e1"

pub type Place = Int where 0 <= it <= whole_text.size

// The keys should have left `whole_text` on the number line, with this many tabs at `gap`.
pub fn expect_refused_if_split(keys: Str, gap: Place?, tabs: Size = 1) {
  if gap is some(at) and 0 < at < whole_text.size {
    expect_refused(keys, kept: whole_text[..at] + "\t".repeat(tabs) + whole_text[at..])
  } else {
    expect Screen.after("{keys}\r").text == Screen.after("{whole_text}\r").text
  }
}
