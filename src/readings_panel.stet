// The panel underneath the bits, which wraps long numbers and scrolls.
import extra/term_ui as ui
import extra/tui { Run, Style }
import ./wording { Reading }

const list_name = "readings"
const label_columns = 13
const scrollbar_columns = 2

// With less room than this, each label goes on a row of its own.
const min_columns_beside_labels = 40

pub fn show(readings: [Reading]) {
  ui.panel("exact decimals", height: :fill, padding: (1, 0), () => {
    show_between(readings, header: () => {}, footer: () => {})
  })
}

// Draws the readings with no border, between two things that scroll with them.
pub fn show_between(readings: [Reading], header: fn(), footer: fn()) {
  ui.with_size((columns, _) => {
    rows = lay_out(readings, max(columns - scrollbar_columns, 1))
    ui.scroll_list(list_name, rows.size, takes_focus: false, at => {
      row = rows[at]
      if at == 0 { header() }
      ui.styled_text(row, wraps: false)
      if at == rows.size - 1 { footer() }
    })
  })
}

pub fn scroll_by(rows: Int) { ui.scroll_by(list_name, rows) }
pub fn scroll_to_top() { ui.scroll_to(list_name, 0) }

fn lay_out(readings: [Reading], columns: Size) -> List<List<Run>> {
  require columns >= 1

  indent = if columns >= min_columns_beside_labels { label_columns } else { 0 }
  var rows = List<List<Run>>()
  for reading in readings {
    var label = reading.label
    if indent == 0 { rows.push([label_run(replace(edit label, ""), 0)]) }
    for line in wrapped(reading, columns - indent) {
      rows.push([label_run(replace(edit label, ""), indent), line])
    }
  }

  rows
}

fn label_run(label: Str, columns: Size) -> Run {
  Run { text: label.pad_end(columns), style: Style { color: :yellow } }
}

// The summary breaks between words, and the digits fill each row to its end.
fn wrapped(reading: Reading, columns: Size) -> List<Run> {
  require columns >= 1

  var lines = List<Run>()
  if not reading.summary.is_empty() {
    for row in tui.wrap([Run { text: reading.summary }], columns) {
      lines.push(Run { text: row.map(run => run.text).join("").trim_end() })
    }
  }

  for digits in reading.digits.bytes.chunks(columns) {
    lines.push(Run {
      text: digits.utf8() else panic("digits are ASCII"),
      style: Style { bold: true },
    })
  }

  lines
}
