// The state of the screen.
import ./entries { Entry }
import ./float { Float }
import ./inspector { Inspector }
import ./neighbors { Direction, neighbor }
import ./number_line { NumberLine }
import ./report
import ./wording { Reading }

// The screen opens on this number, so that there's something to look at.
const first_number = "0.1"

pub type App {
  pub readonly inspector: Inspector,
  // The view runs several times for each key, and a long typed number is slow to write out.
  pub readonly readings: List<Reading>,
  pub number_line: NumberLine,
}
  // The readings are never out of date.
  claim @readings == report.readings(@inspector.stored, @inspector.entry)

pub type Action = enter(Entry) | move_cursor(i8) | flip | step(Direction) | switch_precision

pub fn App.new() -> App {
  inspector = Inspector.new(entries.parse(first_number) else panic("it's a number"))
  readings = report.readings(inspector.stored, inspector.entry)
  App { inspector, readings, number_line: NumberLine.new() }
}

pub fn App.apply(edit self, action: Action) {
  spec before = old @inspector
  claim match action {
    :enter(entry) => @inspector.entry == entry and @inspector.edited is none
    :move_cursor(_) => @inspector.stored == before.stored and @inspector.edited == before.edited
    :flip => @inspector.has_moved_to(before.stored.flipped(before.cursor))
    :step(direction) => match neighbor(before.stored, direction) {
      some(next) => @inspector.has_moved_to(next)
      none => @inspector == before
    }
    :switch_precision => @inspector.edited == before.edited
  }

  // Only a switch changes the precision, and only entering changes the entry.
  claim (@inspector.stored.precision != before.stored.precision) == (action is :switch_precision)
  claim action is :enter(_) or @inspector.entry == before.entry

  match action {
    :enter(entry) => @inspector.enter(entry)
    :move_cursor(distance) => return @inspector.move_cursor(distance)
    :flip => @inspector.flip()
    :step(direction) => @inspector.step(direction)
    :switch_precision => @inspector.switch_precision()
  }

  @readings = report.readings(@inspector.stored, @inspector.entry)
}

// Stores what's on the number line, unless that's refused.
pub fn App.submit_draft(edit self) {
  claim if old @number_line.draft is some(submitted) {
    match entries.parse(submitted.editor.text()) {
      some(wanted) => @number_line.draft is none
        and @inspector.entry == wanted
        and wanted.lands_on(@inspector.stored)
      none => @number_line.draft is some(kept)
        and kept.editor.text() == submitted.editor.text()
        and @inspector == old @inspector
    }
  }

  claim @inspector.stored.precision == old @inspector.stored.precision

  if @number_line.submit() is some(entry) { @apply(:enter(entry)) }
}
