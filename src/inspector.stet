// The value that's being inspected, and what the user can do to it. This knows nothing about the
// screen.
import ./entries { Entry }
import ./float { Float, Precision }
import ./neighbors { Direction, neighbor }
import ./rounding

pub type Inspector {
  pub readonly entry: Entry,
  pub readonly stored: Float,
  // What the latest flip or step made. It's none if that's where the entry lands, or if there has
  // been another entry since.
  pub readonly edited: Float? = none,
  // The number of the bit that a flip changes.
  pub readonly cursor: Size,
}
  claim @cursor < @stored.precision.width()

  // Whatever keys were pressed, the value is one rounding away from the latest entry or edit.
  claim match @edited {
    some(edited) => rounding.converts_to(edited, @stored)
    none => @entry.lands_on(@stored)
  }

  // It depends only on that and the precision, so switching there and back never changes a bit.
  claim @stored == match @edited {
    some(edited) => rounding.convert(edited, @stored.precision)
    none => @entry.stored_in(@stored.precision)
  }

  // The bits that the entry lands on never take its place, which would round it twice.
  claim if @edited is some(edited) { edited != @entry.stored_in(edited.precision) }

// Starts in double precision, with the cursor on the sign.
pub fn Inspector.new(entry: Entry) -> Inspector {
  claim result.entry == entry and result.edited is none and result.stored.precision == :double

  Inspector { entry, stored: entry.stored_in(:double), cursor: Precision.double.width() - 1 }
}

pub fn Inspector.enter(edit self, entry: Entry) {
  claim @entry == entry and @edited is none and @stored == entry.stored_in(old @stored.precision)
  claim @cursor == old @cursor

  @stored = entry.stored_in(@stored.precision)
  @entry = entry
  @edited = none
}

// A positive distance is to the left. The cursor stops at either end.
pub fn Inspector.move_cursor(edit self, distance: i8) {
  claim @entry == old @entry and @stored == old @stored and @edited == old @edited

  @cursor = (@cursor + distance).clamp(0, @stored.precision.width() - 1)
}

pub fn Inspector.flip(edit self) {
  claim (@stored.bits() ^ (old @stored).bits()) == u64(1) << @cursor
  claim @stored.precision == old @stored.precision and @has_moved_to(@stored)
  claim @entry == old @entry and @cursor == old @cursor

  @move_to(@stored.flipped(@cursor))
}

// Does nothing if there's no neighbor that way.
pub fn Inspector.step(edit self, direction: Direction) {
  claim match neighbor(old @stored, direction) {
    some(next) => @has_moved_to(next)
    none => @stored == old @stored and @edited == old @edited
  }

  claim @entry == old @entry and @cursor == old @cursor

  if neighbor(@stored, direction) is some(next) { @move_to(next) }
}

fn Inspector.move_to(edit self, value: Float) {
  require value.precision == @stored.precision

  @edited = if value == @entry.stored_in(value.precision) { none } else { value }
  @stored = value
}

// Whether a flip or a step has ended on this value. That's an edit, unless the entry lands on the
// very same bits.
pub spec fn Inspector.has_moved_to(self, value: Float) -> Bool {
  is_as_typed = value.bits() == @entry.stored_in(value.precision).bits()
  @stored == value and if is_as_typed { @edited is none } else { @edited == value }
}

pub fn Inspector.switch_precision(edit self) {
  // It starts again from the entry or the edit, so nothing is ever rounded twice.
  claim @stored.precision != old @stored.precision
  claim @entry == old @entry and @edited == old @edited
  claim @stored.precision.field_at(@cursor) == (old @stored.precision).field_at(old @cursor)

  from = @stored.precision
  to: Precision = if from == :single { :double } else { :single }
  @cursor = matching_bit(@cursor, from, to)
  @stored = match @edited {
    some(edited) => rounding.convert(edited, to)
    none => @entry.stored_in(to)
  }
}

// This is only here to be proved, since a claim can't make a call that edits.
pub fn survives_two_switches(inspector: Inspector) -> Bool {
  claim result

  var switched = copy inspector
  switched.switch_precision()
  switched.switch_precision()
  switched.stored == inspector.stored
}

// The bit that's as far from the left of the same field, or else that field's last.
fn matching_bit(bit: Size, from: Precision, to: Precision) -> Size {
  require bit < from.width()

  field = from.field_at(bit)
  (old_top, _) = from.span_of(field)
  (top, bottom) = to.span_of(field)
  max(top - (old_top - bit), bottom)
}
