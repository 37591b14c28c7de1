// A line of the exact decimals, and the wording that several kinds of line share.
import ./exact
import ./float { Float }
import ./numerals { spells }

// `summary` is a short line. `digits` is the number in full, of any length. Either may be empty.
pub data Reading { label: Text, summary: Text = "", digits: Text = "" }

// Enough to tell any double from its neighbors.
pub const value_digits = 18
pub const distance_digits = 4

pub fn digits_or_name(value: Float) -> Text {
  claim shows_digits_or_name(result, value)

  if exact.value_of(value) is some(decimal) { decimal.in_full() } else { value.name() }
}

pub spec fn shows_digits_or_name(digits: [u8], value: Float) -> Bool {
  match exact.value_of(value) {
    some(decimal) => spells(digits, decimal)
    none => digits == value.name()
  }
}

pub fn error_line(summary: Str, take digits: Text = "") -> Reading {
  Reading { label: "Error", summary, digits }
}

pub const nan_error = "undefined: a NaN has no distance from anything"
pub const infinite = "infinite"

// The summary of an error that isn't zero. `target` names what the stored value is compared with.
pub fn above_or_below(short_form: Str, is_negative: Bool, target: Str) -> Text {
  side = if is_negative { "below" } else { "above" }
  "{short_form}: the stored value is {side} {target}"
}
