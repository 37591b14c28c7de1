// What the user can enter: a lone number, or a calculation.
import ./calculation { Calculation }
import ./float { Float, Precision }
import ./numbers { Number }
import ./patterns
import ./working

pub type Entry = lone(Number) | calculation(Calculation)

pub fn parse(text: Str) -> Entry? {
  // A lone number is never taken for a calculation, so it has no limits.
  claim match numbers.parse(text) {
    some(number) => result == Entry.lone(number)
    none => match calculation.parse(text) {
      some(parsed) => result == Entry.calculation(parsed)
      none => result is none
    }
  }

  if numbers.parse(text) is some(number) { return Entry.lone(number) }
  Entry.calculation(try calculation.parse(text))
}

pub fn Entry.stored_in(self, precision: Precision) -> Float {
  claim result.precision == precision and @lands_on(result)

  match self {
    :lone(number) => number.stored_in(precision)
    :calculation(calculation) => working.stored_result(calculation, precision)
  }
}

// Whether `stored` is what this should become in that precision.
pub spec fn Entry.lands_on(self, stored: Float) -> Bool {
  match self {
    :lone(number) => number.lands_on(stored)
    :calculation(calculation) => stored == working.stored_result(calculation, stored.precision)
  }
}

// Typing the title's hexadecimal, in that same precision, gives just the bits that it showed.
pub proof fn title_can_be_typed(shown: Float) {
  claim if parse(patterns.in_hex(shown)) returns parsed {
    parsed is some(:lone(number)) and number.stored_in(shown.precision) == shown
  }
}
