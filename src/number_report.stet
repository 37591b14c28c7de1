// What's said about a lone number: what was typed, and how far the stored value is from it.
import ./decimals { BigDecimal }
import ./exact
import ./float { Float }
import ./numbers { Number }
import ./numerals { spells }
import ./patterns
import ./wording {
  Reading, above_or_below, digits_or_name, distance_digits, error_line, infinite, nan_error,
  shows_digits_or_name,
}

// `stored` is where the number landed, or what the user has edited that into.
pub fn readings(stored: Float, number: Number) -> List<Reading> {
  claim result.map(reading => reading.label) == ["Typed", "Error"]
  claim shows_typed(result[0], number)
  claim shows_error(result[1].digits, stored, number)
  claim tells_side(result[1].summary, stored, number)
  claim tells_if_same(result[1].summary, stored, number)

  [typed_reading(number), error_reading(stored, number)]
}

fn typed_reading(number: Number) -> Reading {
  label = "Typed"
  digits = match number {
    :decimal(decimal) => decimal.in_full()
    :infinity(is_negative) => if is_negative { "-infinity" } else { "infinity" }
    :nan(is_negative) => if is_negative { "-NaN" } else { "NaN" }
    :pattern(pattern) => return Reading {
      label,
      summary: patterns.in_hex(pattern),
      digits: digits_or_name(pattern),
    }
  }

  Reading { label, digits }
}

const no_error = "none: the stored value is exactly what was typed"
const other_zero = "none: both are zero, but their signs differ"

fn error_reading(stored: Float, number: Number) -> Reading {
  claim result.label == "Error" and shows_error(result.digits, stored, number)
  claim tells_side(result.summary, stored, number)
  claim tells_if_same(result.summary, stored, number)

  if stored.is_nan() { return error_line(nan_error) }

  wanted = number.as_decimal() else {
    // An infinity or a NaN was typed, and it stays one in either precision.
    landed = number.stored_in(stored.precision)
    if landed.is_nan() { return error_line(nan_error) }
    return error_line(if landed == stored { no_error } else { infinite })
  }

  decimal = exact.value_of(stored) else return error_line(infinite)
  finite_error_reading(decimal, wanted)
}

fn finite_error_reading(stored: BigDecimal, wanted: BigDecimal) -> Reading {
  error = stored.minus(wanted) else return error_line(
    "stored - typed, too far apart in size to write as one number",
    digits: "{stored.in_full()} - ({wanted.in_full()})",
  )

  if error.digits.is_zero() {
    // Only two zeros can be equal and have different signs.
    return error_line(if stored.is_negative == wanted.is_negative { no_error } else { other_zero })
  }

  summary = above_or_below(error.in_brief(distance_digits), error.is_negative, "what was typed")
  error_line(summary, digits: error.in_full())
}

spec fn shows_typed(reading: Reading, number: Number) -> Bool {
  match number {
    :decimal(wanted) => spells(reading.digits, wanted)
    :pattern(pattern) => shows_digits_or_name(reading.digits, pattern)
      and patterns.is_written(reading.summary, pattern)
      and reading.summary == reading.summary.lower_ascii()
    else => number.is_written(reading.digits.lower_ascii())
  }
}

spec fn shows_error(digits: [u8], stored: Float, number: Number) -> Bool {
  (some(decimal), some(wanted)) =
    (exact.value_of(stored), number.as_decimal()) else return digits == ""
  match decimal.minus(wanted) {
    some(error) => if error.digits.value() == 0 { digits == "" } else { spells(digits, error) }
    none => any left: Text {
      any right: Text {
        digits == left + " - (" + right + ")" and spells(left, decimal) and spells(right, wanted)
      }
    }
  }
}

spec fn tells_side(summary: Str, stored: Float, number: Number) -> Bool {
  (some(decimal), some(wanted)) = (exact.value_of(stored), number.as_decimal()) else return true
  error = decimal.minus(wanted) else return true
  if error.digits.value() == 0 { return summary.starts_with("none: ") }
  if error.is_negative { return summary.ends_with("is below what was typed") }
  summary.ends_with("is above what was typed")
}

spec fn tells_if_same(summary: Str, stored: Float, number: Number) -> Bool {
  (summary == "none: the stored value is exactly what was typed")
      == has_same_value_and_sign(stored, number)
    and (summary == "none: both are zero, but their signs differ")
      == are_opposite_zeros(stored, number)
}

spec fn are_opposite_zeros(stored: Float, number: Number) -> Bool {
  wanted = number.as_decimal() else return false
  wanted.digits.value() == 0 and stored.kind() == :zero and stored.is_negative != wanted.is_negative
}

spec fn has_same_value_and_sign(stored: Float, number: Number) -> Bool {
  if number.as_decimal() is some(wanted) {
    return stored.is_negative == wanted.is_negative
      and exact.value_of(stored) is some(decimal)
      and decimal.is_equal_to(wanted)
  }

  stored.kind() == :infinity and match number {
    :infinity(is_negative) => stored.is_negative == is_negative
    :pattern(pattern) => pattern.kind() == :infinity and stored.is_negative == pattern.is_negative
    else => false
  }
}
