// What's said underneath the bits: the exact value, its distance from what was typed, and its
// neighbors.
import ./calculation_report
import ./decimals { BigDecimal }
import ./entries { Entry }
import ./exact
import ./float { Float }
import ./neighbors { Direction, neighbor }
import ./numbers { Number }
import ./numerals { spells }
import ./patterns
import ./wording {
  Reading, above_or_below, digits_or_name, distance_digits, error_line, infinite, nan_error,
  shows_digits_or_name, value_digits,
}

pub fn readings(stored: Float, entry: Entry) -> List<Reading> {
  // A calculation's own lines have their claims where they're made.
  spec worked = match entry {
    :lone(_) => []
    :calculation(calculation) => calculation_report.readings(stored, calculation)
  }

  claim result.map(reading => reading.label)
    == ["Exact value"]
      + (if entry is :lone(_) { ["Typed", "Error"] } else { worked.map(reading => reading.label) })
      + ["Next up"]
      + (if neighbor(stored, :up) is none { [] } else { ["Gap up"] })
      + ["Next down"]
      + (if neighbor(stored, :down) is none { [] } else { ["Gap down"] })
  claim result[1..1 + worked.size] == worked
  claim every reading in result {
    worked.has(reading) or has_right_digits(reading, stored, entry)
  }

  claim every reading in result {
    worked.has(reading) or has_right_summary(reading, stored, entry)
  }

  [value_reading("Exact value", stored)]
    + entry_readings(stored, entry)
    + side_readings(stored, :up)
    + side_readings(stored, :down)
}

fn entry_readings(stored: Float, entry: Entry) -> List<Reading> {
  match entry {
    :lone(number) => [typed_reading(number), error_reading(stored, number)]
    :calculation(calculation) => calculation_report.readings(stored, calculation)
  }
}

fn value_reading(label: Str, value: Float) -> Reading {
  claim result.label == label and shows_value(result.digits, value)

  decimal = exact.value_of(value) else return Reading { label, summary: value.name() }
  summary = if value.kind() == :zero {
    value.name()
  } else {
    "{decimal.in_brief(value_digits)}, a {value.name()}"
  }

  Reading { label, summary, digits: decimal.in_full() }
}

fn typed_reading(number: Number) -> Reading {
  label = "Typed"
  digits = match number {
    :decimal(decimal) => decimal.in_full()
    :infinity(is_negative) => if is_negative { "-infinity" } else { "infinity" }
    :nan(is_negative) => if is_negative { "-NaN" } else { "NaN" }
    :pattern(pattern) => return Reading {
      label,
      summary: patterns.in_hex(pattern),
      digits: digits_or_name(pattern),
    }
  }

  Reading { label, digits }
}

const no_error = "none: the stored value is exactly what was typed"
const other_zero = "none: both are zero, but their signs differ"

fn error_reading(stored: Float, number: Number) -> Reading {
  claim result.label == "Error" and shows_error(result.digits, stored, number)
  claim tells_side(result.summary, stored, number)
  claim tells_if_same(result.summary, stored, number)

  if stored.is_nan() { return error_line(nan_error) }

  wanted = number.as_decimal() else {
    // An infinity or a NaN was typed, and it stays one in either precision.
    landed = number.stored_in(stored.precision)
    if landed.is_nan() { return error_line(nan_error) }
    return error_line(if landed == stored { no_error } else { infinite })
  }

  decimal = exact.value_of(stored) else return error_line(infinite)
  finite_error_reading(decimal, wanted)
}

fn finite_error_reading(stored: BigDecimal, wanted: BigDecimal) -> Reading {
  error = stored.minus(wanted) else return error_line(
    "stored - typed, too far apart in size to write as one number",
    digits: "{stored.in_full()} - ({wanted.in_full()})",
  )

  if error.digits.is_zero() {
    // Only two zeros can be equal and have different signs.
    return error_line(if stored.is_negative == wanted.is_negative { no_error } else { other_zero })
  }

  summary = above_or_below(error.in_brief(distance_digits), error.is_negative, "what was typed")
  error_line(summary, digits: error.in_full())
}

fn side_readings(stored: Float, direction: Direction) -> List<Reading> {
  label = "Next {direction.name}"
  next = neighbor(stored, direction) else {
    reason = if stored.is_nan() {
      "a NaN has no neighbors"
    } else {
      "nothing lies beyond {stored.name()}"
    }

    return [Reading { label, summary: "none: {reason}" }]
  }

  [value_reading(label, next), gap_reading(stored, direction)]
}

fn gap_reading(stored: Float, direction: Direction) -> Reading {
  label = "Gap {direction.name}"
  gap = exact.gap(stored, direction) else return Reading { label, summary: infinite }
  Reading {
    label,
    summary: "{gap.size.in_brief(distance_digits)} = 2^{gap.power_of_two}",
    digits: gap.size.in_full(),
  }
}

// Whether a line's digits are exactly the number that its label promises.
spec fn has_right_digits(reading: Reading, stored: Float, entry: Entry) -> Bool {
  match reading.label {
    "Exact value" => shows_value(reading.digits, stored)
    "Typed" => entry is :lone(number) and match number {
      :decimal(wanted) => spells(reading.digits, wanted)
      :pattern(pattern) => shows_digits_or_name(reading.digits, pattern)
      else => number.is_written(reading.digits.lower_ascii())
    }
    "Error" => entry is :lone(number) and shows_error(reading.digits, stored, number)
    "Next up" => shows_value(reading.digits, neighbor(stored, :up))
    "Next down" => shows_value(reading.digits, neighbor(stored, :down))
    "Gap up" => shows(reading.digits, exact.gap(stored, :up)?.size)
    "Gap down" => shows(reading.digits, exact.gap(stored, :down)?.size)
    else => false
  }
}

// Where there's no number, there are no digits.
spec fn shows(digits: [u8], decimal: BigDecimal?) -> Bool {
  if decimal is some(found) { spells(digits, found) } else { digits == "" }
}

spec fn shows_value(digits: [u8], value: Float?) -> Bool {
  shows(digits, if value is some(found) { exact.value_of(found) } else { none })
}

spec fn shows_error(digits: [u8], stored: Float, number: Number) -> Bool {
  (some(decimal), some(wanted)) =
    (exact.value_of(stored), number.as_decimal()) else return digits == ""
  match decimal.minus(wanted) {
    some(error) => if error.digits.value() == 0 { digits == "" } else { spells(digits, error) }
    none => any left: Text {
      any right: Text {
        digits == left + " - (" + right + ")" and spells(left, decimal) and spells(right, wanted)
      }
    }
  }
}

// Whether a typed pattern is given, the error's line compares the two rightly, and a gap's line
// gives the right power of two.
spec fn has_right_summary(reading: Reading, stored: Float, entry: Entry) -> Bool {
  match reading.label {
    "Typed" if entry is :lone(:pattern(pattern)) => patterns.is_written(reading.summary, pattern)
      and reading.summary == reading.summary.lower_ascii()
    "Error" => entry is :lone(number)
      and tells_side(reading.summary, stored, number)
      and tells_if_same(reading.summary, stored, number)
    "Gap up" => tells_power(reading.summary, exact.gap(stored, :up))
    "Gap down" => tells_power(reading.summary, exact.gap(stored, :down))
    else => true
  }
}

spec fn tells_side(summary: Str, stored: Float, number: Number) -> Bool {
  (some(decimal), some(wanted)) = (exact.value_of(stored), number.as_decimal()) else return true
  error = decimal.minus(wanted) else return true
  if error.digits.value() == 0 { return summary.starts_with("none: ") }
  if error.is_negative { return summary.ends_with("is below what was typed") }
  summary.ends_with("is above what was typed")
}

spec fn tells_if_same(summary: Str, stored: Float, number: Number) -> Bool {
  (summary == "none: the stored value is exactly what was typed")
      == has_same_value_and_sign(stored, number)
    and (summary == "none: both are zero, but their signs differ")
      == are_opposite_zeros(stored, number)
}

spec fn are_opposite_zeros(stored: Float, number: Number) -> Bool {
  wanted = number.as_decimal() else return false
  wanted.digits.value() == 0 and stored.kind() == :zero and stored.is_negative != wanted.is_negative
}

spec fn has_same_value_and_sign(stored: Float, number: Number) -> Bool {
  if number.as_decimal() is some(wanted) {
    return stored.is_negative == wanted.is_negative
      and exact.value_of(stored) is some(decimal)
      and decimal.is_equal_to(wanted)
  }

  stored.kind() == :infinity and match number {
    :infinity(is_negative) => stored.is_negative == is_negative
    :pattern(pattern) => pattern.kind() == :infinity and stored.is_negative == pattern.is_negative
    else => false
  }
}

spec fn tells_power(summary: Str, gap: exact.Gap?) -> Bool {
  found = gap else return summary == "infinite"
  summary.ends_with(" = 2^{found.power_of_two}")
}
