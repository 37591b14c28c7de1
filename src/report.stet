// What's said underneath the bits: the exact value, the lines about the entry, and the neighbors.
import ./calculation_report
import ./decimals { BigDecimal }
import ./entries { Entry }
import ./exact
import ./float { Float }
import ./neighbors { Direction, neighbor }
import ./number_report
import ./numerals { spells }
import ./wording { Reading, distance_digits, infinite, value_digits }

pub fn readings(stored: Float, entry: Entry) -> List<Reading> {
  // The lines about the entry have their claims where they're made.
  spec about_entry = match entry {
    :lone(number) => number_report.readings(stored, number)
    :calculation(calculation) => calculation_report.readings(stored, calculation)
  }

  claim result.map(reading => reading.label)
    == ["Exact value"]
      + about_entry.map(reading => reading.label)
      + ["Next up"]
      + (if neighbor(stored, :up) is none { [] } else { ["Gap up"] })
      + ["Next down"]
      + (if neighbor(stored, :down) is none { [] } else { ["Gap down"] })
  claim shows_value(result[0].digits, stored)
  claim result[1..1 + about_entry.size] == about_entry
  claim every reading in result[1 + about_entry.size..] { shows_neighbor_or_gap(reading, stored) }

  [value_reading("Exact value", stored)]
    + entry_readings(stored, entry)
    + side_readings(stored, :up)
    + side_readings(stored, :down)
}

fn entry_readings(stored: Float, entry: Entry) -> List<Reading> {
  match entry {
    :lone(number) => number_report.readings(stored, number)
    :calculation(calculation) => calculation_report.readings(stored, calculation)
  }
}

fn value_reading(label: Str, value: Float) -> Reading {
  claim result.label == label and shows_value(result.digits, value)

  decimal = exact.value_of(value) else return Reading { label, summary: value.name() }
  summary = if value.kind() == :zero {
    value.name()
  } else {
    "{decimal.in_brief(value_digits)}, a {value.name()}"
  }

  Reading { label, summary, digits: decimal.in_full() }
}

fn side_readings(stored: Float, direction: Direction) -> List<Reading> {
  label = "Next {direction.name}"
  next = neighbor(stored, direction) else {
    reason = if stored.is_nan() {
      "a NaN has no neighbors"
    } else {
      "nothing lies beyond {stored.name()}"
    }

    return [Reading { label, summary: "none: {reason}" }]
  }

  [value_reading(label, next), gap_reading(stored, direction)]
}

fn gap_reading(stored: Float, direction: Direction) -> Reading {
  label = "Gap {direction.name}"
  gap = exact.gap(stored, direction) else return Reading { label, summary: infinite }
  Reading {
    label,
    summary: "{gap.size.in_brief(distance_digits)} = 2^{gap.power_of_two}",
    digits: gap.size.in_full(),
  }
}

// Whether a line has exactly the number that its label promises.
spec fn shows_neighbor_or_gap(reading: Reading, stored: Float) -> Bool {
  match reading.label {
    "Next up" => shows_value(reading.digits, neighbor(stored, :up))
    "Next down" => shows_value(reading.digits, neighbor(stored, :down))
    "Gap up" => shows_gap(reading, exact.gap(stored, :up))
    "Gap down" => shows_gap(reading, exact.gap(stored, :down))
    else => false
  }
}

spec fn shows_gap(reading: Reading, gap: exact.Gap?) -> Bool {
  shows(reading.digits, gap?.size) and tells_power(reading.summary, gap)
}

// Where there's no number, there are no digits.
spec fn shows(digits: [u8], decimal: BigDecimal?) -> Bool {
  if decimal is some(found) { spells(digits, found) } else { digits == "" }
}

spec fn shows_value(digits: [u8], value: Float?) -> Bool {
  shows(digits, if value is some(found) { exact.value_of(found) } else { none })
}

spec fn tells_power(summary: Str, gap: exact.Gap?) -> Bool {
  found = gap else return summary == "infinite"
  summary.ends_with(" = 2^{found.power_of_two}")
}
