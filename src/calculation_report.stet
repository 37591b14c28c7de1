// What's said about a calculation: its unrounded result, the error, and what each stage did.
import ./arithmetic { Outcome, Verdict }
import ./calculation { Calculation, Stage }
import ./exact
import ./float { Float }
import ./fractions
import ./ratios { Ratio }
import ./wording {
  Reading, above_or_below, digits_or_name, distance_digits, error_line, infinite, nan_error,
  shows_digits_or_name, value_digits,
}
import ./working

// `stored` is the calculation's result, or what the user has edited that into.
pub fn readings(stored: Float, calculation: Calculation) -> List<Reading> {
  claim result.size == 3 + calculation.stages.size
  claim result[0].label == "Typed" and result[0].digits == calculation.text
  claim shows_unrounded(result[1], working.unrounded_result(calculation))
  claim shows_error(result[2], stored, working.unrounded_result(calculation))
  claim every at, outcome in working.outcomes(calculation, stored.precision) {
    shows_stage(result[3 + at], at, calculation.stages[at], outcome)
  }

  unrounded = working.unrounded_result(calculation)
  var lines: List<Reading> = [
    Reading { label: "Typed", digits: calculation.text },
    unrounded_reading(unrounded),
    error_reading(stored, unrounded),
  ]

  for at, outcome in working.outcomes(calculation, stored.precision) {
    lines.push(stage_reading(at, calculation.stages[at], outcome))
  }

  lines
}

fn unrounded_reading(unrounded: Ratio?) -> Reading {
  claim shows_unrounded(result, unrounded)

  label = "Unrounded"
  number = unrounded else return Reading { label, summary: "undefined" }
  if number.is_zero() { return Reading { label, digits: number.in_full() } }
  Reading { label, summary: number.in_brief(value_digits), digits: number.in_full() }
}

fn error_reading(stored: Float, unrounded: Ratio?) -> Reading {
  claim shows_error(result, stored, unrounded)

  wanted = unrounded else return error_line("undefined")
  if stored.is_nan() { return error_line(nan_error) }
  if not stored.is_finite() { return error_line(infinite) }

  error = exact.ratio_of(stored).minus(wanted)
  if error.is_zero() {
    return error_line("none: the stored value equals the unrounded result")
  }

  summary =
    above_or_below(error.in_brief(distance_digits), error.is_negative(), "the unrounded result")
  error_line(summary, digits: error.in_full())
}

fn stage_reading(at: Size, stage: Stage, outcome: Outcome) -> Reading {
  claim shows_stage(result, at, stage, outcome)

  Reading {
    label: stage_name(at),
    summary: "{stage_text(stage)}: {verdict_text(outcome.verdict)}",
    digits: digits_or_name(outcome.value),
  }
}

fn stage_name(at: Size) -> Text { "#{at + 1}" }

fn stage_text(stage: Stage) -> Text {
  match stage {
    :number(text, _) => text
    :negation(operand) => "-{stage_name(operand)}"
    :operation(left, operator, right) => "{stage_name(left)} {operator.symbol} {stage_name(right)}"
  }
}

fn verdict_text(verdict: Verdict) -> Text {
  match verdict {
    :exact => "exact"
    :rounded(direction, distance, is_tie) => {
      tie = if is_tie { ", a tie" } else { "" }
      "rounded {direction.name} by {distance.in_brief(distance_digits)}{tie}"
    }
    :overflow => "overflow"
    :division_by_zero => "division by zero"
    :invalid => "invalid"
  }
}

spec fn shows_unrounded(reading: Reading, unrounded: Ratio?) -> Bool {
  reading.label == "Unrounded" and match unrounded {
    some(number) => fractions.spells(reading.digits, number.value())
    none => reading.summary == "undefined" and reading.digits == ""
  }
}

spec fn shows_error(reading: Reading, stored: Float, unrounded: Ratio?) -> Bool {
  (summary, digits) = (reading.summary, reading.digits)
  if reading.label != "Error" { return false }
  wanted = unrounded else return summary == "undefined" and digits == ""
  if stored.is_nan() { return summary.starts_with("undefined: ") and digits == "" }
  if stored.kind() == :infinity { return summary == "infinite" and digits == "" }

  error = fractions.of_float(stored).minus(wanted.value())
  if error.top == 0 {
    return summary == "none: the stored value equals the unrounded result" and digits == ""
  }

  fractions.spells(digits, error)
    and if error.top > 0 {
      summary.ends_with("is above the unrounded result")
    } else {
      summary.ends_with("is below the unrounded result")
    }
}

spec fn shows_stage(reading: Reading, at: Int, stage: Stage, outcome: Outcome) -> Bool {
  what = match stage {
    :number(text, _) => text
    :negation(operand) => "-#{operand + 1}"
    :operation(left, :add, right) => "#{left + 1} + #{right + 1}"
    :operation(left, :subtract, right) => "#{left + 1} - #{right + 1}"
    :operation(left, :multiply, right) => "#{left + 1} * #{right + 1}"
    :operation(left, :divide, right) => "#{left + 1} / #{right + 1}"
  }

  reading.label == "#{at + 1}"
    and tells_verdict(reading.summary, what, outcome.verdict)
    and shows_digits_or_name(reading.digits, outcome.value)
}

spec fn tells_verdict(summary: [u8], what: [u8], verdict: Verdict) -> Bool {
  match verdict {
    :exact => summary == what + ": exact"
    :rounded(direction, distance, is_tie) => summary
      == what
        + (if direction == :up { ": rounded up by " } else { ": rounded down by " })
        + distance.in_brief(4)
        + (if is_tie { ", a tie" } else { "" })
    :overflow => summary == what + ": overflow"
    :division_by_zero => summary == what + ": division by zero"
    :invalid => summary == what + ": invalid"
  }
}
