// What's said about a calculation: its unrounded result, the error, and what each stage did.
import ./arithmetic { Outcome, Verdict }
import ./calculation { Calculation, Stage }
import ./exact
import ./float { Float }
import ./ratios { Ratio }
import ./report { Reading, distance_digits, value_digits }
import ./working

// `stored` is the calculation's result, or what the user has edited that into.
pub fn readings(stored: Float, calculation: Calculation) -> List<Reading> {
  unrounded = working.unrounded_result(calculation)
  var lines: List<Reading> = [
    Reading { label: "Typed", digits: calculation.text },
    unrounded_reading(unrounded),
    error_reading(stored, unrounded),
  ]

  for at, outcome in working.outcomes(calculation, stored.precision) {
    lines.push(stage_reading(at, calculation.stages[at], outcome))
  }

  lines
}

fn unrounded_reading(unrounded: Ratio?) -> Reading {
  label = "Unrounded"
  number = unrounded else return Reading { label, summary: "undefined" }
  if number.is_zero() { return Reading { label, digits: number.in_full() } }
  Reading { label, summary: number.in_brief(value_digits), digits: number.in_full() }
}

fn error_reading(stored: Float, unrounded: Ratio?) -> Reading {
  label = "Error"
  wanted = unrounded else return Reading { label, summary: "undefined" }
  if stored.is_nan() { return Reading { label, summary: report.nan_error } }
  if not stored.is_finite() { return Reading { label, summary: "infinite" } }

  error = exact.ratio_of(stored).minus(wanted)
  if error.is_zero() {
    return Reading { label, summary: "none: the stored value equals the unrounded result" }
  }

  side = if error.is_negative() { "below" } else { "above" }
  Reading {
    label,
    summary: "{error.in_brief(distance_digits)}: the stored value is {side} the unrounded result",
    digits: error.in_full(),
  }
}

fn stage_reading(at: Size, stage: Stage, outcome: Outcome) -> Reading {
  Reading {
    label: stage_name(at),
    summary: "{stage_text(stage)}: {verdict_text(outcome.verdict)}",
    digits: if exact.value_of(outcome.value) is some(number) {
      number.in_full()
    } else {
      outcome.value.name()
    },
  }
}

fn stage_name(at: Size) -> Text { "#{at + 1}" }

fn stage_text(stage: Stage) -> Text {
  match stage {
    :number(text, _) => text
    :negation(operand) => "-{stage_name(operand)}"
    :operation(left, operator, right) => "{stage_name(left)} {operator.symbol} {stage_name(right)}"
  }
}

fn verdict_text(verdict: Verdict) -> Text {
  match verdict {
    :exact => "exact"
    :rounded(direction, distance, is_tie) => {
      tie = if is_tie { ", a tie" } else { "" }
      "rounded {direction.name} by {distance.in_brief(distance_digits)}{tie}"
    }
    :overflow => "overflow"
    :division_by_zero => "division by zero"
    :invalid => "invalid"
  }
}
