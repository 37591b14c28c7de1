// What IEEE 754 and NOTES.md ask of each operation, and when a verdict is true. The claims on the
// arithmetic are stated in these terms, and nothing here is run.
import big { power }
import ./arithmetic { Operator, Outcome }
import ./float { Float }
import ./fractions { Fraction, of_float }
import ./neighbors { Direction, neighbor }
import ./numbers { Number }
import ./rounding { is_nearest }

pub spec fn is_stored(number: Number, outcome: Outcome) -> Bool {
  number.lands_on(outcome.value) and match number.as_fraction() {
    some(wanted) => is_true_of(outcome, wanted)
    none => outcome.verdict is :exact
  }
}

pub spec fn is_negation(operand: Float, outcome: Outcome) -> Bool {
  outcome.value == operand.flipped(operand.precision.width() - 1) and outcome.verdict is :exact
}

pub spec fn is_operation(operator: Operator, left: Float, right: Float, outcome: Outcome) -> Bool {
  (value, verdict) = (outcome.value, outcome.verdict)
  is_plain_nan = Number.nan(false).lands_on(value)
  if is_invalid(operator, left, right) { return is_plain_nan and verdict is :invalid }
  if left.is_nan() or right.is_nan() { return is_plain_nan and verdict is :exact }
  if value.is_negative != is_negative(operator, left, right) { return false }

  if operator == :divide and right.kind() == :infinity {
    return value.kind() == :zero and verdict is :exact
  }

  if left.kind() == :infinity or right.kind() == :infinity {
    return value.kind() == :infinity and verdict is :exact
  }

  if operator == :divide and right.kind() == :zero {
    return value.kind() == :infinity and verdict is :division_by_zero
  }

  is_rounding(outcome, exactly(operator, of_float(left), of_float(right)))
}

pub spec fn exactly(operator: Operator, left: Fraction, right: Fraction) -> Fraction {
  match operator {
    :add => left.plus(right)
    :subtract => left.minus(right)
    :multiply => left.times(right)
    :divide => left.over(right)
  }
}

// This is section 7.2's list.
spec fn is_invalid(operator: Operator, left: Float, right: Float) -> Bool {
  match (operator, left.kind(), right.kind()) {
    (_, :signaling_nan, _) | (_, _, :signaling_nan) => true
    (:add, :infinity, :infinity) => left.is_negative != right.is_negative
    (:subtract, :infinity, :infinity) => left.is_negative == right.is_negative
    (:multiply, :zero, :infinity) | (:multiply, :infinity, :zero) => true
    (:divide, :zero, :zero) | (:divide, :infinity, :infinity) => true
    else => false
  }
}

// The result's sign, from section 6.3. If a sum's terms have different signs, the larger one
// decides, and an exact zero is positive.
spec fn is_negative(operator: Operator, left: Float, right: Float) -> Bool {
  if operator is :multiply | :divide { return left.is_negative != right.is_negative }
  is_right_negative = right.is_negative != (operator == :subtract)
  if left.is_negative == is_right_negative or not left.is_finite() { return left.is_negative }
  if not right.is_finite() { return is_right_negative }
  if left.is_negative { left.units() > right.units() } else { right.units() > left.units() }
}

// Whether the value's size is the nearest to the exact result's, and the verdict is true.
pub spec fn is_rounding(outcome: Outcome, wanted: Fraction) -> Bool {
  in_units = wanted.abs().top * power(2, outcome.value.precision.binary_places())
  is_nearest(outcome.value, in_units, wanted.bottom) and is_true_of(outcome, wanted)
}

// Whether the verdict says what happened when `wanted` landed on the value.
pub spec fn is_true_of(outcome: Outcome, wanted: Fraction) -> Bool {
  value = outcome.value
  error = of_float(value).minus(wanted)
  match outcome.verdict {
    :exact => value.is_finite() and error.top == 0
    :rounded(direction, distance, is_tie) => value.is_finite()
      and (if direction == :up { error.top > 0 } else { error.top < 0 })
      and distance.value() == error.abs()
      and is_tie == (is_halfway(wanted, value, :up) or is_halfway(wanted, value, :down))
    :overflow => value.kind() == :infinity
    :division_by_zero | :invalid => false
  }
}

pub spec fn is_halfway(wanted: Fraction, value: Float, direction: Direction) -> Bool {
  next = neighbor(value, direction) else return false
  wanted.equals(Fraction {
    top: value.signed_units() + next.signed_units(),
    bottom: 2 * power(2, value.precision.binary_places()),
  })
}
