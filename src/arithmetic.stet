// IEEE 754's four operations, and what the rounding of each did to its exact result.
import ./exact
import ./float { Float, Precision }
import ./neighbors { Direction, neighbor }
import ./ratios { Ratio }
import ./rounding
import ./typed { Typed }

pub table Operator | symbol: Str {
  add              | "+"
  subtract         | "-"
  multiply         | "*"
  divide           | "/"
}

// Returns none if it would divide by zero.
pub fn Operator.unrounded(self, left: Ratio, right: Ratio) -> Ratio? {
  match self {
    :add => left.plus(right)
    :subtract => left.minus(right)
    :multiply => left.times(right)
    :divide => left.divided_by(right)
  }
}

pub type Verdict =
  | exact
  | rounded(direction: Direction, distance: Ratio, is_tie: Bool)
  | overflow
  | division_by_zero
  | invalid

pub data Outcome { value: Float, verdict: Verdict }

// The number's exponent has to be small enough to multiply out.
pub fn store(typed: Typed, precision: Precision) -> Outcome {
  value = typed.stored_in(precision)
  :number(number) = typed else return Outcome { value, verdict: :exact }
  Outcome { value, verdict: judge(value, ratios.from_decimal(number)) }
}

pub fn negate(value: Float) -> Outcome {
  Outcome { value: Float { ..value, is_negative: not value.is_negative }, verdict: :exact }
}

// No NaN that can be typed is a signaling one, so a NaN as an operand is never invalid.
pub fn operate(operator: Operator, left: Float, right: Float) -> Outcome {
  require left.precision == right.precision
  claim result.value.precision == left.precision

  if left.is_nan() or right.is_nan() { return nan(left.precision, :exact) }
  match operator {
    :add => add(left, right)
    :subtract => add(left, negate(right).value)
    :multiply => multiply(left, right)
    :divide => divide(left, right)
  }
}

fn add(left: Float, right: Float) -> Outcome {
  if left.is_finite() and right.is_finite() {
    sum = exact.ratio_of(left).plus(exact.ratio_of(right))

    // Two numbers that cancel give positive zero.
    is_negative = sum.is_negative() or (left.is_negative and right.is_negative)
    return round(sum, left.precision, is_negative)
  }

  if left.is_finite() { return Outcome { value: right, verdict: :exact } }
  if right.is_finite() or left == right { return Outcome { value: left, verdict: :exact } }
  nan(left.precision, :invalid)
}

fn multiply(left: Float, right: Float) -> Outcome {
  (precision, is_negative) = (left.precision, left.is_negative != right.is_negative)
  if left.is_finite() and right.is_finite() {
    return round(exact.ratio_of(left).times(exact.ratio_of(right)), precision, is_negative)
  }

  if left.kind() == :zero or right.kind() == :zero { return nan(precision, :invalid) }
  Outcome { value: Float.infinity(precision, is_negative), verdict: :exact }
}

fn divide(left: Float, right: Float) -> Outcome {
  (precision, is_negative) = (left.precision, left.is_negative != right.is_negative)
  infinity = Float.infinity(precision, is_negative)
  match (left.kind(), right.kind()) {
    (:infinity, :infinity) | (:zero, :zero) => nan(precision, :invalid)
    (:infinity, _) => Outcome { value: infinity, verdict: :exact }
    (_, :infinity) => Outcome { value: Float.zero(precision, is_negative), verdict: :exact }
    else => match exact.ratio_of(left).divided_by(exact.ratio_of(right)) {
      some(quotient) => round(quotient, precision, is_negative)
      none => Outcome { value: infinity, verdict: :division_by_zero }
    }
  }
}

fn nan(precision: Precision, take verdict: Verdict) -> Outcome {
  Outcome { value: Float.quiet_nan(precision, false), verdict }
}

// The sign is given apart, since a ratio's zero has none.
fn round(wanted: Ratio, precision: Precision, is_negative: Bool) -> Outcome {
  size = wanted.numerator.magnitude.shl(precision.binary_places())
  value = rounding.nearest_to_ratio(size, wanted.denominator, precision, is_negative)
  Outcome { value, verdict: judge(value, wanted) }
}

// Says what happened when `wanted` landed on `stored`.
fn judge(stored: Float, wanted: Ratio) -> Verdict {
  if not stored.is_finite() { return :overflow }
  error = exact.ratio_of(stored).minus(wanted)
  if error.is_zero() { return :exact }

  direction: Direction = if error.is_negative() { :down } else { :up }
  passed_over = neighbor(stored, if direction == :up { :down } else { :up })
    else panic("a finite value has both neighbors")
  is_tie = exact.ratio_of(passed_over).minus(wanted).plus(error).is_zero()
  :rounded(direction, error.abs(), is_tie)
}
