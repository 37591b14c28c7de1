// IEEE 754's four operations, and what the rounding of each did to its exact result.
import ./exact
import ./float { Float, Precision }
import ./fractions { Fraction, of_float }
import ./ieee
import ./neighbors { Direction, neighbor }
import ./numbers { Number }
import ./ratios { Ratio }
import ./rounding

pub table Operator | symbol: Str {
  add              | "+"
  subtract         | "-"
  multiply         | "*"
  divide           | "/"
}

// Returns none if it would divide by zero.
pub fn Operator.unrounded(self, left: Ratio, right: Ratio) -> Ratio? {
  claim (result is none) == (self == :divide and right.value().top == 0)
  claim if result is some(found) {
    found.value() == ieee.exactly(self, left.value(), right.value())
  }

  match self {
    :add => left.plus(right)
    :subtract => left.minus(right)
    :multiply => left.times(right)
    :divide => left.divided_by(right)
  }
}

pub type Verdict =
  | exact
  | rounded(direction: Direction, distance: Ratio, is_tie: Bool)
  | overflow
  | division_by_zero
  | invalid

pub data Outcome { value: Float, verdict: Verdict }

// The number's exponent has to be small enough to multiply out.
pub fn store(number: Number, precision: Precision) -> Outcome {
  claim result.value.precision == precision and ieee.is_stored(number, result)

  value = number.stored_in(precision)
  wanted = number.as_ratio() else return Outcome { value, verdict: :exact }
  Outcome { value, verdict: judge(value, wanted) }
}

pub fn negate(value: Float) -> Outcome {
  claim result.value.precision == value.precision and ieee.is_negation(value, result)

  Outcome { value: Float { ..value, is_negative: not value.is_negative }, verdict: :exact }
}

pub fn operate(operator: Operator, left: Float, right: Float) -> Outcome {
  require left.precision == right.precision
  claim result.value.precision == left.precision
    and ieee.is_operation(operator, left, right, result)

  if left.is_nan() or right.is_nan() {
    is_signaling = left.kind() == :signaling_nan or right.kind() == :signaling_nan
    return nan(left.precision, if is_signaling { :invalid } else { :exact })
  }

  match operator {
    :add => add(left, right)
    :subtract => add(left, negate(right).value)
    :multiply => multiply(left, right)
    :divide => divide(left, right)
  }
}

fn add(left: Float, right: Float) -> Outcome {
  require left.precision == right.precision, not left.is_nan(), not right.is_nan()
  claim result.value.precision == left.precision and ieee.is_operation(:add, left, right, result)

  if left.is_finite() and right.is_finite() {
    sum = exact.ratio_of(left).plus(exact.ratio_of(right))
    proof sum_has_sign_of_units(left, right)

    // Two numbers that cancel give positive zero.
    is_negative = sum.is_negative() or (left.is_negative and right.is_negative)
    return round(sum, left.precision, is_negative)
  }

  if left.is_finite() { return Outcome { value: right, verdict: :exact } }
  if right.is_finite() or left == right { return Outcome { value: left, verdict: :exact } }
  nan(left.precision, :invalid)
}

fn multiply(left: Float, right: Float) -> Outcome {
  require left.precision == right.precision, not left.is_nan(), not right.is_nan()
  claim result.value.precision == left.precision
    and ieee.is_operation(:multiply, left, right, result)

  (precision, is_negative) = (left.precision, left.is_negative != right.is_negative)
  if left.is_finite() and right.is_finite() {
    return round(exact.ratio_of(left).times(exact.ratio_of(right)), precision, is_negative)
  }

  if left.kind() == :zero or right.kind() == :zero { return nan(precision, :invalid) }
  Outcome { value: Float.infinity(precision, is_negative), verdict: :exact }
}

fn divide(left: Float, right: Float) -> Outcome {
  require left.precision == right.precision, not left.is_nan(), not right.is_nan()
  claim result.value.precision == left.precision and ieee.is_operation(:divide, left, right, result)

  (precision, is_negative) = (left.precision, left.is_negative != right.is_negative)
  infinity = Float.infinity(precision, is_negative)
  match (left.kind(), right.kind()) {
    (:infinity, :infinity) | (:zero, :zero) => nan(precision, :invalid)
    (:infinity, _) => Outcome { value: infinity, verdict: :exact }
    (_, :infinity) => Outcome { value: Float.zero(precision, is_negative), verdict: :exact }
    else => match exact.ratio_of(left).divided_by(exact.ratio_of(right)) {
      some(quotient) => round(quotient, precision, is_negative)
      none => Outcome { value: infinity, verdict: :division_by_zero }
    }
  }
}

fn nan(precision: Precision, take verdict: Verdict) -> Outcome {
  Outcome { value: Float.quiet_nan(precision, false), verdict }
}

// The sign is given apart, since a ratio's zero has none.
fn round(wanted: Ratio, precision: Precision, is_negative: Bool) -> Outcome {
  claim result.value.precision == precision and result.value.is_negative == is_negative
  claim ieee.is_rounding(result, wanted.value())

  size = wanted.numerator.magnitude.shl(precision.binary_places())
  value = rounding.nearest_to_ratio(size, wanted.denominator, precision, is_negative)
  Outcome { value, verdict: judge(value, wanted) }
}

// Says what happened when `wanted` landed on `stored`.
fn judge(stored: Float, wanted: Ratio) -> Verdict {
  require not stored.is_nan()
  claim ieee.is_true_of(Outcome { value: stored, verdict: result }, wanted.value())

  if not stored.is_finite() { return :overflow }
  error = exact.ratio_of(stored).minus(wanted)
  if error.is_zero() { return :exact }

  direction: Direction = if error.is_negative() { :down } else { :up }
  back: Direction = if direction == :up { :down } else { :up }
  passed_over = neighbor(stored, back) else panic("a finite value has both neighbors")
  proof halfway_if_errors_cancel(wanted.value(), stored, back)
  proof not_halfway_on_far_side(wanted.value(), stored, direction)
  is_tie = exact.ratio_of(passed_over).minus(wanted).plus(error).is_zero()
  :rounded(direction, error.abs(), is_tie)
}

proof fn sum_has_sign_of_units(left: Float, right: Float) {
  require left.precision == right.precision
  claim (of_float(left).plus(of_float(right)).top < 0)
    == (left.signed_units() + right.signed_units() < 0)
  claim left.units() >= 0 and right.units() >= 0
}

proof fn halfway_if_errors_cancel(wanted: Fraction, stored: Float, direction: Direction) {
  require wanted.bottom > 0
  claim if neighbor(stored, direction) is some(next) {
    errors = of_float(next).minus(wanted).plus(of_float(stored).minus(wanted))
    ieee.is_halfway(wanted, stored, direction) == (errors.top == 0)
  }
}

// A number that was rounded up is nowhere between the stored value and the next one up.
proof fn not_halfway_on_far_side(wanted: Fraction, stored: Float, direction: Direction) {
  require wanted.bottom > 0
  require (of_float(stored).minus(wanted).top < 0) == (direction == :down)
  claim not ieee.is_halfway(wanted, stored, direction)
}
