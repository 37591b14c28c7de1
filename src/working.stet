// Works a calculation out, as a machine would and as if nothing were ever rounded.
import ./arithmetic { Outcome }
import ./calculation { Calculation, Stage }
import ./float { Float, Precision }
import ./fractions { Fraction }
import ./ieee
import ./ratios { Ratio }

// Returns one outcome for each stage.
pub fn outcomes(calculation: Calculation, precision: Precision) -> List<Outcome> {
  claim result.size == calculation.stages.size
  claim every outcome in result { outcome.value.precision == precision }
  claim every at in 0..result.size { is_worked(calculation.stages[at], result[..at], result[at]) }

  var done = List<Outcome>()
  for at, stage in calculation.stages {
    invariant done.size == at and every outcome in done { outcome.value.precision == precision }

    outcome = match stage {
      :number(_, number) => arithmetic.store(number, precision)
      :negation(operand) => arithmetic.negate(done[operand].value)
      :operation(left, operator, right) =>
        arithmetic.operate(operator, done[left].value, done[right].value)
    }

    done.push(outcome)
  }

  done
}

// Whether the outcome is what IEEE 754 makes of the values that the earlier stages stored.
spec fn is_worked(stage: Stage, earlier: [Outcome], outcome: Outcome) -> Bool {
  match stage {
    :number(_, number) => ieee.is_stored(number, outcome)
    :negation(operand) =>
      operand < earlier.size and ieee.is_negation(earlier[operand].value, outcome)
    :operation(left, operator, right) => max(left, right) < earlier.size
      and ieee.is_operation(operator, earlier[left].value, earlier[right].value, outcome)
  }
}

pub fn stored_result(calculation: Calculation, precision: Precision) -> Float {
  claim result.precision == precision
  claim outcomes(calculation, precision).last() is some(last) and result == last.value

  outcomes(calculation, precision)[calculation.stages.size - 1].value
}

// Returns none if an infinity or a NaN was typed, or a divisor is zero.
pub fn unrounded_result(calculation: Calculation) -> Ratio? {
  spec stages = calculation.stages
  claim (result is not none) == every at in 0..stages.size { is_defined(stages, at) }
  claim if result is some(found) { found.value() == unrounded(stages, stages.size - 1) }

  var done = List<Ratio>()
  for at, stage in calculation.stages {
    invariant done.size == at
    invariant every i in 0..at {
      is_defined(stages, i) and done[i].value() == unrounded(stages, i)
    }

    value = match stage {
      :number(_, number) => try number.as_ratio()
      :negation(operand) => done[operand].negated()
      :operation(left, operator, right) => try operator.unrounded(done[left], done[right])
    }

    done.push(value)
  }

  done.pop()
}

// A stage's value if nothing is rounded. It means nothing unless every stage is defined.
spec fn unrounded(stages: [Stage], at: Int) -> Fraction {
  decreases max(at, 0)

  match stages.get(at) {
    some(:number(_, number)) if number.as_fraction() is some(fraction) => fraction
    some(:negation(operand)) if operand < at => unrounded(stages, operand).negated()
    some(:operation(left, operator, right)) if left < at and right < at =>
      ieee.exactly(operator, unrounded(stages, left), unrounded(stages, right))
    else => Fraction { top: 0, bottom: 1 }
  }
}

spec fn is_defined(stages: [Stage], at: Int) -> Bool {
  match stages.get(at) {
    some(:number(_, number)) => number.as_fraction() is not none
    some(:operation(_, :divide, divisor)) => unrounded(stages, divisor).top != 0
    else => true
  }
}
