// Works a calculation out, as a machine would and as if nothing were ever rounded.
import ./arithmetic { Outcome }
import ./calculation { Calculation }
import ./float { Float, Precision }
import ./ratios { Ratio }

// Returns one outcome for each stage.
pub fn outcomes(calculation: Calculation, precision: Precision) -> List<Outcome> {
  claim result.size == calculation.stages.size
  claim every outcome in result { outcome.value.precision == precision }

  var done = List<Outcome>()
  for at, stage in calculation.stages {
    invariant done.size == at and every outcome in done { outcome.value.precision == precision }

    outcome = match stage {
      :number(_, number) => arithmetic.store(number, precision)
      :negation(operand) => arithmetic.negate(done[operand].value)
      :operation(left, operator, right) =>
        arithmetic.operate(operator, done[left].value, done[right].value)
    }

    done.push(outcome)
  }

  done
}

pub fn stored_result(calculation: Calculation, precision: Precision) -> Float {
  outcomes(calculation, precision)[calculation.stages.size - 1].value
}

// Returns none if an infinity or a NaN was typed, or a divisor is zero.
pub fn unrounded_result(calculation: Calculation) -> Ratio? {
  var done = List<Ratio>()
  for at, stage in calculation.stages {
    invariant done.size == at

    value = match stage {
      :number(_, :number(number)) => ratios.from_decimal(number)
      :number(_, _) => return none
      :negation(operand) => done[operand].negated()
      :operation(left, operator, right) => try operator.unrounded(done[left], done[right])
    }

    done.push(value)
  }

  done.pop()
}
