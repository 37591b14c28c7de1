// The values on either side of a float, as IEEE 754's nextUp and nextDown give them.
import ./float { Float, units_grow }

pub type Direction = up | down

pub fn neighbor(value: Float, direction: Direction) -> Float? {
  // Only a NaN, or an infinity that's already at that end, has no neighbor.
  claim (result is none)
    == (value.is_nan() or (value.kind() == :infinity and value.is_negative == (direction == :down)))

  // A neighbor is a number on the right side, and no other number comes before it.
  claim if result is some(next) {
    next.precision == value.precision and not next.is_nan() and is_past(next, value, direction)
  }

  claim every other: Float {
    if result is some(next) and other.precision == value.precision {
      not (is_past(other, value, direction) and is_past(next, other, direction))
    }
  } by {
    if result is some(next) and other.precision == value.precision {
      units_grow(value, other)
      units_grow(other, value)
      units_grow(next, other)
      units_grow(other, next)
    }
  }

  // Only a step away from a zero can change the sign, so a step onto one keeps it.
  claim if result is some(next) and value.kind() != :zero { next.is_negative == value.is_negative }

  if value.is_nan() { return none }
  is_down = direction == :down

  // The two zeros are equal, so neither is the other's neighbor.
  if value.kind() == :zero { return Float { ..value, is_negative: is_down, fraction: 1 } }
  if value.is_negative != is_down { return toward_zero(value) }
  if value.kind() == :infinity { none } else { away_from_zero(value) }
}

spec fn is_past(value: Float, start: Float, direction: Direction) -> Bool {
  match direction {
    :up => value.signed_units() > start.signed_units()
    :down => value.signed_units() < start.signed_units()
  }
}

fn away_from_zero(value: Float) -> Float {
  require value.is_finite()

  if value.fraction + 1 < value.precision.hidden_bit() {
    Float { ..value, fraction: value.fraction + 1 }
  } else {
    Float { ..value, exponent: value.exponent + 1, fraction: 0 }
  }
}

fn toward_zero(value: Float) -> Float {
  require value.kind() != :zero

  if value.fraction > 0 {
    Float { ..value, fraction: value.fraction - 1 }
  } else {
    Float { ..value, exponent: value.exponent - 1, fraction: value.precision.hidden_bit() - 1 }
  }
}
