// Short ways for tests to write a pattern or a number, and to look at an answer.
import ./calculation { Calculation }
import ./decimals { BigDecimal }
import ./entries { Entry }
import ./float { Float }
import ./neighbors { Direction }
import ./numbers { Number }
import ./wording { Reading }

pub fn single(bits: u32) -> Float { Float.from_bits(:single, bits) }
pub fn double(bits: u64) -> Float { Float.from_bits(:double, bits) }

pub fn decimal(text: Str) -> BigDecimal { decimals.parse(text) else panic("it isn't a decimal") }

pub fn lone(text: Str) -> Number { numbers.parse(text) else panic("it isn't a lone number") }

pub fn entry(text: Str) -> Entry { entries.parse(text) else panic("it can't be typed") }

pub fn parsed(text: Str) -> Calculation {
  calculation.parse(text) else panic("it isn't a calculation")
}

// A double holds any single exactly.
pub fn as_f64(value: Float) -> F64 {
  match value.precision {
    :single => F64(F32.from_bits(u32(value.bits())))
    :double => F64.from_bits(value.bits())
  }
}

// What the machine's own nextafter gives.
pub fn machine_neighbor(value: Float, direction: Direction) -> Float {
  far = if direction == :up { F32.infinity() } else { -F32.infinity() }
  match value.precision {
    :single => single(F32.from_bits(u32(value.bits())).nextafter(far).bits())
    :double => double(F64.from_bits(value.bits()).nextafter(F64(far)).bits())
  }
}

pub fn labeled(all: [Reading], label: Str) -> Reading {
  all.first_where(reading => reading.label == label) else panic("there's no line {label}")
}
