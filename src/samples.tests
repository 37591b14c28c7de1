// Short ways for tests to write a pattern or a number, and to look at an answer.
import ./calculation { Calculation }
import ./decimals { BigDecimal }
import ./entries { Entry }
import ./float { Float }
import ./report { Reading }
import ./typed { Typed }

pub fn single(bits: u32) -> Float { Float.from_bits(:single, bits) }
pub fn double(bits: u64) -> Float { Float.from_bits(:double, bits) }

pub fn number(text: Str) -> BigDecimal { decimals.parse(text) else panic("it isn't a number") }

pub fn lone(text: Str) -> Typed { typed.parse(text) else panic("it isn't a lone number") }

pub fn entry(text: Str) -> Entry { entries.parse(text) else panic("it can't be typed") }

pub fn parsed(text: Str) -> Calculation {
  calculation.parse(text) else panic("it isn't a calculation")
}

// A double holds any single exactly.
pub fn on_machine(value: Float) -> F64 {
  match value.precision {
    :single => F64(F32.from_bits(u32(value.bits())))
    :double => F64.from_bits(value.bits())
  }
}

pub fn labeled(all: [Reading], label: Str) -> Reading {
  all.first_where(reading => reading.label == label) else panic("there's no line {label}")
}
