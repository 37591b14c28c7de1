// Short ways for tests to write a pattern.
import ./float { Float }

pub fn single(bits: u32) -> Float { Float.from_bits(:single, bits) }
pub fn double(bits: u64) -> Float { Float.from_bits(:double, bits) }
