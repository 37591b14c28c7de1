// Lemmas for the claims in decimals.stet.
part of decimals

proof fn dwarfs_if_far_above(large: BigDecimal, small: BigDecimal) {
  require large.digits.value() > 0, small.digits.value() > 0

  spec room = large.exponent.value() - small.exponent.value() - 2_000
  claim if room >= big.bit_size(small.digits.value()) { large.dwarfs(small) }

  size = big.bit_size(small.digits.value())
  if room >= size {
    big.bit_size_upper_bound(small.digits.value())
    big.power_of_two_is_monotonic(size, room)
    tens_outgrow_twos(room)
  }
}

pub proof fn tens_outgrow_twos(n: Int) { claim power(2, n) <= power(10, n) }

spec fn sign_size(text: [u8]) -> Int {
  if text.size > 0 and (text[0] == '+' or text[0] == '-') { 1 } else { 0 }
}

// Cuts up any text where `parse` does.
spec fn pieces_of(text: [u8]) -> Numeral {
  (mantissa, after_marker) = text[sign_size(text)..].cut('e')
  (whole, after_point) = mantissa.cut('.')
  exponent = after_marker else []
  Numeral {
    sign: text[..sign_size(text)],
    whole,
    point: if after_point is none { [] } else { ['.'] },
    places: after_point else [],
    marker: if after_marker is none { [] } else { ['e'] },
    exponent_sign: exponent[..sign_size(exponent)],
    exponent: exponent[sign_size(exponent)..],
  }
}

proof fn pieces_make_text(text: [u8]) {
  claim if pieces_of(text).is_well_formed() { pieces_of(text).is_written(text) }
}

// A text can be taken as a numeral in only one way.
proof fn pieces_are_unique(numeral: Numeral, text: [u8]) {
  require numeral.is_written(text)
  claim pieces_of(text) == numeral
}
