// Lemmas for the claims in decimals.stet.
part of decimals

proof fn dwarfs_if_far_above(large: BigDecimal, small: BigDecimal) {
  require large.digits.value() > 0, small.digits.value() > 0

  spec room = large.exponent.value() - small.exponent.value() - 2_000
  claim if room >= big.bit_size(small.digits.value()) { large.dwarfs(small) }

  size = big.bit_size(small.digits.value())
  if room >= size {
    big.bit_size_upper_bound(small.digits.value())
    big.power_of_two_is_monotonic(size, room)
    tens_outgrow_twos(room)
  }
}

proof fn dwarfed_is_unequal(large: BigDecimal, small: BigDecimal) {
  claim if large.dwarfs(small) {
    not large.is_equal_to(small) and not small.is_equal_to(large)
  }

  apart = large.exponent.value() - small.exponent.value()
  if large.dwarfs(small) { big.exponents_add(10, apart - 2_000, 2_000) }
}

pub proof fn tens_outgrow_twos(n: Int) { claim power(2, n) <= power(10, n) }

spec fn sign_size(text: [u8]) -> Int {
  if text.size > 0 and (text[0] == '+' or text[0] == '-') { 1 } else { 0 }
}

// Cuts up any text where `parse` does.
spec fn pieces_of(text: [u8]) -> Numeral {
  (mantissa, after_marker) = text[sign_size(text)..].cut('e')
  (whole, after_point) = mantissa.cut('.')
  exponent = after_marker else []
  Numeral {
    sign: text[..sign_size(text)],
    whole,
    point: if after_point is none { [] } else { ['.'] },
    places: after_point else [],
    marker: if after_marker is none { [] } else { ['e'] },
    exponent_sign: exponent[..sign_size(exponent)],
    exponent: exponent[sign_size(exponent)..],
  }
}

proof fn pieces_make_text(text: [u8]) {
  claim if pieces_of(text).is_well_formed() { pieces_of(text).is_written(text) }
}

// A text can be taken as a numeral in only one way.
proof fn pieces_are_unique(numeral: Numeral, text: [u8]) {
  require numeral.is_written(text)
  claim pieces_of(text) == numeral
}

// Whether the text is a numeral with no sign, for digits × 10^last_place.
spec fn spells_unsigned(text: [u8], digits: Int, last_place: Int) -> Bool {
  any numeral: Numeral { is_unsigned(numeral, text, digits, last_place) }
}

spec fn is_unsigned(numeral: Numeral, text: [u8], digits: Int, last_place: Int) -> Bool {
  numeral.is_written(text)
    and numeral.sign == ""
    and is_same_amount(numeral.digits(), numeral.last_place(), digits, last_place)
}

// The numeral with just these digits on either side of its point.
spec fn plain(whole: [u8], places: [u8]) -> Numeral {
  Numeral {
    sign: [],
    whole,
    point: if places.size > 0 { ['.'] } else { [] },
    places,
    marker: [],
    exponent_sign: [],
    exponent: [],
  }
}

spec fn are_zeros(text: [u8]) -> Bool {
  every c in text { c == '0' }
}

proof fn leading_zeros_add_nothing(zeros: [u8], digits: [u8]) {
  require are_zeros(zeros)
  claim value_of_digits(zeros + digits, 10) == value_of_digits(digits, 10)

  if digits.size > 0 {
    leading_zeros_add_nothing(zeros, digits[..digits.size - 1])
  } else {
    trailing_zeros_multiply([], zeros)
  }
}

proof fn trailing_zeros_multiply(digits: [u8], zeros: [u8]) {
  require are_zeros(zeros)
  claim value_of_digits(digits + zeros, 10) == value_of_digits(digits, 10) * power(10, zeros.size)

  if zeros.size > 0 { trailing_zeros_multiply(digits, zeros[..zeros.size - 1]) }
}

proof fn fraction_spells(zeros: [u8], digits: [u8]) {
  require are_zeros(zeros), are_digits(digits)
  claim spells_unsigned(
    "0." + zeros + digits,
    value_of_digits(digits, 10),
    -(zeros.size + digits.size),
  )

  leading_zeros_add_nothing("0" + zeros, digits)
  prove is_unsigned(
    plain("0", zeros + digits),
    "0." + zeros + digits,
    value_of_digits(digits, 10),
    -(zeros.size + digits.size),
  )
}

proof fn whole_spells(digits: [u8], zeros: [u8]) {
  require are_digits(digits), are_zeros(zeros)
  claim spells_unsigned(digits + zeros, value_of_digits(digits, 10), zeros.size)

  trailing_zeros_multiply(digits, zeros)
  prove is_unsigned(
    plain(digits + zeros, []),
    digits + zeros,
    value_of_digits(digits, 10),
    zeros.size,
  )
}

proof fn mixed_spells(digits: [u8], whole_size: Int) {
  require are_digits(digits), 0 < whole_size < digits.size

  spec text = digits[..whole_size] + "." + digits[whole_size..]
  claim spells_unsigned(text, value_of_digits(digits, 10), whole_size - digits.size)

  prove digits[..whole_size] + digits[whole_size..] == digits
  prove is_unsigned(
    plain(digits[..whole_size], digits[whole_size..]),
    text,
    value_of_digits(digits, 10),
    whole_size - digits.size,
  )
}

proof fn scientific_spells(digits: [u8], exponent: Int) {
  require are_digits(digits)

  spec mantissa = plain(digits[..1], digits[1..])
  spec text = digits[..1] + mantissa.point + digits[1..] + "e" + signed_decimal(exponent)
  claim spells_unsigned(text, value_of_digits(digits, 10), exponent - (digits.size - 1))

  magnitude = max(exponent, -exponent)
  numeral = Numeral {
    ..mantissa,
    marker: ['e'],
    exponent_sign: if exponent < 0 { ['-'] } else { [] },
    exponent: decimal(magnitude),
  }

  decimal_back(magnitude)
  prove digits[..1] + digits[1..] == digits
  prove is_unsigned(numeral, text, value_of_digits(digits, 10), exponent - (digits.size - 1))
}

proof fn signed_spells(number: BigDecimal, unsigned: [u8], digits: Int, last_place: Int) {
  require spells_unsigned(unsigned, digits, last_place)
  require is_same_amount(digits, last_place, number.digits.value(), number.exponent.value())

  spec sign = number.sign().bytes
  claim spells(sign + unsigned, number)

  prove every numeral: Numeral {
    if is_unsigned(numeral, unsigned, digits, last_place) { spells(sign + unsigned, number) }
  } by {
    same_amount_is_transitive(
      numeral.digits(),
      numeral.last_place(),
      digits,
      last_place,
      number.digits.value(),
      number.exponent.value(),
    )
    prove Numeral { ..numeral, sign }.is_written(sign + unsigned)
  }
}

proof fn same_amount_is_transitive(a: Int, l: Int, b: Int, m: Int, c: Int, n: Int) {
  require is_same_amount(a, l, b, m), is_same_amount(b, m, c, n)
  claim is_same_amount(a, l, c, n)

  lowest = min(l, min(m, n))
  same_amount_at(a, l, b, m, lowest)
  same_amount_at(b, m, c, n, lowest)
  same_amount_at(a, l, c, n, lowest)
}

// Two amounts can be compared by counting any power of ten that's low enough for both.
proof fn same_amount_at(a: Int, m: Int, b: Int, n: Int, low: Int) {
  require low <= m, low <= n
  claim is_same_amount(a, m, b, n) == (a * power(10, m - low) == b * power(10, n - low))

  if m >= n { big.exponents_add(10, m - n, n - low) } else { big.exponents_add(10, n - m, m - low) }
}
