// Lemmas for the claims in decimals.stet.
part of decimals

proof fn dwarfs_if_far_above(large: BigDecimal, small: BigDecimal) {
  require large.digits.value() > 0, small.digits.value() > 0

  spec room = large.exponent.value() - small.exponent.value() - 2_000
  claim if room >= big.bit_size(small.digits.value()) { large.dwarfs(small) }

  size = big.bit_size(small.digits.value())
  if room >= size {
    big.bit_size_upper_bound(small.digits.value())
    big.power_of_two_is_monotonic(size, room)
    tens_outgrow_twos(room)
  }
}

pub proof fn tens_outgrow_twos(n: Int) { claim power(2, n) <= power(10, n) }
