import sim
import ./samples { double, single }

test "a pattern is split into its three fields" {
  expect single(0xc020_0001)
    == Float { precision: :single, is_negative: true, exponent: 128, fraction: 0x20_0001 }
  expect double(0x3ff8_0000_0000_0000)
    == Float { precision: :double, is_negative: false, exponent: 1023, fraction: 1 << 51 }
}

test "each bit belongs to its field" {
  expect [0, 22, 23, 30, 31].map(bit => Precision.single.field_at(bit).name).join(" ")
    == "fraction fraction exponent exponent sign"
  expect [0, 51, 52, 62, 63].map(bit => Precision.double.field_at(bit).name).join(" ")
    == "fraction fraction exponent exponent sign"
}

test "patterns are named" {
  expect single(0).name() == "positive zero"
  expect single(0x8000_0000).name() == "negative zero"
  expect single(0x007f_ffff).name() == "positive subnormal number"
  expect single(0x8080_0000).name() == "negative normal number"
  expect single(0x7f80_0000).name() == "positive infinity"
  expect single(0x7fbf_ffff).name() == "signaling NaN, sign bit clear"
  expect single(0xffc0_0000).name() == "quiet NaN, sign bit set"
  expect double(0x8000_0000_0000_0001).name() == "negative subnormal number"
  expect double(0x7fef_ffff_ffff_ffff).name() == "positive normal number"
  expect double(0xfff0_0000_0000_0000).name() == "negative infinity"
  expect double(0xfff0_0000_0000_0001).name() == "signaling NaN, sign bit set"
  expect double(0x7ff8_0000_0000_0000).name() == "quiet NaN, sign bit clear"
}

test "a flip changes one bit" (value: Float) {
  width = value.precision.width()
  bit = Sim.below(width)
  flipped = value.flipped(bit)
  for other in 0..width {
    expect (flipped.has_bit(other) != value.has_bit(other)) == (other == bit)
  }
}
