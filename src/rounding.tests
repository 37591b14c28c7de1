import ./exact
import ./neighbors { neighbor }
import ./samples { decimal, double, single }

fn to_single(text: Str) -> Float { nearest(decimal(text), :single) }
fn to_double(text: Str) -> Float { nearest(decimal(text), :double) }

test "well-known numbers land where they should" {
  expect to_single("0.1") == single(0x3dcc_cccd)
  expect to_double("0.1") == double(0x3fb9_9999_9999_999a)
  expect to_double("-1e23") == double(0xc4b5_2d02_c7e1_4af6)
  expect to_double("2.2250738585072011e-308") == double(0x000f_ffff_ffff_ffff)
  expect to_double("2.2250738585072012e-308") == double(0x0010_0000_0000_0000)
}

test "a tie goes to the even value, whether that's up or down" {
  expect to_single("16777217") == to_single("16777216")
  expect to_single("16777219") == to_single("16777220")
  expect to_double("9007199254740993") == double(0x4340_0000_0000_0000)
  expect to_double("9007199254740995") == double(0x4340_0000_0000_0002)
}

test "a digit thousands of places down breaks a tie" {
  expect to_single("16777217." + "0".repeat(6_000) + "1") == single(0x4b80_0001)
}

test "infinity begins half a gap beyond the largest finite number" {
  expect to_single("340282356779733661637539395458142568447") == single(0x7f7f_ffff)
  expect to_single("340282356779733661637539395458142568448") == single(0x7f80_0000)
  expect to_double("1.7976931348623158e308") == double(0x7fef_ffff_ffff_ffff)
  expect to_double("-1.7976931348623159e308") == double(0xfff0_0000_0000_0000)
}

test "a number that lands on zero keeps its sign" {
  expect to_double("-0") == double(1 << 63)
  expect to_double("-2.4703282292062327e-324") == double(1 << 63)
  expect to_double("2.4703282292062328e-324") == double(1)
}

test "an exponent may be of any size" {
  expect to_double("1e99999999999999999999") == double(0x7ff0_0000_0000_0000)
  expect to_double("1e-99999999999999999999") == double(0)
  expect to_double("0e99999999999999999999") == double(0)
  expect to_single("1" + "0".repeat(3_000) + "e-3000") == single(0x3f80_0000)
}

test "the point halfway to a neighbor is where the answer changes" (value: Float) {
  outer = neighbor(value, if value.is_negative { :down } else { :up }) else return
  (some(low), some(high)) = (exact.value_of(value), exact.value_of(outer)) else return
  expect nearest(low, value.precision) == value

  // Both have the same exponent, so this is their mean, with one place more.
  halfway = low.digits.add(high.digits).mul(Nat.from_u64(5)).to_integer()
  for (nudge, expected) in [
    (-1, value),
    (0, if value.fraction % 2 == 0 { value } else { outer }),
    (1, outer),
  ] {
    typed = BigDecimal {
      ..low,
      digits: halfway.add_int(nudge).magnitude,
      exponent: low.exponent.sub_int(1),
    }

    expect nearest(typed, value.precision) == expected
  }
}

test "a number is converted as the machine converts it" (value: Float) {
  if value.is_nan() { return }
  match value.precision {
    :single =>
      expect convert(value, :double) == double(F64(F32.from_bits(u32(value.bits()))).bits())
    :double => expect convert(value, :single) == single(F32(F64.from_bits(value.bits())).bits())
  }
}

test "a NaN is converted to a NaN of the same kind" {
  expect convert(single(0xffc0_0001), :double) == double(0xfff8_0000_2000_0000)
  expect convert(double(0xfff8_0000_2000_0001), :single) == single(0xffc0_0001)
  expect convert(double(0x7ff0_0000_0000_0001), :single) == single(0x7f80_0001)
}

test "a single NaN comes back from a double with every bit" {
  nan = single(0x7f80_0000 | (u32(1) << each(0..23)))
  expect convert(convert(nan, :double), :single) == nan
}
