import ./samples { decimal }

fn ratio(top: Str, bottom: Str) -> Ratio {
  from_decimal(decimal(top)).divided_by(from_decimal(decimal(bottom))) else panic("the bottom is 0")
}

test "sums, differences, products and quotients are exact" {
  (half, third) = (ratio("1", "2"), ratio("-1", "3"))
  expect half.plus(third).in_full() == "1/6"
  expect third.minus(half).in_full() == "-5/6"
  expect third.times(third).in_full() == "1/9"
  expect half.divided_by(third).map(quotient => quotient.in_full()) == "-1.5"
  expect half.divided_by(ratio("-0", "1")) is none
}

test "a decimal that ends is written as one, and any other as a fraction in lowest terms" {
  (top, bottom, expected) = each(
    ("-0", "7", "0"),
    ("21", "-7", "-3"),
    ("3", "3072", "0.0009765625"),
    ("1", "3125", "0.00032"),
    ("0.2", "-0.6", "-1/3"),
    ("1e3", "14", "500/7"),
    ("1e-3000", "4", "2.5e-3001"),
  )
  expect ratio(top, bottom).in_full() == expected
}

test "a short form is cut off, and has an ellipsis only if digits were left out" {
  (top, bottom, expected) = each(
    ("2", "3", "6.666…e-1"),
    ("-1", "8", "-1.25e-1"),
    ("1", "16", "6.25e-2"),
    ("1", "64", "1.562…e-2"),
    ("3000000000000000000001", "3", "1.000…e21"),
    ("3000000000000000000001", "3e21", "1.000…e0"),
    ("2999999999999999999999", "3e21", "9.999…e-1"),
    ("1e-400", "7", "1.428…e-401"),
  )
  expect ratio(top, bottom).in_brief(4) == expected
}

test "a decimal is written the same after it's multiplied and divided" (
  digits: Int,
  exponent: i8,
  factor: Int,
) {
  if factor == 0 { return }
  (start, by) = (decimal("{digits}e{exponent}"), from_decimal(decimal("{factor}")))
  back = from_decimal(start).times(by).divided_by(by) else panic("the factor isn't 0")
  expect back.in_full() == start.in_full()
  expect back.in_brief(4) == start.in_brief(4) and back.in_brief(18) == start.in_brief(18)
}
