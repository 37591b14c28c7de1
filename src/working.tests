import ./samples { double, parsed, single }

test "each operation is rounded in the chosen precision, in the order that's written" {
  expect stored_result(parsed("16777216+1+1"), :single) == single(0x4b80_0000)
  expect stored_result(parsed("16777216+(1+1)"), :single) == single(0x4b80_0001)
  expect stored_result(parsed("16777216+1+1"), :double) == double(0x4170_0000_2000_0000)
}

test "a product isn't fused with the sum that follows it" {
  expect stored_result(parsed("0.1*10-1"), :double) == double(0)
}

test "a number isn't rounded to a double on its way to a single" {
  expect stored_result(parsed("16777217.0000000001*1"), :single) == single(0x4b80_0001)
}

test "only a minus before a parenthesis gives an operation's NaN a sign" {
  (text, bits) = each(
    ("(-nan)", 0xffc0_0000),
    ("-nan*1", 0x7fc0_0000),
    ("0-nan", 0x7fc0_0000),
    ("-(nan*1)", 0xffc0_0000),
  )
  expect stored_result(parsed(text), :single) == single(u32(bits))
}

test "the unrounded result is exact, whatever the machine would do" {
  (text, expected) = each(
    ("0.1+0.2-0.3", "0"),
    ("-(1/3-1/2)*2", "1/3"),
    ("1e400/1e399", "10"),
    ("1e-399/1e-400", "10"),
  )
  expect unrounded_result(parsed(text)).map(result => result.in_full()) == expected
}

test "there's no unrounded result after an infinity, a NaN or a divisor of zero" {
  expect unrounded_result(parsed(each("1/inf", "0*nan", "0*(1/(0.1+0.2-0.3))", "1/(1/0)"))) is none
}

test "nor is there after the pattern of an infinity or a NaN, or one that divides by zero" {
  expect unrounded_result(parsed(each("1/0x7f800000", "0*0xffc00000", "1/0x80000000"))) is none
}
