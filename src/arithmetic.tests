import ./samples { as_f64, double, lone, single }

fn machine_result(operator: Operator, left: Float, right: Float) -> Float {
  if left.precision == :single {
    (a, b) = (F32.from_bits(u32(left.bits())), F32.from_bits(u32(right.bits())))
    answer = match operator {
      :add => a + b
      :subtract => a - b
      :multiply => a * b
      :divide => a / b
    }

    return single(if answer.is_nan() { 0x7fc0_0000 } else { answer.bits() })
  }

  (a, b) = (as_f64(left), as_f64(right))
  answer = match operator {
    :add => a + b
    :subtract => a - b
    :multiply => a * b
    :divide => a / b
  }

  double(if answer.is_nan() { 0x7ff8_0000_0000_0000 } else { answer.bits() })
}

fn expect_machine_results(left: Float, right: Float) {
  for operator in Operator.all {
    expect operate(operator, left, right).value == machine_result(operator, left, right)
  }
}

// Zeros, both ends of the subnormals and of the normal numbers, 1, an infinity and a NaN.
fn landmarks(precision: Precision) -> List<Float> {
  (top, full) = (precision.special_exponent(), precision.hidden_bit() - 1)
  fields = [
    (0, 0),
    (0, 1),
    (0, full),
    (1, 0),
    (precision.bias(), 0),
    (top - 1, full),
    (top, 0),
    (top, full),
  ]
  [false, true].flat_map(is_negative => fields.map(((exponent, fraction)) => Float {
    precision,
    is_negative,
    exponent,
    fraction,
  }))
}

test "each operation gives the machine's bits, at the edges of both precisions" {
  values = landmarks(each(Precision.all))
  for left in values {
    for right in values { expect_machine_results(left, right) }
  }
}

test "each operation gives the machine's bits, for any two patterns" (a: u64, b: u64) {
  expect_machine_results(double(a), double(b))
  expect_machine_results(single(u32.wrap(a)), single(u32.wrap(b)))
}

test "each operation gives the machine's bits, for two values of a similar size" (
  left: Float,
  fraction: u64,
  apart: i8,
) {
  right = Float {
    ..left,
    exponent: (left.exponent + apart % 60).clamp(0, left.precision.special_exponent()),
    fraction: Int(fraction % u64(left.precision.hidden_bit())),
  }

  expect_machine_results(left, right)
}

fn described(verdict: Verdict) -> Text {
  :rounded(direction, distance, is_tie) = verdict else return "{verdict}".trim_prefix(":")
  "{direction.name} {distance.in_brief(4)}{if is_tie { " tie" } else { "" }}"
}

fn verdict_of(calculation: Str) -> Text {
  [left, symbol, right] = calculation.words().list() else panic("it isn't one operation")
  operator = Operator.all.first_where(known => known.symbol == symbol) else panic("it's unknown")
  (a, b) = (store(lone(left), :double).value, store(lone(right), :double).value)
  described(operate(operator, a, b).verdict)
}

test "an operation says which way it rounded, by how much, and whether that was a tie" {
  (calculation, verdict) = each(
    ("0.5 + 0.25", "exact"),
    ("0.1 + 0.2", "up 2.775…e-17 tie"),
    ("-0.1 - 0.2", "down 2.775…e-17 tie"),
    ("-1 / 3", "up 1.850…e-17"),
    ("-5e-324 / 2", "up 2.470…e-324 tie"),
    ("5e-324 / 4", "down 1.235…e-324"),

    // The gap below 2^53 is 1, and the gap above it is 2.
    ("9007199254740992 - 0.5", "up 5e-1 tie"),
    ("9007199254740992 + 0.5", "down 5e-1"),
    ("9007199254740992 + 1", "down 1e0 tie"),
  )
  expect verdict_of(calculation) == verdict
}

test "an operation signals just what IEEE 754 does" {
  (calculation, verdict) = each(
    ("1.7976931348623157e308 + 9.979201547673598e291", "down 9.979…e291"),
    ("1.7976931348623157e308 + 9.9792015476736e291", "overflow"),
    ("-1e308 / 0.1", "overflow"),
    ("5e-324 / -0", "division_by_zero"),
    ("0 / -0", "invalid"),
    ("inf / -inf", "invalid"),
    ("0 * inf", "invalid"),
    ("inf * 0", "invalid"),
    ("inf + -inf", "invalid"),
    ("inf - -inf", "exact"),
    ("inf / 0", "exact"),
    ("1 / inf", "exact"),
    ("nan / 0", "exact"),
    ("inf * nan", "exact"),
  )
  expect verdict_of(calculation) == verdict
}

test "any operation on a signaling NaN is invalid, and gives the plain NaN" {
  signaling = each(single(0x7f80_0001), single(0xffbf_ffff), double(0x7ff4_0000_0000_0000))
  operator = each(Operator.all)
  expected = Outcome { value: Float.quiet_nan(signaling.precision, false), verdict: :invalid }
  for other in landmarks(signaling.precision) + [signaling] {
    expect operate(operator, signaling, other) == expected
    expect operate(operator, other, signaling) == expected
  }
}

test "a number gets a verdict too" {
  (text, verdict) = each(
    ("-0", "exact"),
    ("0.1", "up 1.490…e-9"),
    ("-16777217", "up 1e0 tie"),
    ("1e-400", "down 1e-400"),
    ("-1e39", "overflow"),
    ("inf", "exact"),
    ("nan", "exact"),
    ("0x3dcccccd", "exact"),
    ("0x3ff0000010000000", "down 5.960…e-8 tie"),
    ("0x8000000000000001", "up 4.940…e-324"),
    ("0x7fefffffffffffff", "overflow"),
    ("0x7ff0000000000000", "exact"),
    ("0x7ff0000000000001", "exact"),
  )
  expect described(store(lone(text), :single).verdict) == verdict
}

test "a minus only flips the sign bit" (value: Float) {
  expect negate(value).value == value.flipped(value.precision.width() - 1)
}
