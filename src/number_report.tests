import ./float { Precision }
import ./samples { double, lone, single }

test "the Typed line says what was typed, with its sign" {
  (text, expected) = each(
    ("inf", "infinity"),
    ("-INF", "-infinity"),
    ("nan", "NaN"),
    ("-nan", "-NaN"),
    ("-0", "-0"),
    ("-2.50e1", "-25"),
  )
  expect readings(single(0), lone(text))[0] == Reading { label: "Typed", digits: expected }
}

test "there's no error only if the values are equal" {
  infinity = single(0x7f80_0000)
  expect error_reading(single(0x3f00_0000), lone("0.50")).summary == no_error
  expect error_reading(infinity, lone("inf")).summary == no_error
  expect error_reading(single(0xff80_0000), lone("-inf")).summary == no_error
  expect error_reading(infinity, lone("-inf")).summary == "infinite"
  expect error_reading(single(0), lone("inf")).summary == "infinite"
  expect error_reading(single(0), lone("nan")).summary.starts_with("undefined")
}

test "a number that only rounds to zero still has an error, whichever zero is stored" {
  expect error_reading(double(each(0, 1 << 63)), lone("1e-400")).summary
    == "-1e-400: the stored value is below what was typed"
}

test "the error stays exact when what was typed is far out of range" {
  tiny = lone("1e-999999999")
  expect error_reading(single(0), tiny) == Reading {
    label: "Error",
    summary: "-1e-999999999: the stored value is below what was typed",
    digits: "-1e-999999999",
  }

  expect error_reading(single(0x3f80_0000), tiny) == Reading {
    label: "Error",
    summary: "stored - typed, too far apart in size to write as one number",
    digits: "1 - (1e-999999999)",
  }
}

test "a pattern's error reads as that of its value, typed as a word or a decimal" (
  pattern: Float,
  other: Float,
) {
  zero = Float.zero(pattern.precision, pattern.is_negative)
  infinity = Float.infinity(pattern.precision, pattern.is_negative)
  value = each(pattern, zero, infinity, Float { ..infinity, fraction: 1 })
  text = match exact.value_of(value) {
    some(number) => number.in_full()
    none => if value.is_nan() { "nan" } else if value.is_negative { "-inf" } else { "inf" }
  }

  landed = lone(text).stored_in(each(Precision.all))
  stored = each(other, landed, Float { ..landed, is_negative: not landed.is_negative })
  expect error_reading(stored, :pattern(value)) == error_reading(stored, lone(text))
}
