import ./float { Precision }
import ./samples { as_f64, double, single }

fn draw(value: Float, cursor: Size, columns: Int = 80) -> tui.Frame {
  var session = ui.Session.new((columns, 12))
  session.render((edit provider) => with ui.View = edit provider { show(value, cursor) })
}

// The 0s and 1s that are drawn in this style, in reading order.
fn bits_where(frame: tui.Frame, has_style: fn(Style) -> Bool) -> Text {
  var bits = ""
  for row in frame.runs() {
    for run in row {
      if run.text.bytes.all(c => c is '0' | '1') and has_style(run.style) { bits.add(run.text) }
    }
  }

  bits
}

test "every bit is drawn in its field's color, on a wide screen or a narrow one" (value: Float) {
  frame = draw(value, 0, each(80, 40))
  drawn = Field.all.map(field => bits_where(frame, style => style.color == color_of(field)))
  expect drawn.map(bits => bits.size)
    == [1, value.precision.exponent_bits, value.precision.fraction_bits]
  expect drawn.join("") == value.bits().to_radix(2, value.precision.width())
}

test "each field is headed by its name" {
  expect draw(single(0), 0).text().contains("sign exponent fraction")
}

test "the cursor marks its bit and no other" {
  precision = each(Precision.all)
  bit = each(0..precision.width())
  expect ui.highlighted_text(draw(Float.from_bits(precision, u64(1) << bit), bit)).trim() == "1"
  expect ui.highlighted_text(draw(Float.zero(precision, false), bit)).trim() == "0"
}

// The panel's title, the row that names the pattern and the row that explains the cursor's bit.
fn captions(value: Float, cursor: Size = 0) -> (Text, Text, Text) {
  var text = draw(value, cursor).text()
  for border in ["╭", "╮", "─", "│"] { text = text.replace(border, "") }
  rows = text.lines()
  (rows[0].trim(), rows[3].trim(), rows[4].trim())
}

test "the title has the precision and every hex digit" {
  expect captions(single(0x8000_0001)).0 == "single precision, 0x80000001"
  expect captions(single(1)).0 == "single precision, 0x00000001"
  expect captions(double(1)).0 == "double precision, 0x0000000000000001"
}

test "each kind of pattern is named on the screen, with either sign" {
  (bits, expected) = each(
    (0x0000_0000, "positive zero"),
    (0x8000_0000, "negative zero"),
    (0x007f_ffff, "positive subnormal number: +0.fraction × 2^-126"),
    (0x8000_0001, "negative subnormal number: -0.fraction × 2^-126"),
    (0x7f7f_ffff, "positive normal number: +1.fraction × 2^127 (exponent 254 - bias 127)"),
    (0x8080_0000, "negative normal number: -1.fraction × 2^-126 (exponent 1 - bias 127)"),
    (0x7f80_0000, "positive infinity"),
    (0xff80_0000, "negative infinity"),
    (0x7fc0_002a, "quiet NaN, sign bit clear, payload 0x2a"),
    (0xffc0_0000, "quiet NaN, sign bit set, payload 0x0"),
    (0x7fbf_ffff, "signaling NaN, sign bit clear, payload 0x3fffff"),
    (0xff80_0001, "signaling NaN, sign bit set, payload 0x1"),
  )
  expect captions(single(u32(bits))).1 == expected
}

test "the formula on the screen works out to the machine's value" (bits: u64) {
  value = F64.from_bits(bits)
  if value == 0.0 or not value.is_finite() { return }

  (_, some(after_name)) = captions(double(bits)).1.cut_text(": ") else panic("there's no formula")
  [significand, "×", power, ..] = after_name.words().list() else panic("it isn't a product")
  whole = significand.trim_suffix(".fraction").to_float() else panic("it isn't a number")
  exponent = power.trim_prefix("2^").to_int() else panic("it isn't a power of two")
  fraction = F64(Int(bits & 0xf_ffff_ffff_ffff)) * F64.epsilon()
  expect (whole.abs() + fraction).copysign(whole) * F64(2).pow(F64(exponent)) == value
}

test "the formula reads the fields" {
  expect formula(double(0x3fb9_9999_9999_999a))
    == ": +1.fraction × 2^-4 (exponent 1019 - bias 1023)"
  expect formula(single(0x8000_0001)) == ": -0.fraction × 2^-126"
  expect formula(single(0x7fc0_002a)) == ", payload 0x2a"
  expect formula(double(0x7fff_ffff_ffff_ffff)) == ", payload 0x7ffffffffffff"
}

test "the bit under the cursor is explained" {
  one = single(0x3f80_0000)
  expect captions(one, 31).2 == "bit 31: the sign, 1 for negative"
  expect captions(one, 30).2 == "bit 30: worth 128 in the exponent"
  expect captions(one, 22).2 == "bit 22: worth 2^-1"
  expect captions(double(0), 0).2 == "bit 0: worth 2^-1074"
  expect captions(single(0x7fc0_0000), 22).2 == "bit 22: a NaN's quiet bit"
  expect captions(single(0x7fc0_0000), 21).2 == "bit 21: part of a NaN's payload"
}

test "what's said of a fraction's bit is true, in every kind of pattern" (drawn: Float, at: u8) {
  precision = drawn.precision
  value = Float {
    ..drawn,
    exponent: each(drawn.exponent, 0, precision.special_exponent()),
    fraction: each(drawn.fraction, 0),
  }

  bit = each(at % precision.fraction_bits, precision.fraction_bits - 1)
  flipped = value.flipped(bit)
  role = role_of_bit(value, bit)
  if value.is_finite() {
    worth = role.trim_prefix("worth 2^").to_float().map(power => F64(2).pow(power))
    expect worth == (as_f64(flipped) - as_f64(value)).abs()
  } else if value.is_nan() {
    changes_quiet = (value.kind() == :quiet_nan) != (flipped.kind() == :quiet_nan)
    expect role == if changes_quiet { "a NaN's quiet bit" } else { "part of a NaN's payload" }
  } else {
    expect role == "would make a {flipped.name().cut(',').0}"
  }
}
