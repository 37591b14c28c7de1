import ./samples { double, single }

fn draw(value: Float, cursor: Size, columns: Int = 80) -> tui.Frame {
  var session = ui.Session.new((columns, 12))
  session.render((edit provider) => with ui.View = edit provider { show(value, cursor) })
}

// The 0s and 1s that are drawn in this style, in reading order.
fn bits_where(frame: tui.Frame, has_style: fn(Style) -> Bool) -> Text {
  var bits = ""
  for row in frame.runs() {
    for run in row {
      if run.text.bytes.all(c => c is '0' | '1') and has_style(run.style) { bits.add(run.text) }
    }
  }

  bits
}

test "every bit is drawn in its field's color, on a wide screen or a narrow one" (value: Float) {
  frame = draw(value, 0, each(80, 40))
  drawn = Field.all.map(field => bits_where(frame, style => style.color == color_of(field)))
  expect drawn.map(bits => bits.size)
    == [1, value.precision.exponent_bits, value.precision.fraction_bits]
  expect drawn.join("") == value.bits().to_radix(2, value.precision.width())
}

test "the cursor marks its bit and no other" {
  bit = each(0..32)
  expect ui.highlighted_text(draw(single(u32(1) << bit), bit)).trim() == "1"
}

test "the formula reads the fields" {
  expect formula(double(0x3fb9_9999_9999_999a))
    == ": +1.fraction × 2^-4 (exponent 1019 - bias 1023)"
  expect formula(single(0x8000_0001)) == ": -0.fraction × 2^-126"
  expect formula(single(0x7fc0_002a)) == ", payload 0x2a"
}

test "the bit under the cursor is explained" {
  one = single(0x3f80_0000)
  expect role_of_bit(one, 30) == "worth 128 in the exponent"
  expect role_of_bit(one, 22) == "worth 2^-1"
  expect role_of_bit(double(0), 0) == "worth 2^-1074"
  expect role_of_bit(single(0x7fc0_0000), 22) == "a NaN's quiet bit"
}
