import ./samples { double, single }

fn written(value: Float) -> Text { (value_of(value) else panic("it isn't finite")).in_full() }

test "0.1 is a little more than 0.1" {
  expect written(single(0x3dcc_cccd)) == "0.100000001490116119384765625"
  expect written(double(0x3fb9_9999_9999_999a))
    == "0.1000000000000000055511151231257827021181583404541015625"
}

test "a zero keeps its sign" {
  expect written(double(0)) == "0"
  expect written(single(0x8000_0000)) == "-0"
}

test "the smallest and largest doubles are written out in full" {
  smallest = written(double(1))
  expect smallest.size == 2 + 1074
  expect smallest.starts_with("0." + "0".repeat(323) + "49406564584124654417")
  expect smallest.ends_with("19718265533447265625")

  largest = written(double(0x7fef_ffff_ffff_ffff))
  expect largest.size == 309
  expect largest.starts_with("17976931348623157081") and largest.ends_with("50404026184124858368")
}

test "the gap below a power of two is half the gap above it" {
  one = single(0x3f80_0000)
  expect gap(one, :up)?.power_of_two == -23 and gap(one, :down)?.power_of_two == -24
  expect gap(one, :up).map(found => found.size.in_full()) == "0.00000011920928955078125"
}

test "the smallest normal number has the subnormals' gap on both sides" {
  expect gap(double(1 << 52), each(Direction.all))?.power_of_two == -1074
}

test "an infinity has no decimal value, and no finite gap leads to it" {
  expect value_of(single(0x7f80_0000)) is none
  expect gap(single(0x7f80_0000), :down) is none
  expect gap(single(0x7f7f_ffff), :up) is none
  expect gap(single(0x7f7f_ffff), :down)?.power_of_two == 104
}

test "the machine reads the decimal back as the same double" (bits: u64) {
  if not double(bits).is_finite() { return }
  expect written(double(bits)).to_float().map(read => read.bits()) == bits
}
