import ./samples { double, machine_neighbor, single }

test "a step crosses from one exponent to the next" {
  expect neighbor(single(0x3f7f_ffff), :up) == single(0x3f80_0000)
  expect neighbor(single(0x3f80_0000), :down) == single(0x3f7f_ffff)
  expect neighbor(single(0xbf80_0000), :up) == single(0xbf7f_ffff)
  expect neighbor(double(0x000f_ffff_ffff_ffff), :up) == double(0x0010_0000_0000_0000)
}

test "both zeros lie between the smallest subnormals" {
  zero = each(single(0), single(0x8000_0000))
  expect neighbor(zero, :up) == single(1)
  expect neighbor(zero, :down) == single(0x8000_0001)
}

test "a step onto zero keeps the sign" {
  expect neighbor(single(1), :down) == single(0)
  expect neighbor(single(0x8000_0001), :up) == single(0x8000_0000)
}

test "an infinity's only neighbor is the largest finite number" {
  expect neighbor(single(0x7f7f_ffff), :up) == single(0x7f80_0000)
  expect neighbor(single(0x7f80_0000), :down) == single(0x7f7f_ffff)
  expect neighbor(single(0x7f80_0000), :up) is none
  expect neighbor(double(0xfff0_0000_0000_0000), :up) == double(0xffef_ffff_ffff_ffff)
  expect neighbor(double(0xfff0_0000_0000_0000), :down) is none
}

test "a NaN has no neighbors" {
  nan = each(single(0x7f80_0001), single(0xffff_ffff), double(0x7ff8_0000_0000_0000))
  expect neighbor(nan, each(Direction.all)) is none
}

test "neighbors are the machine's own" (value: Float, direction: Direction) {
  next = neighbor(value, direction) else return
  expect next == machine_neighbor(value, direction)
}
