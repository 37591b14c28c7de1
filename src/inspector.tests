import ./samples { double, entry, single }

test "switching precision rounds what was typed, and not the double that it became" {
  // The nearest double is exactly halfway between two singles, and would round down.
  var inspector = Inspector.new(entry("16777217.0000000001"))
  expect rounding.convert(inspector.stored, :single) == single(0x4b80_0000)
  inspector.switch_precision()
  expect inspector.stored == single(0x4b80_0001)
}

test "an edited value is converted, until another number is typed" {
  var inspector = Inspector.new(entry("0.1"))
  inspector.switch_precision()
  inspector.flip()
  inspector.switch_precision()
  expect inspector.stored == double(0xbfb9_9999_a000_0000)

  inspector.enter(entry("0.1"))
  inspector.switch_precision()
  expect inspector.stored == single(0x3dcc_cccd)
}

test "a step with nowhere to go changes nothing" {
  var inspector = Inspector.new(entry(each("nan", "inf")))
  before = inspector
  inspector.step(:up)
  expect inspector == before
}

test "the cursor stops at the ends, and stays in its field when the precision changes" {
  (distance, in_double, in_single) =
    each((1, 63, 31), (-1, 62, 30), (-11, 52, 23), (-13, 50, 21), (-99, 0, 0))
  var inspector = Inspector.new(entry("1"))
  inspector.move_cursor(i8(distance))
  expect inspector.cursor == in_double
  inspector.switch_precision()
  expect inspector.cursor == in_single
}

test "the cursor keeps its place from the left of its field, going from single to double" {
  (distance, in_double) = each((0, 63), (-1, 62), (-8, 55), (-9, 51), (-31, 29))
  var inspector = Inspector.new(entry("1"))
  inspector.switch_precision()
  inspector.move_cursor(i8(distance))
  inspector.switch_precision()
  expect inspector.cursor == in_double
}

type Action = enter(digits: Int, exponent: i8) | move(i8) | flip | step(Direction) | switch

fn Inspector.act(edit self, action: Action) {
  match action {
    :enter(digits, exponent) => @enter(entry("{digits}e{exponent}"))
    :move(distance) => @move_cursor(distance)
    :flip => @flip()
    :step(direction) => @step(direction)
    :switch => @switch_precision()
  }
}

fn Inspector.switched(self) -> Inspector {
  var switched = copy self
  switched.switch_precision()
  switched
}

// These land on zeros, subnormals, normal numbers, infinities and NaNs.
const starts: List<Text> = [
  "0.1", "16777217.0000000001", "0", "-0", "-1e-46", "1e-45", "1e39", "-inf", "nan",
  "1/3", "16777216+1+1", "1e38*10/10", "-(0/0)",
]

test "switching there and back never loses a bit" (actions: List<Action>) {
  var inspector = Inspector.new(entry(each(starts)))
  for action in actions {
    inspector.act(action)
    expect inspector.switched().switched().stored == inspector.stored
  }
}

test "after any keys, flipping back the last bit that differs undoes the edit" (
  actions: List<Action>,
) {
  var inspector = Inspector.new(entry(each(starts)))
  for action in actions { inspector.act(action) }

  var retyped = copy inspector
  retyped.enter(inspector.entry)
  for bit in 0..inspector.stored.precision.width() {
    if inspector.stored.has_bit(bit) == retyped.stored.has_bit(bit) { continue }
    inspector.move_cursor(i8(bit - inspector.cursor))
    inspector.flip()

    other = inspector.switched().stored
    if inspector.stored.bits() == retyped.stored.bits() {
      expect other == retyped.switched().stored
    } else {
      expect other == rounding.convert(inspector.stored, other.precision)
    }
  }
}
