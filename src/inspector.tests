import ./samples { double, entry, single }

test "switching precision rounds what was typed, and not the double that it became" {
  // The nearest double is exactly halfway between two singles, and would round down.
  var inspector = Inspector.new(entry("16777217.0000000001"))
  expect rounding.convert(inspector.stored, :single) == single(0x4b80_0000)
  inspector.switch_precision()
  expect inspector.stored == single(0x4b80_0001)
}

test "an edited value is converted, until another number is typed" {
  var inspector = Inspector.new(entry("0.1"))
  inspector.switch_precision()
  inspector.flip()
  inspector.switch_precision()
  expect inspector.stored == double(0xbfb9_9999_a000_0000)

  inspector.enter(entry("0.1"))
  inspector.switch_precision()
  expect inspector.stored == single(0x3dcc_cccd)
}

test "a step with nowhere to go changes nothing" {
  var inspector = Inspector.new(entry(each("nan", "inf")))
  before = inspector
  inspector.step(:up)
  expect inspector == before
}

test "the cursor stops at the ends, and stays in its field when the precision changes" {
  (distance, in_double, in_single) =
    each((1, 63, 31), (-1, 62, 30), (-11, 52, 23), (-13, 50, 21), (-99, 0, 0))
  var inspector = Inspector.new(entry("1"))
  inspector.move_cursor(i8(distance))
  expect inspector.cursor == in_double
  inspector.switch_precision()
  expect inspector.cursor == in_single
}

test "the cursor keeps its place from the left of its field, going from single to double" {
  (distance, in_double) = each((0, 63), (-1, 62), (-8, 55), (-9, 51), (-31, 29))
  var inspector = Inspector.new(entry("1"))
  inspector.switch_precision()
  inspector.move_cursor(i8(distance))
  inspector.switch_precision()
  expect inspector.cursor == in_double
}

type Action = enter(digits: Int, exponent: i8) | move(i8) | flip | step(Direction) | switch

test "switching there and back never loses a bit" (actions: List<Action>) {
  var inspector = Inspector.new(entry("0.1"))
  for action in actions {
    match action {
      :enter(digits, exponent) => inspector.enter(entry("{digits}e{exponent}"))
      :move(distance) => inspector.move_cursor(distance)
      :flip => inspector.flip()
      :step(direction) => inspector.step(direction)
      :switch => inspector.switch_precision()
    }

    var switched = copy inspector
    switched.switch_precision()
    switched.switch_precision()
    expect switched.stored == inspector.stored
  }
}
