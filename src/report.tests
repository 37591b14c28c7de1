import ./samples { as_f64, double, entry, labeled, machine_neighbor, single }

fn summaries(stored: Float, typed: Str) -> List<Text> {
  readings(stored, entry(typed)).map(reading => "{reading.label}: {reading.summary}")
}

test "0.1 in single precision" {
  expect readings(single(0x3dcc_cccd), entry("0.1")) == [
    Reading {
      label: "Exact value",
      summary: "1.00000001490116119…e-1, a positive normal number",
      digits: "0.100000001490116119384765625",
    },
    Reading { label: "Typed", digits: "0.1" },
    Reading {
      label: "Error",
      summary: "1.490…e-9: the stored value is above what was typed",
      digits: "0.000000001490116119384765625",
    },
    Reading {
      label: "Next up",
      summary: "1.00000008940696716…e-1, a positive normal number",
      digits: "0.10000000894069671630859375",
    },
    Reading {
      label: "Gap up",
      summary: "7.450…e-9 = 2^-27",
      digits: "0.000000007450580596923828125",
    },
    Reading {
      label: "Next down",
      summary: "9.99999940395355224…e-2, a positive normal number",
      digits: "0.0999999940395355224609375",
    },
    Reading {
      label: "Gap down",
      summary: "7.450…e-9 = 2^-27",
      digits: "0.000000007450580596923828125",
    },
  ]
}

test "a NaN is given no value, error, neighbors or gaps" {
  expect summaries(single(0x7f80_0001), "1") == [
    "Exact value: signaling NaN, sign bit clear",
    "Typed: ",
    "Error: undefined: a NaN has no distance from anything",
    "Next up: none: a NaN has no neighbors",
    "Next down: none: a NaN has no neighbors",
  ]
}

test "every kind of NaN is given the same reasons" {
  nan = each(single(0xffc0_0000), double(0x7ff8_0000_0000_0000), double(0xfff0_0000_0000_0001))
  expect summaries(nan, each("1", "-inf", "nan"))[1..] == summaries(single(0x7f80_0001), "1")[1..]
}

test "an infinity has one neighbor, infinitely far away" {
  expect summaries(single(0xff80_0000), "-1e39") == [
    "Exact value: negative infinity",
    "Typed: ",
    "Error: infinite",
    "Next up: -3.40282346638528859…e38, a negative normal number",
    "Gap up: infinite",
    "Next down: none: nothing lies beyond negative infinity",
  ]
}

test "a zero is named with its sign, as a value and as a neighbor" {
  expect summaries(double(1 << 63), "-0")[0] == "Exact value: negative zero"
  expect summaries(double(1), "5e-324").has("Next down: positive zero")
}

test "a subnormal is named with its sign, as a value and as a neighbor" {
  expect summaries(single(0x8000_0001), "0")[0]
    == "Exact value: -1.40129846432481707…e-45, a negative subnormal number"
  expect summaries(single(0x0080_0000), "0")
    .has("Next down: 1.17549421069244107…e-38, a positive subnormal number")
}

test "positive infinity is named as a neighbor, and has nothing above it" {
  expect summaries(single(0x7f7f_ffff), "0").has("Next up: positive infinity")
  expect summaries(single(0x7f80_0000), "0")
    .has("Next up: none: nothing lies beyond positive infinity")
}

test "a large gap is a positive power of two" {
  expect summaries(single(0x7f7f_ffff), "1").has("Gap down: 2.028…e31 = 2^104")
}

test "each line has the number that the machine works out" (value: Float) {
  direction = each(Direction.all)
  (here, next) = (as_f64(value), as_f64(machine_neighbor(value, direction)))
  if not (here.is_finite() and next.is_finite()) { return }

  all = readings(value, entry("0"))
  expect labeled(all, "Exact value").digits.to_float() == here
  expect labeled(all, "Next {direction.name}").digits.to_float() == next

  gap = labeled(all, "Gap {direction.name}")
  (_, some(power)) = gap.summary.cut_text(" = 2^") else panic("there's no power of two")
  expect gap.digits.to_float() == (next - here).abs()
  expect power.to_float().map(exponent => F64(2).pow(exponent)) == (next - here).abs()
}

// Works out a short form from the characters of a number that has no exponent and isn't zero.
fn cut_off(number: Str, size: Size) -> Text {
  sign = if number.starts_with("-") { "-" } else { "" }
  (whole, places) = number.trim_prefix("-").cut('.')
  all = "{whole}{places else ""}"
  digits = all.trim_chars("0")
  exponent = whole.size - 1 - all.bytes.skip(0, "0")
  kept = "{digits[..1]}.{digits.first_bytes(size)[1..]}"
  "{sign}{kept.trim_suffix(".")}{if digits.size > size { "…" } else { "" }}e{exponent}"
}

test "each short form is the start of the number underneath it" (value: Float, exponent: i8) {
  for reading in readings(value, entry("-1.999999e{exponent}")) {
    if reading.label == "Typed" or reading.digits[..] is "" | "0" | "-0" { continue }
    is_value = reading.label == "Exact value" or reading.label.starts_with("Next")
    expect reading.summary.starts_with(cut_off(reading.digits, if is_value { 18 } else { 4 }))
  }
}
