import ./samples { double, parsed, single }

test "1/-3 in single precision" {
  expect readings(single(0xbeaa_aaab), parsed(" 1.0 / -(3E0) ")) == [
    Reading { label: "Typed", digits: "1.0 / -(3E0)" },
    Reading { label: "Unrounded", summary: "-3.33333333333333333…e-1", digits: "-1/3" },
    Reading {
      label: "Error",
      summary: "-9.934…e-9: the stored value is below the unrounded result",
      digits: "-1/100663296",
    },
    Reading { label: "#1", summary: "1.0: exact", digits: "1" },
    Reading { label: "#2", summary: "3E0: exact", digits: "3" },
    Reading { label: "#3", summary: "-#2: exact", digits: "-3" },
    Reading {
      label: "#4",
      summary: "#1 / #3: rounded down by 9.934…e-9",
      digits: "-0.3333333432674407958984375",
    },
  ]
}

test "a stage's zero has its sign, and an infinity or a NaN is named" {
  expect readings(single(0), parsed("-(1/-0*0)"))[3..].map(reading => reading.digits)
    == ["1", "-0", "negative infinity", "0", "quiet NaN, sign bit clear", "quiet NaN, sign bit set"]
}

test "with no unrounded result, the error is just undefined, whatever is stored" (stored: Float) {
  expect readings(stored, parsed("1/inf"))[1..3] == [
    Reading { label: "Unrounded", summary: "undefined" },
    Reading { label: "Error", summary: "undefined" },
  ]
}

test "the error of a stored infinity or NaN reads as it does for a lone number" {
  (stored, summary) = each(
    (single(0xff80_0000), "infinite"),
    (single(0x7f80_0001), "undefined: a NaN has no distance from anything"),
  )
  expect readings(stored, parsed("1+1"))[2] == Reading { label: "Error", summary }
}

test "the error is one number, however far apart in size the two are" {
  tiny = parsed("1e-400{"*1e-400".repeat(9)}")
  expect readings(double(0), tiny)[2].digits == "-1e-4000"
  expect readings(single(0x3f80_0000), tiny)[2] == Reading {
    label: "Error",
    summary: "9.999…e-1: the stored value is above the unrounded result",
    digits: "0.{"9".repeat(4_000)}",
  }
}
