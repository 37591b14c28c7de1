import ./samples { decimal }

test "a number is read in any of its usual forms, and written plainly" {
  (typed, written) = each(
    ("0.1", "0.1"),
    ("+12", "12"),
    ("-.5", "-0.5"),
    ("5.", "5"),
    ("007.2500", "7.25"),
    ("1200", "1200"),
    ("6.02E+23", "602000000000000000000000"),
    ("1234e-2", "12.34"),
    ("1.5e-3", "0.0015"),
    ("1e-007", "0.0000001"),
    ("1e-0", "1"),
    ("0e99", "0"),
    ("-0.00", "-0"),
  )
  expect decimal(typed).in_full() == written
}

test "anything else is refused" {
  text = each(
    "",
    ".",
    "-",
    "e5",
    "1e",
    "1e+",
    "--1",
    "-+1",
    "+-1",
    "1.-2",
    "1.2.3",
    "1e2.5",
    "1e2e3",
    "1 2",
    "1,000",
    "1_000",
    "0x10",
    "١",
    "1e--2",
  )
  expect parse(text) is none
}

test "a number that's far out of any float's range keeps its exponent" {
  expect decimal("1e2000").in_full() == "1" + "0".repeat(2000)
  expect decimal("1e2001").in_full() == "1e2001"
  expect decimal("1e-2000").in_full() == "0." + "0".repeat(1999) + "1"
  expect decimal("1e-2001").in_full() == "1e-2001"
  expect decimal("-12.50e-99999999999999999999").in_full() == "-1.25e-99999999999999999998"
}

test "there's no limit on the digits" {
  long = "1." + "23".repeat(5_000)
  expect decimal(long).in_full() == long
}

test "a brief number is cut off and says so" {
  expect decimal("0.00199999").in_brief(4) == "1.999…e-3"
  expect decimal("-1999").in_brief(4) == "-1.999e3"
  expect decimal("500").in_brief(4) == "5e2"
}

test "what's written is the same number" (digits: u64, exponent: i8) {
  written = decimal(decimal("{digits}e{exponent}").in_full())
  places = 0 - (written.exponent.to_int() else panic("the exponent is small"))
  ten = Nat.from_u64(10)
  expect written.digits.mul(ten.pow(200 - places))
    == Nat.from_u64(digits).mul(ten.pow(200 + Int(exponent)))
}

fn difference(left: Str, right: Str) -> Text? {
  decimal(left).minus(decimal(right)).map(found => found.in_full())
}

test "subtraction is exact" {
  expect difference("0.3", "0.1") == "0.2"
  expect difference("1e-20", "1e3") == "-999.99999999999999999999"
  expect difference("-1.5", "-1.50") == "0"
  expect difference("2", "-0.25") == "2.25"
}

test "a difference is written out as long as its terms are" {
  zeros = "0".repeat(9_000)
  expect difference("1.{zeros}1", "1") == "1e-9001"
}

test "numbers that are 2,000 places apart are still subtracted" {
  expect difference("1", "1e-2000") == "0." + "9".repeat(2_000)
  expect difference("1", "1e2000") == "-" + "9".repeat(2_000)
}

test "numbers of wildly different sizes aren't subtracted, unless one is zero" {
  expect difference("1", "1e-999999999") is none
  expect difference("1e99999999999999999999", "1") is none
  expect difference("0", "1e-999999999") == "-1e-999999999"
  expect difference("1", "0e-999999999") == "1"
}
