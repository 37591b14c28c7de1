// Which texts are over a limit, and which refusals name one.
import ./calculation
import ./refusals

fn sum_of(term: Str, count: Size) -> Text { List.filled(count, "{term}").join("+") }

// Each of these would break a limit, if it were in a calculation.
const large_numbers: List<(Text, Limit)> = [
  ("1e401", :exponent),
  ("-+1.5E-500", :exponent),
  ("3.14159{" 14159".repeat(59)}", :numbers),
  ("-0.{"3".repeat(2_100)}e+1", :characters),
]

test "a calculation may go right up to each limit" {
  text = each(
    sum_of("-1e+1", 50),
    sum_of("0x3f80000e", 50),
    "0x3e800000*0X3FE0000000000401*0x3f80000e-401",
    "  1+{"0".repeat(1_998)}  ",
    "{"(".repeat(999)}12{")".repeat(999)}",
    "1e400*1E-400",
    "100e+{"0".repeat(30)}400*.01e-400",
  )
  expect refusals.choose(text) is :malformed and calculation.parse(text) is not none
}

test "a calculation that's over a limit is refused, and just that limit is given" {
  (text, limit) = each(
    (sum_of("1", 51), Limit.numbers),
    (sum_of("NaN", 51), Limit.numbers),
    (sum_of("0x3f80000e", 51), Limit.numbers),
    ("0x3f80000e-1e401", Limit.exponent),
    ("1+{"0".repeat(1_999)}", Limit.characters),
    ("1{" ".repeat(1_998)}+1", Limit.characters),
    ("1e401*1", Limit.exponent),
    ("1*0.01E+401", Limit.exponent),
    ("(0e-401)", Limit.exponent),
    ("1+1e{"9".repeat(30)}", Limit.exponent),
  )
  expect refusals.choose(text) == :over_limits([limit]) and calculation.parse(text) is none
}

test "every broken limit is given, even if the calculation is malformed too" {
  expect refusals.choose(")" + sum_of("1e401", 400)) == :over_limits(Limit.all)
}

test "a mistake that breaks no limit is given none" {
  text = each("1e401x+1", "1e+", sum_of("x", 51), "1+{"é".repeat(1_998)}", "-{"1".repeat(3_000)}x")
  expect refusals.choose(text) is :malformed and calculation.parse(text) is none
}

test "a mistyped pattern has no exponent to break the limit" {
  text = each("0x3e80000+1", "1*-0x3e800000", "0x1e+401", "-0x3e800000")
  expect refusals.choose(text) is :malformed and calculation.parse(text) is none
}

test "a stray character anywhere in a lone number breaks no limit" (
  drawn: Char,
  ascii: u8,
  place: u16,
) {
  stray = each(drawn, Char(ascii % 128))
  (number, _) = each(large_numbers)
  at = place % (number.size + 1)

  // A sign that's parted from the start or from its e is an operator too.
  if stray is '(' | ')' | '*' | '/' | '+' | '-' or number.get(at) is some('+' | '-') { return }
  expect refusals.choose("{number[..at]}{stray}{number[at..]}") is :malformed
}

test "an operator or a parenthesis brings in the limits, whatever else is mistyped" (stray: Char) {
  (number, limit) = each(large_numbers)
  mark = each("(", ")", "*", "/", "1+", "1 -", "1e -", "1e+-", "0x3f80000e-", "0X3F80000E+")
  text = each("{stray} {mark}{number}", "{number} {stray} {mark}")
  expect refusals.choose(text) == :over_limits([limit])
}

test "leading signs, and a sign straight after an e that isn't a pattern's, aren't operators" {
  text = each(" +-+1e401 ", "1e401,e-5", "1e+2E-3 1e401", "0x1,1e-500", "10x1e-5 1e401")
  expect refusals.choose(text) is :malformed and calculation.parse(text) is none
}

test "a stray x doesn't make a decimal a pattern, but a pattern that lacks a digit is still one" {
  expect refusals.choose("-0X.{"3".repeat(2_100)}e+1") is :malformed
  expect refusals.choose("0x3f8000e-1e401") == :over_limits([Limit.exponent])
}
