// Which texts are refused, and what each refusal says.
import ./screens { Screen, backspace, expect_refused, home, left, paste }

fn ones(count: Size) -> Text { "1" + "+1".repeat(count - 1) }

test "a mistake is refused, and can be corrected" {
  expect_refused("1q", kept: "1q")
  expect not Screen.after("1q\r{backspace}").text.contains("That isn't a number")
  expect Screen.after("1q\r{backspace}\r").text == Screen.after("1\r").text
}

test "a refusal stays until the text changes" {
  expect_refused("1\t2", kept: "1\t2")
  var screen = Screen.after("1\t2\r")
  refused = screen.text
  screen.press(left)
  expect screen.text == refused
  screen.press(backspace)
  expect screen.text == Screen.after("12").text and screen.text.lines()[0] == " Number: 12"
  screen.press("\r")
  expect screen.bits() == 0x4028_0000_0000_0000
}

test "an empty number line is refused, and stays open" { expect_refused("1{backspace}", kept: "") }

test "a typographic minus or a decimal comma is refused, and not dropped" {
  text = each("−1.5", ",5")
  expect_refused(text, kept: text)
}

test "a text that begins with a letter is refused whole" {
  text = each("c0000000", "bf800000", "log(2)", "abs(-2)", "e-5", "exp(1)", "sqrt(2)", "Q5")
  expect_refused(text, kept: text)
}

test "a pattern that lacks its 0x can be corrected, Inf is a number, and p is a shortcut" {
  expect Screen.after("c0000000\r{home}0x\r").bits() == 0xc000_0000_0000_0000
  expect Screen.after("Inf\r").bits() == 0x7ff0_0000_0000_0000
  expect Screen.after("p0.5\r").bits() == 0x3f00_0000
}

test "a pattern with a sign or the wrong digits is refused, and leaves the value alone" {
  text = each(
    "0x",
    "0x1",
    "0x3f80000",
    "0x3f8000000",
    "0x3f80000g",
    "0x1.8p3",
    "-0x3f800000",
    "+0x3f800000",
    "1*-0x3f800000",
  )
  expect_refused(text, kept: text)
}

test "a malformed calculation is refused, and leaves the value alone" {
  text = each("1+", "(1+2", "2(3)", "1**2", "--1", "1 2")
  expect_refused(text, kept: text)
}

test "a calculation that's over a limit is refused, with the limit named" {
  (text, limit) = each(
    ("1e401*1", "exponents from -400 to 400"),
    (ones(51), "50 numbers"),
    ("1+{"0".repeat(1_999)}", "2,000 characters"),
    ("1e401*{ones(1_000)}", "50 numbers and 2,000 characters and exponents from -400 to 400"),
  )
  message = "A calculation may have only {limit}."
  expect_refused(paste(text), kept: text, message, size: (100, 24))
}

test "a calculation that was over a limit can be corrected" {
  expect not Screen.after("1*1e401\r{backspace}").text.contains("may have only")
  expect Screen.after("1*1e401\r{backspace}0\r").text == Screen.after("1*1e400\r").text
}

test "50 numbers are allowed, and a lone number has no limits" {
  expect Screen.after("{ones(50)}\r").line("Exact value").digits == "50"
  expect Screen.after("1e401\r").line("Exact value").summary == "positive infinity"
  expect Screen.after("1e401\r").stages().is_empty()
}

test "a mistyped lone number isn't blamed on a calculation's limit" {
  text = each(
    "−1e-500",
    "1,5e-500",
    "1_000e500",
    "1.5e-500;",
    "--1e401",
    "3.14159{" 14159".repeat(59)}",
    "0.{"3".repeat(2_100)},",
  )
  expect_refused(paste(text), kept: text)
}

test "a mistyped calculation is still told its limit, and a lone number has none" {
  text = each("1e401*1", "1e401+", "(1e401", "1e401*1,5", "0x3f80000e-1e401")
  message = "A calculation may have only exponents from -400 to 400."
  expect_refused(text, kept: text, message)
  expect Screen.after("1.5e-500\r").line("Exact value").summary == "positive zero"
}
