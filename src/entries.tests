// What the screen says once a lone number or a calculation has been entered.
import ./screens { Screen, decimal_rows, down, up }
import ./wording { Reading }

const same_value = "none: the stored value is exactly what was typed"
const other_zero = "none: both are zero, but their signs differ"
const equals_unrounded = "none: the stored value equals the unrounded result"

const smallest_single = "0.{"0".repeat(44)}140129846432481707092372958328991613128026194187651"
  + "577175706828388979108268586060148663818836212158203125"

// The Error line and any digits under it.
fn error_after(keys: Str) -> Text {
  panel = decimal_rows(Screen.after(keys).text).join("\n")
  (_, some(rest)) = panel.cut_text("Error") else panic("there's no such line")
  (error, _) = rest.cut_text("Next up")
  error.trim()
}

test "a typed 0 with its sign flipped isn't exactly what was typed" {
  (keys, bits, error) = each(
    ("0\r ", "0x8000000000000000 ", other_zero),
    ("0\r p", "0x80000000 ", other_zero),
    ("0\r p ", "0x00000000 ", same_value),
  )
  expect Screen.after(keys).text.contains(bits)
  expect error_after(keys) == error
}

test "Up and Down from a typed -0 end on the other zero" {
  expect error_after("-0\r") == same_value
  expect Screen.after("-0\r{up}{down}").text.contains("Exact value  positive zero")
  expect error_after("-0\r{up}{down}") == other_zero
}

test "a pattern is stored bit for bit, and a step is measured from its value" {
  var screen = Screen.after("0x3fd3333333333334\r")
  expect screen.bits() == 0x3fd3_3333_3333_3334
  expect decimal_rows(screen.text).map(row => row.trim())[2..5] == [
    "Typed        0x3fd3333333333334",
    "0.3000000000000000444089209850062616169452667236328125",
    "Error        {same_value}",
  ]

  screen.press(down)
  expect screen.bits() == 0x3fd3_3333_3333_3333
  expect screen.line("Error").summary == "-5.551…e-17: the stored value is below what was typed"
}

test "a single's pattern doesn't change the precision, and is shown in lowercase" {
  (keys, title) =
    each(("", "double precision, 0x3fb99999a0000000 "), ("p", "single precision, 0x3dcccccd "))
  var screen = Screen.after("0X3DCCCCCD\r")
  screen.press(keys)
  expect screen.text.contains(title)
  expect screen.line("Typed")
    == Reading { label: "Typed", summary: "0x3dcccccd", digits: "0.100000001490116119384765625" }
  expect screen.line("Error") == Reading { label: "Error", summary: same_value }
}

test "a double's pattern is rounded in single precision, and p brings all of it back" {
  var screen = Screen.after("p0x3ff0000010000000\r")
  expect screen.bits() == 0x3f80_0000
  expect screen.line("Error").summary == "-5.960…e-8: the stored value is below what was typed"
  screen.press("{up}{down}p")
  expect screen.text.contains("0x3ff0000010000000")
}

test "a double's pattern may overflow in single precision, and p still brings it back" {
  var screen = Screen.after("p0x7fefffffffffffff\r")
  expect screen.bits() == 0x7f80_0000 and screen.line("Error").summary == "infinite"
  screen.press(down)
  expect screen.bits() == 0x7f7f_ffff
  expect screen.line("Error").summary == "-1.797…e308: the stored value is below what was typed"
  screen.press("{up}p")
  expect screen.bits() == 0x7fef_ffff_ffff_ffff
}

test "a pattern may be a zero, an infinity or a subnormal" {
  (keys, bits, name, digits) = each(
    ("0x80000000\r", "0x8000000000000000 ", "negative zero", "-0"),
    ("0xff800000\r", "0xfff0000000000000 ", "negative infinity", "negative infinity"),
    ("0x00000001\r", "0x36a0000000000000 ", "positive normal number", smallest_single),
    ("0x00000001\rp", "0x00000001 ", "positive subnormal number", smallest_single),
  )
  screen = Screen.after(keys)
  expect screen.text.lines()[1].contains(bits)
  expect screen.line("Exact value").summary.ends_with(name)
  expect screen.line("Typed") == Reading { label: "Typed", summary: keys[..10], digits }
  expect screen.line("Error").summary == same_value
}

test "a NaN's pattern keeps its payload, and is converted as an edited NaN is" {
  var screen = Screen.after("0xfff4000000000001\r")
  expect screen.bits() == 0xfff4_0000_0000_0001
  expect screen.line("Typed").digits == "signaling NaN, sign bit set"
  expect screen.line("Error").summary == wording.nan_error
  screen.press("p")
  expect screen.text.contains("single precision, 0xffa00000 ")
  screen.press("  p")
  expect screen.text.contains("double precision, 0xfff4000000000001 ")
}

test "typing the title's hexadecimal gives the bits that it showed" (value: Float) {
  switch = if value.precision == :single { "p" } else { "" }
  var shown = Screen.after(switch)
  shown.app.apply(:enter(:lone(:pattern(value))))
  shown.press("")
  title = shown.text.lines()[1].words().first_where(word => word.starts_with("0x"))
  expect Screen.after("{switch}{title else panic("there's none")}\r").app.inspector.stored == value
}

test "0.1+0.2 shows where the error crept in" {
  screen = Screen.after("0.1+0.2\r", size: (100, 100))
  expect screen.text.contains("double precision, 0x3fd3333333333334")
  expect decimal_rows(screen.text).map(row => row.trim()).first_items(14) == [
    "Exact value  3.00000000000000044…e-1, a positive normal number",
    "0.3000000000000000444089209850062616169452667236328125",
    "Typed        0.1+0.2",
    "Unrounded    3e-1",
    "0.3",
    "Error        4.440…e-17: the stored value is above the unrounded result",
    "0.0000000000000000444089209850062616169452667236328125",
    "#1           0.1: rounded up by 5.551…e-18",
    "0.1000000000000000055511151231257827021181583404541015625",
    "#2           0.2: rounded up by 1.110…e-17",
    "0.200000000000000011102230246251565404236316680908203125",
    "#3           #1 + #2: rounded up by 2.775…e-17, a tie",
    "0.3000000000000000444089209850062616169452667236328125",
    "Next up      3.00000000000000099…e-1, a positive normal number",
  ]
}

test "a step changes a calculation's error, and not its stages" {
  (typed, stepped) = (Screen.after("0.1+0.2\r"), Screen.after("0.1+0.2\r{down}"))
  expect stepped.bits() == 0x3fd3_3333_3333_3333
  expect stepped.line("Error").summary
    == "-1.110…e-17: the stored value is below the unrounded result"
  expect stepped.stages() == typed.stages() and stepped.line("#3") == typed.line("#3")
}

test "1/3 and its error are written as fractions" {
  screen = Screen.after("1/3\r")
  expect screen.bits() == 0x3fd5_5555_5555_5555
  expect screen.line("Unrounded").summary == "3.33333333333333333…e-1"
  expect screen.line("Unrounded").digits == "1/3"
  expect screen.line("Error").summary.starts_with("-1.850…e-17:")
  expect screen.line("Error").digits == "-1/54043195528445952"
  expect screen.line("#3").summary == "#1 / #2: rounded down by 1.850…e-17"

  switched = Screen.after("1/3\rp")
  expect switched.bits() == 0x3eaa_aaab
  expect switched.line("Error").summary.starts_with("9.934…e-9:")
  expect switched.line("Error").digits == "1/100663296"
}

test "p works the whole calculation again" {
  screen = Screen.after("16777216+1+1\r")
  expect screen.bits() == 0x4170_0000_2000_0000 and screen.line("Error").summary == equals_unrounded

  switched = Screen.after("16777216+1+1\rp")
  expect switched.bits() == 0x4b80_0000 and switched.line("Error").digits == "-2"
  expect switched.line("#3").summary == "#1 + #2: rounded down by 1e0, a tie"
  expect switched.app.readings == Screen.after("p16777216+1+1\r").app.readings

  expect Screen.after("16777216+1+1\rp{up}{down}p").bits() == 0x4170_0000_2000_0000
  expect Screen.after("p16777216+(1+1)\r").bits() == 0x4b80_0001
}

test "after an edit, p converts the edit, and still works the stages again" {
  screen = Screen.after("16777216+1+1\r p")
  expect screen.bits() == 0xcb80_0001
  expect screen.stages() == Screen.after("p16777216+1+1\r").stages()
}

test "there's a stage for each number and each operation" {
  (text, value, count, last) = each(
    ("2 + 3*4 - 8/2/2", "12", 11, "#5 - #10: exact"),
    ("1--2", "3", 3, "#1 - #2: exact"),
    ("(1e+2+3)", "103", 3, "#1 + #2: exact"),
  )
  screen = Screen.after("{text}\r")
  expect screen.line("Exact value").digits == value and screen.line("Typed").digits == text
  expect screen.stages().size == count and screen.stages().last() == last
  expect screen.stages().all(stage => stage.ends_with(": exact"))
}

test "an overflow is shown where it happens" {
  screen = Screen.after("1e308*10/10\r")
  expect screen.line("Exact value").summary == "positive infinity"
  expect screen.line("Unrounded").summary == "1e308" and screen.line("Error").summary == "infinite"
  expect screen.line("#3").summary == "#1 * #2: overflow"
  expect screen.line("#5").summary == "#3 / #4: exact"
  expect Screen.after("1e308*10/10\rp").line("#1").summary == "1e308: overflow"
}

test "half of the smallest subnormal is a tie" {
  screen = Screen.after("5e-324/2\r")
  expect screen.line("Exact value").summary == "positive zero"
  expect screen.line("#3").summary == "#1 / #2: rounded down by 2.470…e-324, a tie"
}

test "a divisor may be zero only when it's unrounded" {
  screen = Screen.after("1/(0.1+0.2-0.3)\r")
  expect screen.bits() == 0x4350_0000_0000_0000
  expect screen.line(each("Unrounded", "Error")).summary == "undefined"

  switched = Screen.after("1/(0.1+0.2-0.3)\rp")
  expect switched.bits() == 0x7f80_0000
  expect switched.line("#7").summary == "#1 / #6: division by zero"
}

test "a stored zero has a sign, and an unrounded one has none" {
  text = each("1-1", "0*-1", "-0-0", "-(1-1)")
  screen = Screen.after("{text}\r")
  expect screen.bits() == if text == "1-1" { 0 } else { 1 << 63 }
  expect screen.line("Unrounded") == Reading { label: "Unrounded", digits: "0" }
  expect screen.line("Error") == Reading { label: "Error", summary: equals_unrounded }
}

test "a result that's zero only once it's rounded still has an error" {
  screen = Screen.after("p1e-400*-1\r")
  expect screen.bits() == 0x8000_0000 and screen.line("Unrounded").summary == "-1e-400"
  expect screen.line("Error").summary == "1e-400: the stored value is above the unrounded result"
  expect screen.stages() == ["1e-400: rounded down by 1e-400", "-1: exact", "#1 * #2: exact"]
  expect ["#1", "#2", "#3"].map(label => screen.line(label).digits) == ["0", "-1", "-0"]
}

test "an invalid operation gives the NaN that's typed as nan, and a minus flips its sign" {
  (text, bits, last) = each(
    ("inf-inf", u64(0x7ff8_0000_0000_0000), "#1 - #2: invalid"),
    ("-(0/0)", u64(0xfff8_0000_0000_0000), "-#3: exact"),
  )
  screen = Screen.after("{text}\r")
  expect screen.bits() == bits and screen.stages().last() == last
}

test "a pattern is one number of a calculation" {
  screen = Screen.after("0x3dcccccd-0.1\r")
  expect screen.bits() == 0x3e19_9999_9800_0000
  expect screen.line("Unrounded").digits == "0.000000001490116119384765625"
  expect screen.line("Error").summary
    == "-5.551…e-18: the stored value is below the unrounded result"
  expect screen.line("#1").summary == "0x3dcccccd: exact"
  expect Screen.after("0x3dcccccd-0.1\rp").line("Exact value").summary == "positive zero"
}

test "an e among a pattern's digits isn't an exponent" {
  screen = Screen.after("0x3e800000+0x3f80000e-1\r")
  expect screen.bits() == 0x3fd0_0007_0000_0000
  expect screen.line("Exact value").digits == "0.2500016689300537109375"
  expect screen.stages()
    == ["0x3e800000: exact", "0x3f80000e: exact", "#1 + #2: exact", "1: exact", "#3 - #4: exact"]
}

test "a minus may stand before a pattern's parenthesis, or subtract it" {
  (text, value) = each(("-(0x3f800000)", "-1"), ("3-0x3f800000", "2"))
  expect Screen.after("{text}\r").line("Exact value").digits == value
}

test "a signaling NaN survives a minus, and makes an operation invalid" {
  screen = Screen.after("p-(0X7F800001)+1\r")
  expect screen.stages() == ["0X7F800001: exact", "-#1: exact", "1: exact", "#2 + #3: invalid"]
  expect screen.line("#2").digits == "signaling NaN, sign bit set" and screen.bits() == 0x7fc0_0000
  expect screen.line(each("Unrounded", "Error")).summary == "undefined"
}
