// The opening screen, and the keys that inspect a value.
import ./screens { Screen, backspace, down, end, escape, home, left, page_down, right, up }
import ./report

type Dimension = Int where 1 <= it <= 100

test "it opens on 0.1 in double precision" {
  expect Screen.after("").text.contains("double precision, 0x3fb999999999999a")
}

test "all that there is to say about 0.1 fits on the screen, and follows a step" {
  screen = Screen.after("").text
  expect screen.contains("0.1000000000000000055511151231257827021181583404541015625")
  expect screen.contains("0.09999999999999999167332731531132594682276248931884765625")
  expect screen.contains("Gap down")
  expect Screen.after(down).text.contains("-8.326…e-18: the stored value is below what was typed")
}

test "the opening hint shows a calculation, even in a narrow pane" {
  screen = Screen.after("", size: each((80, 24), (40, 18)))
  expect screen.text.lines()[0].contains("0.1+0.2")
}

test "the hint and the refusal each show a pattern, and fit in a row of 80 columns" {
  expect Screen.after("").text.lines()[0].trim()
    == "Type a number or calculation: 0.1+0.2, -2.5e-7, 0x3f800000, inf or nan."
  expect Screen.after("0x\r").text.lines()[1].trim()
    == "That isn't a number. Try 0.1, -2.5e-7, 0x3f800000, inf, nan or 0.1+0.2."
}

test "the last row lists the keys, and fewer of them on a small screen" {
  (rows, keys, help) = each(
    (24, "", "←→ move  Space flip  ↑↓ step  p precision  j k PgUp PgDn scroll  q quit"),
    (24, "1", "Enter store the number  Esc cancel"),
    (10, "", "j k scroll  q quit"),
    (10, "1", "Esc cancel"),
  )
  expect Screen.after(keys, size: (80, rows)).text.lines()[rows - 1].trim() == help
}

test "Space flips the bit that the cursor has moved to" {
  expect Screen.after(" ").text.contains("0xbfb999999999999a")
  expect Screen.after("{right} ").text.contains("0x7fb999999999999a")
  expect Screen.after("{end}{left} ").text.contains("0x3fb9999999999998")
  expect Screen.after("{end}{home} ").text.contains("0xbfb999999999999a")
}

test "the screen shows the bit that the cursor has moved to" {
  expect Screen.after("").text.contains("bit 63:")
  expect Screen.after("{end}{left}").text.contains("bit 1:")
  expect Screen.after("{right}{right}p").text.contains("bit 29:")
}

test "storing a number leaves the cursor where it was" {
  screen = Screen.after("{end}2\r ")
  expect screen.bits() == 0x4000_0000_0000_0001 and screen.text.contains("bit 0: worth 2^-51")
  expect screen.line("Error").summary == "4.440…e-16: the stored value is above what was typed"
}

test "Up and Down step to the neighbors" {
  expect Screen.after(up).text.contains("0x3fb999999999999b")
  expect Screen.after(down).text.contains("0x3fb9999999999999")
}

test "p switches the precision" {
  expect Screen.after("p").text.contains("single precision, 0x3dcccccd")
  expect Screen.after("pp").text == Screen.after("").text
}

test "after a step or a flip there and back, p starts from what was typed" {
  there_and_back = each(up + down, "  ")
  expect Screen.after("16777217.0000000001\r{there_and_back}p").text.contains("0x4b800001")
  expect Screen.after("p{there_and_back}p").text.contains("0x3fb999999999999a")
}

test "stepping back onto what was typed also undoes an edit made in the other precision" {
  expect Screen.after("{up}p{up}{down}p").text.contains("0x3fb999999999999a")
}

test "stepping back onto the infinity that a number landed on brings the number back" {
  expect Screen.after("p1e39\r{down}{up}").text.contains("0x7f800000")
  expect Screen.after("p1e39\r{down}{up}p").text.contains("0x48078287f49c4a1d")
}

test "p converts an edit, and restores it even from the typed number's bits" {
  expect Screen.after("p{up}p").text.contains("0x3fb99999c0000000")
  expect Screen.after("{up}p").text.contains("0x3dcccccd")
  expect Screen.after("{up}pp").text.contains("0x3fb999999999999b")
}

test "a step with nowhere to go doesn't undo an edit" {
  expect Screen.after("1e39\r{up}p").text.contains("0x7f800000")
  expect Screen.after("1e39\r{up}p{up}").text == Screen.after("1e39\r{up}p").text
  expect Screen.after("1e39\r{up}p{up}p").text.contains("0x48078287f49c4a1e")
}

test "any keys can be pressed on a screen of any size" (
  choices: List<u8>,
  size: (Dimension, Dimension),
) {
  keys = [
    up,
    down,
    left,
    right,
    home,
    end,
    page_down,
    escape,
    backspace,
    " ",
    "p",
    "j",
    "k",
    "\t",
    "\r",
    "9",
    "e",
    "-",
    "/",
    "(",
    ")",
    "1/3\r",
    "inf\r",
    "nan\r",
    "é",
  ]
  var screen = Screen { app: App.new(), session: ui.Session.new(size) }
  for choice in choices.first_items(30) { screen.session.send_keys(keys[choice % keys.size]) }

  screen.press("")
  app = screen.app
  expect app.readings == report.readings(app.inspector.stored, app.inspector.entry)
}
