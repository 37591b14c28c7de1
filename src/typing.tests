// Typing on the number line, a key at a time.
import ./screens {
  Screen, escape, expect_refused, expect_refused_if_split, left, paste, shortcuts, up, whole_text,
}

test "a number is typed with no key before it, and stored at Enter" {
  expect Screen.after("-2.5").text.contains("Number: -2.5")
  expect Screen.after("-2.5").text.contains("0x3fb999999999999a")
  expect Screen.after("-2.5\r").text.contains("0xc004000000000000")
  expect Screen.after("p.5\r").text.contains("single precision, 0x3f000000")
  expect Screen.after("inf\r").text.contains("positive infinity")
  expect Screen.after("NaN\r").text.contains("quiet NaN")
}

test "every printable character but a shortcut begins a number" {
  first = each(Char(u8(each(32..127))), 'é', '−')
  if shortcuts.has(first) { return }
  expect Screen.after("{first}").text.lines()[0] == " Number: {first}"
}

test "a shortcut doesn't begin a number" {
  expect not Screen.after("{each(shortcuts)}").app.number_line.is_open()
}

test "shortcuts do nothing while a number is typed, and Esc drops it" {
  expect Screen.after("1p {up}{left}{escape}").text == Screen.after("").text
}

test "a number that's being typed survives a change of layout" {
  var screen = Screen.after("-25{left}")
  screen.session.resize((80, 10))
  screen.press(".\r")
  expect screen.text.contains("0xc004000000000000")
}

test "two cells are refused if the Tab or the line feed between them arrives as a key" {
  expect_refused(each("1\t500", "1\n500"), kept: "1\t500")
  expect_refused("0.5\t-0.25", kept: "0.5\t-0.25")
}

test "a Tab or a line feed does no harm at either end of a number" {
  expect Screen.after(each("\t0.5\t\r", "0.5\n\r")).bits() == 0x3fe0_0000_0000_0000
}

test "a Tab or a line feed does nothing while the number line is closed" {
  expect Screen.after("5e-324\r{each("\t", "\n")}").text == Screen.after("5e-324\r").text
}

test "a typed Tab or line feed is refused just when it has text on both sides" {
  at = each(0..=whole_text.size)
  (before, gap, after) = (whole_text[..at], each("\t", "\n", "\n\t"), whole_text[at..])
  keys = each(
    "{before}{gap}{after}",
    "{whole_text}{left.repeat(after.size)}{gap}",
    "{paste(before)}{gap}{paste(after)}",
  )
  expect_refused_if_split(keys, at, tabs: gap.size)
}
