// Scrolling the decimals, and reaching all that's shown on a screen of any size.
import ./screens { Screen, decimal_rows, escape, left, page_down, page_up, paste, right }

// Presses j until nothing moves. Returns the screen from its top to the last row that scrolls, as
// if it were tall enough for all of them. It finds that row for itself, so it suits any layout.
fn Screen.read_to_end(edit self) -> Text {
  var frames = List<List<Text>>(), bottom = 0
  loop {
    rows = @text.replace("┃", " ").split('\n').map(row => "{row}")
    if frames.last() is some(previous) {
      if rows == previous { break }
      for at, row in rows {
        if row != previous[at] { bottom = max(bottom, at) }
      }
    }

    frames.push(rows)
    @press("j")
  }

  if frames.size == 1 { return frames[0].join("\n") }
  (frames[0][..bottom] + frames.map(rows => rows[bottom])).join("\n")
}

// Leaves out the spaces, the ends of rows and the panels' sides, so that wrapping doesn't matter.
fn squeezed(text: Str) -> Text { text.replace(" ", "").replace("\n", "").replace("│", "") }

// What scrolling through the decimals should show, once it's squeezed.
fn Screen.expected_decimals(self) -> Text {
  squeezed(@app.readings.map(reading => reading.label + reading.summary + reading.digits).join(""))
}

fn Screen.expect_whole_panel_in_reach(edit self) {
  expect squeezed(decimal_rows(@read_to_end()).join("")) == @expected_decimals()
}

fn expect_everything_in_reach(size: (Int, Int)) {
  // These numbers have no two rows alike, which would look like the end.
  var screen = Screen.after("-1.2345678901234567e15\r{right}", size)
  page = squeezed(screen.read_to_end())
  bits = screen.bits().to_radix(2, 64)
  expect page.contains(bits[1..12]) and page.contains(bits[12..])
  expect page.contains("negativenormalnumber:-1.fraction×2^50(exponent1073-bias1023)")
  expect page.contains("bit62:worth1024intheexponent")
  expect page.contains(screen.expected_decimals())
}

test "long numbers scroll by rows and by pages, while the bits stay in view" {
  huge = "{right} "
  expect not Screen.after(huge).text.contains("Gap down")
  expect not Screen.after("{huge}j").text.contains("Exact value")
  expect Screen.after("{huge}jk").text == Screen.after(huge).text

  bottom = Screen.after(huge + page_down.repeat(9)).text
  expect bottom.contains("Gap down") and bottom.contains("0x7fb999999999999a")
}

test "the wheel scrolls the decimals, and doesn't step the value" {
  screen = Screen.after("{right} \x1b[<65;30;12M").text
  expect not screen.contains("Exact value") and screen.contains("0x7fb999999999999a")
}

test "paging down and back up passes over no row" {
  var screen = Screen.after("-1.7976931348623155e308\r")
  rows = decimal_rows(screen.read_to_end())
  for key in [page_up, page_down] {
    var seen = decimal_rows(screen.text)
    for _ in 0..5 {
      screen.press(key)
      seen.append(decimal_rows(screen.text))
    }

    expect rows.all(row => seen.has(row))
  }
}

test "a new number is shown from the top" {
  expect Screen.after("5e-324\r{page_down}1e-300\r").text == Screen.after("1e-300\r").text
}

test "the decimals scroll while a number is typed, until it's stored" {
  var screen = Screen.after("5e-324\r1{page_down}2")
  expect not screen.text.contains("Exact value") and screen.text.lines()[0] == " Number: 12"
  screen.press("\r")
  expect screen.bits() == 0x4028_0000_0000_0000 and screen.text.contains("Exact value")
}

test "on a small screen, storing a number brings its bits back into view" {
  var screen = Screen.after("", size: (80, 10))
  screen.press(page_down)
  expect not screen.text.contains("double precision")
  screen.press("-2.5\r")
  expect screen.text.contains("0xc004000000000000")
}

test "the decimals stay where they are unless a number is stored" {
  scrolled = "5e-324\r{page_down}"
  keys = each("1q\r{escape}", "1{escape}", "  ", "{right}{left}")
  expect Screen.after(scrolled + keys).text == Screen.after(scrolled).text
}

test "long numbers can be read to their last digit, by scrolling" {
  // A label is beside its number from 46 columns on.
  size = each((80, 24), (132, 43), (46, 40), (45, 30))
  var screen = Screen.after(each("5e-324\r", "-1.7976931348623155e308\r", "p-1.2e-38\r"), size)
  screen.expect_whole_panel_in_reach()
}

test "a long calculation can be read to its last digit, by scrolling" {
  counting = List.filled_by(90, at => "{at}").join("")
  var screen = Screen.after("-( 0.{counting} / 7 )\r", size: each((80, 24), (45, 30)))
  expect screen.app.readings.size == 12
  screen.expect_whole_panel_in_reach()
}

test "the lines below a very long typed number can be reached" {
  pasted = paste("0.{"3".repeat(15_000)}") + "\r"
  expect Screen.after(pasted + page_down.repeat(50)).text.contains("Gap down")
}

test "the decimals can be reached in a short pane or a narrow one" {
  var screen = Screen.after("", size: each((80, 10), (40, 14), (24, 24)))
  frames = List.filled_by(40, _ => {
    screen.press(page_down)
    screen.text
  })

  expect frames.any(frame => frame.contains("Gap down"))
}

type Columns = Int where 20 <= it <= 100
type Rows = Int where 4 <= it <= 30

test "every bit and every digit can be read, on a screen of any size" (size: (Columns, Rows)) {
  expect_everything_in_reach(size)
}

test "every bit and every digit can be read, at the sizes where the layout changes" {
  expect_everything_in_reach(
    each((80, 12), (80, 11), (79, 12), (40, 18), (39, 18), (30, 24), (29, 24))
  )
}
