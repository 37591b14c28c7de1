// A Session runs the view with no terminal.

const up = "\x1b[A"
const down = "\x1b[B"
const right = "\x1b[C"
const left = "\x1b[D"
const home = "\x1b[H"
const end = "\x1b[F"

// Returns the text on the screen after these keys are typed.
fn screen_after(keys: Str) -> Text {
  var app = App.new(), session = ui.Session.new((80, 24))
  session.send_keys(keys, uses_alt: false)
  frame = session.render((edit provider) => with ui.View = edit provider { show(edit app) })
  frame.text()
}

test "it opens on 0.1 in double precision" {
  expect screen_after("").contains("double precision, 0x3fb999999999999a")
}

test "Space flips the bit that the cursor has moved to" {
  expect screen_after(" ").contains("0xbfb999999999999a")
  expect screen_after("{right} ").contains("0x7fb999999999999a")
  expect screen_after("{end}{left} ").contains("0x3fb9999999999998")
  expect screen_after("{end}{home} ").contains("0xbfb999999999999a")
}

test "Up and Down step to the neighbors" {
  expect screen_after(up).contains("0x3fb999999999999b")
  expect screen_after(down).contains("0x3fb9999999999999")
}

test "p switches the precision" {
  expect screen_after("p").contains("single precision, 0x3dcccccd")
  expect screen_after("pp") == screen_after("")
}
