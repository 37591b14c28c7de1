// These tests run the real main on a fake terminal. Time is simulated, so waiting takes no time.
import sockets { FakeSignals }
import system { FakeEnv, FakeLog, FakeStdin, FakeStdout }
import unix { FakeTerminal }
import extra/tui
import ./screens { escape, home }

with Env = FakeEnv.new(),
  Log = FakeLog.new(),
  Signals = FakeSignals.new(),
  Stdin = FakeStdin { input: [], stays_open: true },
  Stdout, Console = FakeStdout.new(),
  Terminal = FakeTerminal.new()

test "q quits, and the terminal is put back" {
  // If the q were lost, the program would rightly keep running.
  run_as_written()
  Stdin.after(1s, "p")
  Stdin.after(2s, "q")
  expect main() == 0 and Terminal.mode is :normal
  expect Stdout.out.contains("single precision")
}

test "Ctrl-C isn't a success" {
  run_as_written()
  Stdin.after(1s, "\x03")
  expect main() == 130
}

test "the terminal is put back after SIGTERM" {
  run_as_written()  // If the signal were lost, the program would rightly keep running.
  Signals.after(1s, :term)
  _ = main()
  expect Terminal.mode is :normal and Signals.exit_signal == :term
}

test "it says so if there's no terminal" {
  Terminal.attached = false
  expect main() == 1 and Log.lines.any(line => line.contains("can't use the terminal"))
}

fn alt(key: Str) -> Text { escape + key }

// Sends each burst of keys a second after the one before, and then Ctrl-C, which has to be what
// ends the program. Returns what was last on the screen.
fn drawn_by_main(bursts: [Text]) -> Text {
  for at, keys in bursts { Stdin.after(1s * (at + 1), keys) }
  Stdin.after(1s * (bursts.size + 1), "\x03")
  expect main() == 130

  (drawn, _) = Stdout.out.cut_bytes("\x1b[?1049l")  // That leaves the program's screen.
  var screen = tui.Pane.new(80, 24, 0)
  _ = screen.push(drawn)
  screen.frame(0).text()
}

test "Alt-B goes back a word" {
  run_as_written()
  screen = drawn_by_main(["0.1+0.2*7", alt("b"), "3\r"])
  expect screen.contains("0x401e000000000000") and screen.contains("Typed        0.1+0.2*37")
}

test "Alt-F goes forward a word" {
  run_as_written()
  expect drawn_by_main(["1+7", alt("b"), alt("f"), "3\r"]).contains("0x4052800000000000")
}

test "Alt-D deletes the word after the cursor" {
  run_as_written()
  screen = drawn_by_main(["12+7", home, alt("d"), "3\r"])
  expect screen.contains("0x4024000000000000") and screen.contains("Typed        3+7 ")
}

test "Alt-Q neither drops the number line nor quits" {
  run_as_written()
  expect drawn_by_main(["1+7", alt("q"), "\r"]).contains("0x4020000000000000")
}

test "Esc alone drops the number line" {
  run_as_written()
  expect drawn_by_main(["1+7", escape, "3\r"]).contains("0x4008000000000000")
}

const letters = "abcdefghijklmnopqrstuvwxyzABCDEFGHIJKLMNOPQRSTUVWXYZé"

test "Alt with a letter keeps what's on the number line" {
  run_as_written()
  letter = each(letters.char_list())
  expect drawn_by_main(["1+7", alt("{letter}")]).lines()[0] == " Number: 1+7"
}

test "Alt with a letter does nothing while the number line is closed" {
  run_as_written()
  letter = each(letters.char_list())
  screen = drawn_by_main(["5e-324\r", alt("{letter}")])
  expect screen.starts_with(" Type a number") and screen.contains("Exact value")
  expect screen.contains("double precision, 0x0000000000000001")
}

test "Alt with Backspace or another key never closes the number line" {
  run_as_written()
  key = each("\x7f", "\x08", "3", " ", "\t", "\r")
  expect drawn_by_main(["1+7", alt(key)]).lines()[0]
    == if key == "\x7f" { " Number: 1+" } else { " Number: 1+7" }
}
