// Pasting on the number line, in a terminal that marks its pastes.
import ./screens {
  Place, Screen, backspace, expect_refused, expect_refused_if_split, home, left, paste, shortcuts,
  whole_text,
}

test "a number can be pasted" {
  expect Screen.after("{paste("1e23\n")}\r").text.contains("99999999999999991611392")
}

test "a paste with an operator in it is worked out" {
  (operator, expected) = each(("+", "501"), ("-", "-499"), ("*", "500"), ("/", "0.002"))
  expect Screen.after("{paste("1{operator}500")}\r").line("Unrounded").digits == expected
}

test "a paste is never trimmed down to a different number" (ascii: u8) {
  between = each(' ', ',', '_', '\t', '\r', '\n', '\u{a0}', Char(ascii % 128))
  if between is '0'..='9' | '.' | 'e' | 'E' | '+' | '-' | '*' | '/' { return }

  // The paste either opens the number line, or goes on with what's there.
  before = each("", "-")
  gap = if between is '\r' | '\n' { '\t' } else { between }
  expect_refused(before + paste("1{between}500"), kept: "{before}1{gap}500")
}

test "a paste that opens the number line loses the spaces at its ends, but keeps a tab" {
  expect Screen.after("{paste(" 1 \n")}e3").text == Screen.after("1e3").text
  expect_refused("{paste("1\t")}500", kept: "1\t500")
}

fn expect_typing_matches_pasting(text: Str) {
  if text.is_empty() or shortcuts.has(Char(text[0])) { return }
  expect Screen.after("{text}\r").text == Screen.after("{paste(text)}\r").text
}

test "typing a text does just what pasting it does, whatever its first key" {
  expect_typing_matches_pasting("{Char(u8(each(32..127)))}15")
}

test "typing a text does just what pasting it does" (drawn: Char, ascii: List<u8>) {
  // Control characters are other keys.
  characters = ([drawn] + ascii.first_items(12).map(byte => Char(byte % 128))).filter(
    c => c is not '\x00'..='\x1f' | '\x7f'..='\u{9f}'
  )
  text = each(characters, characters.reversed()).map(c => "{c}").join("")
  expect_typing_matches_pasting("{text}15")
}

test "two pasted lines are refused on a number line that's already open" {
  line_break = each("\n", "\r", "\r\n")
  expect_refused("1{backspace}{paste("0.5{line_break}-0.25")}", kept: "0.5\t-0.25")
  expect_refused("0.5{paste("{line_break}-0.25")}", kept: "0.5\t-0.25")
}

test "line breaks at the very end of a paste are dropped" {
  line_breaks = each("\n", "\r", "\r\n", "\n\r\n")
  keys = each("2*{paste("0.5{line_breaks}")}", paste("2*0.5{line_breaks}"))
  screen = Screen.after("{keys}+1\r")
  expect screen.bits() == 0x4000_0000_0000_0000 and screen.line("Typed").digits == "2*0.5+1"
}

test "a pasted tab or line break is refused just when it has text on both sides" (
  places: [Place; 3],
) {
  set_time_limit(120s)
  [from, at, to] = places.sorted() else panic("there are three")
  gap = each("\t", "\n", "\r", "\r\n")
  (before, after) = (whole_text[..from], whole_text[to..])
  pasted = paste("{whole_text[from..at]}{gap}{whole_text[at..to]}")
  keys = each(
    "{before}{pasted}{after}",
    "{before}{after}{left.repeat(after.size)}{pasted}",
    "{pasted}{after}{home}{before}",
  )

  is_dropped = at == to and gap != "\t"
  expect_refused_if_split(keys, if is_dropped { none } else { at })
}
