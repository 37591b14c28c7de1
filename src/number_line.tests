// Compares the line's field with term_ui's own input. typing.tests, pasting.tests and
// refusals.tests try the whole line, on a screen.

// What the user can tell about a field, once it has been sent some events.
data Outcome { text: Text, row: Text, cursor: (Int, Int)?, submits: Int, passed_on: List<Event> }

fn outcome_of(events: [Event], is_stock: Bool) -> Outcome {
  var text = "0.1+0.25 * (7-1e3)", draft = Draft { editor: Editor.with_text(text, history: []) }
  var session = ui.Session.new((12, 1)), submits = 0, passed_on = List<Event>()
  for event in events { session.send_event(event) }
  frame = session.render((edit provider) => with ui.View = edit provider {
    is_submitted = if is_stock { ui.text_input("number", edit text) } else { draft.show_field() }
    if is_submitted { submits += 1 }
    ui.on_event(event => {
      passed_on.push(event)
      true
    })
  })

  if not is_stock { text = draft.editor.text() }
  Outcome { text, row: frame.text(), cursor: frame.cursor, submits, passed_on }
}

// A Tab or a line feed should do what a pasted tab does there.
fn expect_like_stock_input(events: [Event]) {
  with_pasted_tabs = events.map(event => match event {
    :key(:tab, :plain) | :key(:char('j'), :ctrl) => Event.paste("\t")
    else => event
  })

  expect outcome_of(events, is_stock: false) == outcome_of(with_pasted_tabs, is_stock: true)
}

fn all_keystrokes() -> List<Event> {
  var keys: List<tui.Key> = [
    :enter,
    :tab,
    :backspace,
    :escape,
    :up,
    :down,
    :left,
    :right,
    :home,
    :end,
    :page_up,
    :page_down,
    :insert,
    :delete,
  ]
  for c in "abcdefghijklmnopqrstuvwxyzZ5+_/ 漢\u{301}".chars { keys.push(:char(c)) }
  modifiers: List<tui.Mods> = [:plain, :shift, :alt, :ctrl, :ctrl_shift, :ctrl_alt]
  keys.flat_map(key => modifiers.map(mods => Event.key(key, mods)))
}

const keystrokes = all_keystrokes()

test "each key does what it does in term_ui's own input" {
  expect_like_stock_input([:key(:left, :ctrl), each(keystrokes)])
}

test "each key ends an undo step just if it does in term_ui's own input" {
  digit = Event.key(:char('5'), :plain)
  expect_like_stock_input([digit, each(keystrokes), digit, :key(:char('_'), :ctrl)])
}

test "any run of keys does what it does in term_ui's own input" (choices: List<u16>) {
  expect_like_stock_input(
    choices.first_items(60).map(choice => keystrokes[choice % keystrokes.size])
  )
}

test "a long text is drawn around the cursor" {
  counting = List.filled_by(500, at => "{at}").join("")
  expect_like_stock_input([:paste(counting), :key(each(:home, :left, :end), :plain)])
}

test "Alt-B and Alt-F move as Ctrl-Left and Ctrl-Right do, in either case" {
  letter = each('b', 'B', 'f', 'F')
  is_back = letter is 'b' | 'B'
  start = Event.key(if is_back { :end } else { :home }, :plain)
  with_ctrl = Event.key(if is_back { :left } else { :right }, :ctrl)
  count = each(1..9)
  expect outcome_of([start] + List.filled(count, Event.key(:char(letter), :alt)), is_stock: false)
    == outcome_of([start] + List.filled(count, with_ctrl), is_stock: false)
}
