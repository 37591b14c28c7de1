// The state of the screen.
import ./inspector { Inspector }
import ./neighbors { Direction }
import ./typed

// The screen opens on this number, so that there's something to look at.
const first_number = "0.1"

pub type App { pub readonly inspector: Inspector }

pub type Action = move_cursor(i8) | flip | step(Direction) | switch_precision

pub fn App.new() -> App {
  App { inspector: Inspector.new(typed.parse(first_number) else panic("it's a number")) }
}

pub fn App.apply(edit self, action: Action) {
  match action {
    :move_cursor(distance) => @inspector.move_cursor(distance)
    :flip => @inspector.flip()
    :step(direction) => @inspector.step(direction)
    :switch_precision => @inspector.switch_precision()
  }
}
