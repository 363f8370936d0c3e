// The keyboard.
import widgets/shortcuts { Command }
import ./rules/grid { Direction }
import ./session

pub type Order = step(Direction) | wave(Direction) | undo | restart | hint

pub const commands: List<Command<Order>> = [
  Command { id: Order.step(:north), label: "Step up", keys: "up" },
  Command { id: Order.step(:west), label: "Step left", keys: "left" },
  Command { id: Order.step(:south), label: "Step down", keys: "down" },
  Command { id: Order.step(:east), label: "Step right", keys: "right" },
  Command { id: Order.wave(:north), label: "Wave up", keys: "w" },
  Command { id: Order.wave(:west), label: "Wave left", keys: "a" },
  Command { id: Order.wave(:south), label: "Wave down", keys: "s" },
  Command { id: Order.wave(:east), label: "Wave right", keys: "d" },
  Command { id: Order.undo, label: "Undo", keys: "z" },
  Command { id: Order.restart, label: "Start over", keys: "r" },
  Command { id: Order.hint, label: "Hint", keys: "h" },
]

// These are for habit, and for keyboards on which W, A, S and D aren't together.
const alternatives: List<Command<Order>> = [
  Command { id: Order.wave(:north), label: "Wave up", keys: "shift+up" },
  Command { id: Order.wave(:west), label: "Wave left", keys: "shift+left" },
  Command { id: Order.wave(:south), label: "Wave down", keys: "shift+down" },
  Command { id: Order.wave(:east), label: "Wave right", keys: "shift+right" },
  Command { id: Order.undo, label: "Undo", keys: "mod+z" },
]

var listener = shortcuts.Listener()

pub fn press(event: KeyEvent) {
  order = @listener.press(event, commands + alternatives) else return
  match order {
    :step(direction) => session.step(direction)
    :wave(direction) => if not event.repeat { session.wave(direction) }
    :undo => session.undo()
    :restart => session.restart()
    :hint => session.ask_for_hint()
  }
}
