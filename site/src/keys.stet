// Playing by keyboard.
import widgets/shortcuts { Command }

import ./controls
import ./play
import ./playback
import ./replay_bar
import ./tabletop
import ./vector { Vector }

// The steps are across and down the screen.
type Order = aim(F64, F64) | carry(F64) | shoot | cancel

const step = 20.0
const fine_step = 2.0

const lining_up: List<Command<Order>> = [
  Command { id: :aim(-step, 0.0), label: "Aim left", keys: "left" },
  Command { id: :aim(step, 0.0), label: "Aim right", keys: "right" },
  Command { id: :aim(0.0, -step), label: "Aim up", keys: "up" },
  Command { id: :aim(0.0, step), label: "Aim down", keys: "down" },
  Command { id: :aim(-fine_step, 0.0), label: "Nudge left", keys: "shift+left" },
  Command { id: :aim(fine_step, 0.0), label: "Nudge right", keys: "shift+right" },
  Command { id: :aim(0.0, -fine_step), label: "Nudge up", keys: "shift+up" },
  Command { id: :aim(0.0, fine_step), label: "Nudge down", keys: "shift+down" },
  Command { id: :carry(-step), label: "Move up the rail", keys: "w" },
  Command { id: :carry(step), label: "Move down the rail", keys: "s" },
  Command { id: :carry(-fine_step), label: "Nudge up the rail", keys: "shift+w" },
  Command { id: :carry(fine_step), label: "Nudge down the rail", keys: "shift+s" },
]

// These are listed only while a shot is lined up, so that Space still presses a button.
const finishing: List<Command<Order>> = [
  Command { id: :shoot, label: "Shoot", keys: "space" },
  Command { id: :shoot, label: "Shoot", keys: "enter" },
  Command { id: :cancel, label: "Cancel", keys: "escape" },
]

type Step = back | forward | close

const replaying: List<Command<Step>> = [
  Command { id: :back, label: "Step back", keys: "left" },
  Command { id: :forward, label: "Step forward", keys: "right" },
  Command { id: :close, label: "Close replay", keys: "escape" },
]

var listener = shortcuts.Listener()

pub fn press(event: KeyEvent) {
  if playback.is_open { return press_in_replay(event) }
  if play.person_to_shoot is none { return }
  commands = if controls.shot is none { lining_up } else { lining_up + finishing }
  order = @listener.press(event, commands) else return

  Window.focus("table")
  match order {
    :aim(x, y) => controls.move_aim(tabletop.framing.to_table(Vector { x, y }))
    :carry(distance) => controls.move_along_rail(distance)
    :shoot => controls.let_go()
    :cancel => controls.cancel()
  }
}

fn press_in_replay(event: KeyEvent) {
  order = @listener.press(event, replaying) else return
  match order {
    :back => playback.back()
    :forward => playback.forward()
    :close => replay_bar.close()
  }
}
