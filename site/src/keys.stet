// The keyboard's shortcuts.
import widgets/shortcuts { Command }
import ./game
import ./panels/help

pub type Key =
  | look_left
  | look_right
  | walk_on
  | walk_back
  | turn_anticlockwise
  | turn_clockwise
  | toggle_ribbon
  | hint
  | help

pub live commands: List<Command<Key>> = [
  Command { id: Key.look_left, label: "Look left", keys: "left" },
  Command { id: Key.look_right, label: "Look right", keys: "right" },
  Command { id: Key.walk_on, label: "Walk the lane you face", keys: "up" },
  Command { id: Key.walk_back, label: "Go back the way you came", keys: "down" },
  Command { id: Key.turn_anticlockwise, label: "Turn the post anticlockwise", keys: "q" },
  Command { id: Key.turn_clockwise, label: "Turn the post clockwise", keys: "e" },
  Command { id: Key.toggle_ribbon, label: "Mark it as looking right", keys: "r" },
  Command { id: Key.hint, label: "Hint", keys: "h" },
  Command { id: Key.help, label: "How to play", keys: "?" },
]

var listener = shortcuts.Listener()

pub fn press(event: KeyEvent) {
  key = @listener.press(event, @commands) else return

  // A key that's held down would march her past posts that she hasn't read.
  if event.repeat { return }
  match key {
    :look_left => game.look(-1)
    :look_right => game.look(1)
    :walk_on => game.take_lane(game.facing)
    :walk_back => game.take_lane(game.walker.came_by)
    :turn_anticlockwise => game.turn_post(:anticlockwise)
    :turn_clockwise => game.turn_post(:clockwise)
    :toggle_ribbon => game.toggle_ribbon()
    :hint => game.toggle_hint()
    :help => help.open()
  }
}
