// The whole game can be played from the keyboard.
import widgets/shortcuts { Command }
import ./game
import ./helm
import ./map
import ./rules/point { meter }
import ./rules/tug { Name }

const aim_step = 60 * meter

pub type Key =
  | pause
  | fast_forward
  | next_berg
  | refuel_or_hurry(Name)
  | aim(right: Int, down: Int)
  | tow
  | cast_off
  | let_go

const general: List<Command<Key>> = [
  Command { id: :pause, label: "Pause", keys: "p" },
  Command { id: :fast_forward, label: "Fast forward", keys: "f" },
  Command { id: :next_berg, label: "Next berg, most urgent first", keys: "n" },
  Command { id: :refuel_or_hurry(:puffin), label: "Refuel or Hurry Puffin", keys: "1" },
  Command { id: :refuel_or_hurry(:walrus), label: "Refuel or Hurry Walrus", keys: "2" },
]

const for_chosen_berg: List<Command<Key>> = [
  Command { id: :aim(-1, 0), label: "Aim left", keys: "left" },
  Command { id: :aim(1, 0), label: "Aim right", keys: "right" },
  Command { id: :aim(0, -1), label: "Aim up", keys: "up" },
  Command { id: :aim(0, 1), label: "Aim down", keys: "down" },
  Command { id: :tow, label: "Tow it there", keys: "t" },
  Command { id: :cast_off, label: "Cast it off", keys: "c" },
  Command { id: :let_go, label: "Leave it", keys: "escape" },
]

pub const all: List<Command<Key>> = general + for_chosen_berg

var listener = shortcuts.Listener()

pub fn press(event: KeyEvent) {
  if not game.is_in_play { return }
  key = @listener.press(event, if helm.chosen is none { general } else { all }) else return
  if event.repeat and key is :pause | :fast_forward | :refuel_or_hurry(_) { return }
  match key {
    :pause => game.toggle_pause()
    :fast_forward => game.toggle_speed()
    :next_berg => {
      helm.choose_next()

      // If the tabs kept the focus, they would take the arrow keys.
      Window.focus("scene")
    }
    :refuel_or_hurry(tug) => game.refuel_or_hurry(tug)
    :aim(right, down) => helm.nudge_aim(map.step_on_screen(right * aim_step, down * aim_step))
    :tow => helm.order_tow()
    :cast_off => game.cast_off(helm.chosen?.id else return)
    :let_go => helm.let_go()
  }
}
