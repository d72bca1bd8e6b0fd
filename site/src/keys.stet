// Playing by the keyboard.
import widgets/shortcuts { Command }
import ./clock
import ./play
import ./pointer
import ./popups
import ./rules/aim { Aim }

pub type Move =
  | turn(degrees: F64)
  | strengthen(amount: F64)
  | toss
  | take_back
  | hurry
  | cancel
  | help

pub const commands: List<Command<Move>> = [
  Command { id: :turn(-1.0), label: "Aim left", keys: "left" },
  Command { id: :turn(1.0), label: "Aim right", keys: "right" },
  Command { id: :strengthen(1.0), label: "Stronger", keys: "up" },
  Command { id: :strengthen(-1.0), label: "Gentler", keys: "down" },
  Command { id: :toss, label: "Toss", keys: "space" },
  Command { id: :take_back, label: "Take back", keys: "t" },
  Command { id: :hurry, label: "Fast forward", keys: "f" },
  Command { id: :cancel, label: "Call off a click", keys: "escape" },
  Command { id: :help, label: "This help", keys: "?" },
]

var listener = shortcuts.Listener()

pub fn press(event: KeyEvent) {
  move = @listener.press(event, commands) else return
  match move {
    :turn(degrees) => play.set_aim(Aim(play.aim.angle + degrees, play.aim.strength))
    :strengthen(amount) => play.set_aim(Aim(play.aim.angle, play.aim.strength + amount))
    :toss => if not event.repeat { play.toss() }
    :take_back => if not event.repeat { play.take_back() }
    :hurry => if not event.repeat { clock.toggle_hurry() }
    :cancel => pointer.cancel()
    :help => popups.open_help()
  }
}

// A control that has its own use for the arrow keys keeps them from the game.
pub fn keep_arrows(event: KeyEvent) {
  if event.key.starts_with("Arrow") { event.stop_propagation() }
}

// Space presses the button that has the focus, so it mustn't also toss. Keys still come this way
// after that button has been disabled, and then Space is the game's.
pub fn keep_space(event: KeyEvent) {
  if event.key == " " and not Window.find("button:enabled:focus", "").is_empty() {
    event.stop_propagation()
  }
}
