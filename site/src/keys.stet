// The keyboard's shortcuts.
import widgets/shortcuts { Command }
import ./game

pub type Control = press | pause | restart

pub const commands: List<Command<Control>> = [
  Command { id: :press, label: "Begin, or abdicate", keys: "space" },
  Command { id: :pause, label: "Pause or resume", keys: "p" },
  Command { id: :restart, label: "Start over", keys: "r" },
]

var listener = shortcuts.Listener()

pub fn hear(event: KeyEvent) {
  // A held key would otherwise spend every seal.
  if event.repeat and event.key == "Enter" { event.prevent_default() }
  control = @listener.press(event, commands) else return
  if event.repeat { return }
  match control {
    :press => game.press()
    :pause => game.toggle_pause()
    :restart => game.restart()
  }
}
