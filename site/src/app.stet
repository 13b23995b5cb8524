import widgets/shortcuts { Command }
import widgets/tooltips
import ./epilogue { Epilogue }
import ./game
import ./masthead { Masthead }
import ./scrolls { ChronicleScroll, LawScroll, SuccessionScroll }
import ./tapestry { Tapestry }
import ./throne { Throne }

type Control = press | pause | restart

const commands: List<Command<Control>> = [
  Command { id: :press, label: "Begin, or abdicate", keys: "space" },
  Command { id: :pause, label: "Pause or resume", keys: "p" },
  Command { id: :restart, label: "Start over", keys: "r" },
]

var listener = shortcuts.Listener()

fn hear_key(event: KeyEvent) {
  // A held key would otherwise spend every seal.
  if event.repeat and event.key == "Enter" { event.prevent_default() }
  control = @listener.press(event, commands) else return
  if event.repeat { return }
  match control {
    :press => game.press()
    :pause => game.toggle_pause()
    :restart => game.restart()
  }
}

view Page() {
  <div class="page light" on.keydown={hear_key(event)}>
    <Masthead/>
    <main>
      <Tapestry/>
      <Throne/>
    </main>
    <aside>
      <LawScroll/>
      <SuccessionScroll/>
      <ChronicleScroll/>
    </aside>
    if game.phase == :epilogue and game.current.outcome() is some(outcome) {
      <Epilogue outcome={outcome}/>
    }
    <tooltips.Tooltips delay={100ms}/>
  </div>
}
