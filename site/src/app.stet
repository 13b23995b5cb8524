import icons { Icon }
import widgets/shortcuts { Command }
import widgets/tooltips
import ./epilogue { Epilogue }
import ./game
import ./scrolls { ChronicleScroll, LawScroll, SuccessionScroll }
import ./tapestry { Tapestry }
import ./throne { Throne }

type Control = press | pause | restart

const commands: List<Command<Control>> = [
  Command { id: :press, label: "Begin, or abdicate", keys: "space" },
  Command { id: :pause, label: "Pause or resume", keys: "p" },
  Command { id: :restart, label: "Start over", keys: "r" },
]

var listener = shortcuts.Listener()

fn hear_key(event: KeyEvent) {
  // A held key would otherwise spend every seal.
  if event.repeat and event.key == "Enter" { event.prevent_default() }
  control = @listener.press(event, commands) else return
  if event.repeat { return }
  match control {
    :press => game.press()
    :pause => game.toggle_pause()
    :restart => game.restart()
  }
}

view Page() {
  <div class="page light" on.keydown={hear_key(event)}>
    <header>
      <h1>"The Art of Abdicating"</h1>
      <Controls/>
    </header>
    <main>
      <Tapestry/>
      <Throne/>
    </main>
    <aside>
      <LawScroll/>
      <SuccessionScroll/>
      <ChronicleScroll/>
    </aside>
    if game.phase == :epilogue and game.current.outcome() is some(outcome) {
      <Epilogue outcome={outcome}/>
    }
    <tooltips.Tooltips delay={100ms}/>
  </div>
}

view Controls() {
  <div class="controls">
    <button
      class="plain"
      aria-label="Pause"
      disabled={not game.is_running}
      on.click={game.toggle_pause()}
    >
      <Icon name={icons.pause}/>
    </button>
    <button class="plain" aria-label="Start over" on.click={game.restart()}>
      <Icon name={icons.rotate_ccw}/>
    </button>
  </div>
}
