// The title, the choice of kingdom, and the small buttons.
import icons { Icon }
import ./atlas { Land }
import ./game
import ./guidance { Help }
import ./honours { Bees }
import ./sound

pub view Masthead() {
  var shows_help = false

  fn open_help() {
    game.pause()
    @shows_help = true
  }

  <header>
    <h1>"The Art of Abdicating"</h1>
    <nav aria-label="Kingdoms">
      for land in Land.all {
        <button class="plain" aria-pressed={game.land == land} on.click={game.visit(land)}>
          <span>{land.title}</span>
          <Bees count={honours.best(land)}/>
        </button>
      }
      <button class="plain" aria-pressed={game.land is none} on.click={game.invent()}>
        <span>"Invent one"</span>
        <Icon name={icons.dices}/>
      </button>
    </nav>
    <div class="controls">
      <Control label="Pause" disabled={not game.is_running} on.click={game.pause()}>
        <Icon name={icons.pause}/>
      </Control>
      <Control label="Start over" on.click={game.restart()}>
        <Icon name={icons.rotate_ccw}/>
      </Control>
      <Control
        label={if sound.is_muted { "Turn sound on" } else { "Turn sound off" }}
        on.click={sound.toggle()}
      >
        <Icon name={if sound.is_muted { icons.volume_x } else { icons.volume_2 }}/>
      </Control>
      <Control label="How to play" on.click={open_help()}><Icon name={icons.circle_help}/></Control>
    </div>
  </header>
  if @shows_help { <Help on.close={@shows_help = false}/> }
}

view Control(label: Str, children: view(), ...button) {
  <button class="plain" aria-label={label} data-tip={label} ...>children()</button>
}
