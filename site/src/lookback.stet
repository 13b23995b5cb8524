// The look back at a finished game.
import icons { Icon }
import widgets/dialog
import ./game
import ./hindsight
import ./ribbon { Ribbon }

pub view LookBack() {
  live openings = hindsight.openings(game.hope_search, game.current)
  live decision = hindsight.decision(game.hope_search, game.current)
  live is_lost = game.current.outcome() != :crowned
  live years_on_offer = hindsight.years_on_offer(game.hope_search, game.current)
  var pick = hindsight.first_pick(game.current, @decision)

  // The second half of a double click on "Look back" may land outside, and mustn't close it.
  <dialog.AlertDialog
    class="look-back"
    aria-labelledby="look-back-title"
    on.close={game.close_look_back()}
  >
    <header>
      <h2 id="look-back-title">"Looking back on {game.kingdom.name}"</h2>
      <button class="ghost icon" aria-label="Close" on.click={game.close_look_back()}>
        <Icon name={icons.x}/>
      </button>
    </header>
    <Ribbon
      openings={@openings}
      hope_lost={if @is_lost { @decision.day } else { none }}
      years_on_offer={@years_on_offer}
      pick={edit @pick}
    />
    <div class="verdict">
      if @is_lost {
        <p class="loss">{hindsight.describe_loss(game.current, @decision)}</p>
      }
      <button class="primary" on.click={game.go_back(@pick)}>"Go back to {@pick}"</button>
    </div>
    if @openings.is_empty() {
      <p class="openings">"No opening came."</p>
    } else {
      <ol class="openings" tabindex="0" aria-label="Openings">
        for opening in @openings {
          <li>{hindsight.describe_opening(game.current, opening)}</li>
        }
      </ol>
    }
  </dialog.AlertDialog>
}
