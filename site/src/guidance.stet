// What the player is told about how to play.
import widgets/dialog
import widgets/shortcuts
import ./emblem { InlineEmblem }
import ./game
import ./herald { title }
import ./keys
import ./kinship { relations }

pub view Prologue() {
  live monarch = game.current.person(game.kingdom.first_monarch)
  live relation =
    relations(game.kingdom.family, game.kingdom.first_monarch, game.kingdom.beekeeper)[0]

  <div class="prologue">
    <h2>"Crown {game.beekeeper.name}, {title(@monarch)}’s beekeeping {@relation}."</h2>
    <p>
      "A year passes each second. All you can do is make the monarch abdicate, and there’s wax to seal only {game.kingdom.seals} abdications. "
      if game.land == :high_muddle {
        "Here no opening comes by itself. You’ll have to make one."
      } else {
        "Watch for the golden opening, and be quick."
      }
    </p>
  </div>
}

pub view Plan() {
  <p class="plan">
    "The astrologer says to abdicate in each of these years, and no other: "
    <b>{game.plan.map(year => "{year}").join(", ")}</b>
  </p>
}

pub view Help(on.close) {
  <dialog.Dialog class="help" aria-labelledby="help-title" on.close={on.close()}>
    <h2 id="help-title" tabindex="-1" autofocus>"How to abdicate"</h2>
    <p>
      "Get the crown to the beekeeper. You lose if the beekeeper dies first, or if a monarch leaves the throne with no heir. Each abdication takes a seal, and a death is free."
    </p>
    <p>
      "The law counts " <b>"steps"</b>
      " of blood from whoever reigns, by the shortest route through a shared ancestor: 1 to a parent or a child, 2 to a sister, 3 to an uncle, 4 to a first cousin. So each new monarch has a new line of succession, which is numbered on the tree. Point at anyone to see where they stand, or Tab to the beekeeper and use ← and →."
    </p>
    <p>
      "The row of faces by the button shows where the crown would go today, and how many steps each is from the beekeeper. Choose a face to see the line of succession that person would have as monarch today, and choose it again for the real line. You can wait for an opening, or move the crown nearer to make one. An opening is about today only: it can close between two presses, and following it too late may end the line."
    </p>
    <p>
      "Omens give two years’ warning of "
      <span><InlineEmblem occasion={:birth}/>"a birth,"</span>" "
      <span><InlineEmblem occasion={:wedding}/>"a wedding,"</span>" "
      <span><InlineEmblem occasion={:emigration}/>"a wedding abroad"</span>" or "
      <span><InlineEmblem occasion={:death}/>"a death."</span>
      " A monarch who marries abroad goes on ruling by post."
    </p>
    <p>
      "Once no presses could crown the beekeeper, however quick, you’re told that no path remains, and the years hurry by. After any game, "
      <b>"Look back"</b>
      " shows its openings in gold, and when hope was lost. Pick a year that began with hope, by pointing or with ← and →, and go back to play on from its start. Later abdications are undone, and it costs nothing."
    </p>
    <shortcuts.Sheet commands={keys.commands}/>
    <footer><button class="primary" on.click={on.close()}>"Very well"</button></footer>
  </dialog.Dialog>
}
