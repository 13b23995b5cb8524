// The parchments beside the tree.
import ./chronicle
import ./game
import ./portrait { Likeness, Miniature }

pub view LawParchment() {
  <section class="law">
    <h2>"The Law of {game.kingdom.name}"</h2>
    <ol>
      for article in game.kingdom.law.articles() { <li>{article}</li> }
    </ol>
  </section>
}

pub view SuccessionParchment() {
  live claimants = game.shown_line.claimants

  <section class="succession">
    <h2>{game.shown_line.heading}</h2>
    if @claimants.is_empty() { <p>"Nobody at all."</p> }
    <ol tabindex="0" aria-label={game.shown_line.heading}>
      // Another face's line gets new rows, or the browser would scroll to follow one that moved.
      for i, claimant in @claimants key (game.shown_line.marked, claimant.id) {
        <li class.beekeeper={claimant.id == game.kingdom.beekeeper}>
          <span class="place">"{i + 1}"</span>
          <Miniature of={Likeness(game.current, claimant.id)}/>
          <div>
            <b>{claimant.name}</b>" "
            <i class.tangled={claimant.has_two_routes}>{claimant.relation}</i>
          </div>
          <small>{claimant.merit}</small>
        </li>
      }
    </ol>
  </section>
}

pub view ChronicleParchment() {
  live newest_first = chronicle.entries(game.current).reversed()

  <section class="chronicle">
    <h2>"The Chronicle"</h2>
    <ol tabindex="0" aria-label="Reigns, newest first">
      for entry in @newest_first {
        <li>
          <b>{entry.monarch}</b>
          <small>{entry.length}</small>
          <i>"{entry.year}. {entry.remark}"</i>
        </li>
      }
    </ol>
  </section>
}
