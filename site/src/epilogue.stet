// How the game ended, with the whole chronicle.
import fields
import extra/data_table
import widgets/dialog
import ./calendar { year_of }
import ./chronicle
import ./game
import ./herald { title }
import ./honours { Bees }
import ./portrait { Likeness, Miniature }
import ./realm { Outcome }

pub view Epilogue(outcome: Outcome) {
  <dialog.AlertDialog
    class="epilogue"
    class.covered={game.is_looking_back}
    aria-labelledby="verdict"
    on.close={game.close_epilogue()}
  >
    <header>
      <Miniature
        of={Likeness(game.current, game.kingdom.beekeeper)}
        is_crowned={outcome == :crowned}
      />
      // The focus starts here, so that a late press of Space doesn't land on a button.
      <h2 id="verdict" tabindex="-1" autofocus>{headline(outcome)}</h2>
      <p>{story(outcome)}</p>
      if outcome == :crowned {
        <Bees count={game.bees_earned}/>
        <small>
          "The court astrologer needed {game.plan.size}."
          if game.current.abdications() > game.plan.size { " Match that for all three bees." }
        </small>
      }
    </header>
    <Reigns/>
    <footer>
      <button class="ghost" on.click={game.close_epilogue()}>"See the tree"</button>
      <button on.click={game.restart()}>"Play again"</button>
      if outcome == :crowned {
        <button on.click={game.look_back()}>"Look back"</button>
        <Onward/>
      } else {
        <button on.click={game.restart_with_plan()}>"Ask the astrologer"</button>
        <button class="primary" on.click={game.look_back()}>"Look back"</button>
      }
    </footer>
  </dialog.AlertDialog>
}

view Onward() {
  if game.land is some(land) and land.next() is some(next) {
    <button class="primary" on.click={game.visit(next)}>"On to {next.title}"</button>
  } else {
    <button class="primary" on.click={game.invent()}>"Invent a kingdom"</button>
  }
}

// What an entry is sorted by. Many reigns share a year, and the beekeeper's lasts ever after.
data Row { number: Int, monarch: Text, days: Int }
Row is fields.Fields

view Reigns() {
  live entries = chronicle.entries(game.current)
  live rows = List.filled_by(@entries.size, number => {
    entry = @entries[number]
    days = if entry.id == game.kingdom.beekeeper { Int.max_value() } else { entry.days }
    Row { number, monarch: entry.monarch, days }
  })

  live columns = [
    data_table.column("number", "Year"),
    data_table.column("monarch", "Monarch", sortable: false),
    data_table.column("days", "Reigned"),
  ]
  live table = data_table.table(@rows, row => row.monarch, @columns)

  <data_table.Table table={@table} label="Every reign" cards={false}>
    view cell(row, field) {
      entry = @entries[row.number]
      match field {
        "number" => "{entry.year}"
        "days" => "{entry.length}"
        else => <div class="entry"><b>{entry.monarch}</b><i>{entry.remark}</i></div>
      }
    }
  </data_table.Table>
}

fn headline(outcome: Outcome) -> Text {
  match outcome {
    :crowned => "Long live {title(game.beekeeper)}!"
    :beekeeper_died => "Someone must tell the bees"
    :line_ended => "The end of the line"
  }
}

fn story(outcome: Outcome) -> Text {
  (name, year) = (game.beekeeper.name, year_of(game.current.day))
  abdications = game.current.abdications().with_noun("abdication", "abdications")
  match outcome {
    :crowned => "In {year}, after {abdications}, {name} is fetched from the hives to rule {game.kingdom.name}."
    :beekeeper_died => "{name} dies in {year}, having ruled nothing but forty thousand insects."
    :line_ended => "In {year} the law runs out of heirs. {game.kingdom.name} passes to a committee, and {name} never hears of it."
  }
}
