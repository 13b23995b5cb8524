// The tree in its frame, with the date and the news.
import ./calendar { days_a_year, year_of }
import ./emblem { InlineEmblem }
import ./game
import ./guidance { Prologue }
import ./news
import ./tooltip { Tooltip }
import ./tree { ZoomableTree }
import ./viewpoint

const notices_shown = 4

live history = news.notices(game.kingdom.family)

pub view Tapestry() {
  <div class="tapestry" class.zoomed={viewpoint.is_zoomed}>
    <Almanac/>
    <Gazette/>
    <div class="picture"><ZoomableTree/></div>
    <Tooltip/>
    if game.phase == :waiting { <Prologue/> }
  </div>
}

view Almanac() {
  live days_left = game.kingdom.last_day() - game.current.day
  live years_left = @days_left.ceil_div(days_a_year).with_noun("year", "years")

  <div class="almanac">
    <p class="year">"{year_of(game.current.day)}"</p>
    <div class="candle">
      <div style.width="{100 * @days_left / (game.kingdom.last_day() - game.kingdom.first_day)}%"></div>
    </div>
    <p>
      if @days_left > 0 {
        "{game.beekeeper.name} has {@years_left} to live"
      } else {
        "The bees are in mourning"
      }
    </p>
  </div>
}

view Gazette() {
  live count = @history.partition_point(notice => notice.day <= game.current.day)
  live latest = @history[max(@count - notices_shown, 0)..@count].reversed()

  <ul class="gazette" aria-label="Latest news">
    for notice in @latest {
      <li>{notice.text}<InlineEmblem occasion={notice.occasion}/></li>
    }
  </ul>
}
