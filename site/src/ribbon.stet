// A finished game's years as a ribbon, with a seal hanging from it at each abdication.
import widgets/list_keys
import ./calendar { Day, year_of, years }
import ./game
import ./hindsight { Opening }
import ./portrait { Likeness, Miniature }

// Places on the ribbon are percentages of its length.
const seal_width = 7.5
const flag_reach = 13.0

live first_year = year_of(game.kingdom.first_day)
live year_count = year_of(game.current.day) - @first_year + 1
live abdications = game.current.past.filter(reign => reign.exit == :abdicated)

fn place_of(day: Day) -> F64 {
  100.0 * F64(day - years(@first_year)) / F64(years(@year_count))
}

fn middle_of(year: Int) -> F64 { (place_of(years(year)) + place_of(years(year + 1))) / 2.0 }

// The years on offer are those that can be picked, and they follow one another.
pub view Ribbon(openings: [Opening], hope_lost: Day?, years_on_offer: [Int], edit pick: Int) {
  var is_dragging = false

  fn point(event: PointerEvent) {
    along = (event.x / event.width * F64(@year_count)).floor()
    @pick = years_on_offer[along.to_int_clamped(0, years_on_offer.size - 1)]
  }

  fn step(event: KeyEvent) {
    if event.alt or event.ctrl or event.meta { return }
    move = move_for(event.key) else return
    event.prevent_default()
    from = years_on_offer.find(@pick)
    if list_keys.item_after(move, from, years_on_offer.size, :stop, _ => true) is some(to) {
      @pick = years_on_offer[to]
    }
  }

  <div class="ribbon" style.--years="{@year_count}">
    <div
      class="picker"
      role="slider"
      tabindex="0"
      autofocus
      aria-label="Year to go back to"
      aria-valuemin="{years_on_offer[0]}"
      aria-valuemax="{years_on_offer[years_on_offer.size - 1]}"
      aria-valuenow="{@pick}"
      aria-valuetext="{@pick}"
      on.pointerdown={
        @is_dragging = event.button == 0
        if @is_dragging { point(event) }
      }
      on.pointermove={if @is_dragging { point(event) }}
      on.pointerup={@is_dragging = false}
      on.pointercancel={@is_dragging = false}
      on.keydown={step(event)}
    >
      <Dates pick={@pick}/>
      <Band openings={openings} hope_lost={hope_lost}/>
      <div class="clasp" style.left="{middle_of(@pick)}%"><b>"{@pick}"</b></div>
    </div>
    <Pendants/>
    <p class="legend" aria-hidden="true">
      <span><i class="gold"></i>"an opening"</span>
      <span><i class="wax"></i>"an abdication"</span>
      <span><i class="dark"></i>"no hope"</span>
    </p>
  </div>
}

// As on any slider, Up is more.
table move_for(key: Str) -> list_keys.Move? {
  "ArrowUp"   => :next
  "ArrowDown" => :previous
  else        => list_keys.move_for(key, :row)
}

view Dates(pick: Int) {
  live every_nth = if @year_count <= 8 { 1 } else if @year_count <= 16 { 2 } else { 5 }

  for year in @first_year..@first_year + @year_count {
    if year % @every_nth == 0 and (middle_of(year) - middle_of(pick)).abs() >= flag_reach {
      <span class="date" style.left="{middle_of(year)}%">"{year}"</span>
    }
  }
}

view Band(openings: [Opening], hope_lost: Day?) {
  <div class="band">
    if hope_lost is some(day) {
      <div class="dark" style.left="{place_of(day)}%" style.right="0"></div>
    }
    for opening in openings {
      <div
        class="gold"
        style.left="{place_of(opening.from)}%"
        style.right="{100.0 - place_of(opening.until)}%"
      ></div>
    }
  </div>
}

// The seals, and after a win, the crowned beekeeper.
view Pendants() {
  live is_won = game.current.outcome() == :crowned
  live days = @abdications.map(reign => reign.ended) + if @is_won { [game.current.day] } else { [] }
  live knots = @days.map(day => place_of(day))
  live ends = spread(@knots, seal_width)

  if @days.is_empty() { return }

  <div class="pendants">
    <svg viewBox="0 0 100 10" preserveAspectRatio="none" aria-hidden="true">
      for i, knot in @knots key i {
        <path
          class.golden={i == @abdications.size}
          d="M {knot} 0 V 6 C {knot} 8.5 {@ends[i]} 7 {@ends[i]} 10"
        />
      }
    </svg>
    for i, reign in @abdications {
      name = game.current.person(reign.monarch).name
      <i
        class="wax"
        role="img"
        aria-label="{name} abdicates in {year_of(reign.ended)}"
        style.left="{@ends[i]}%"
      >
        {name.first_bytes(1)}
      </i>
    }
    if @is_won {
      <span class="victor" style.left="{@ends[@abdications.size]}%">
        <Miniature of={Likeness(game.current, game.kingdom.beekeeper)} is_crowned={true}/>
      </span>
    }
  </div>
}

// Moves places that are in order at least `gap` apart, evenly to both sides and within the ribbon.
fn spread(places: [F64], gap: F64) -> List<F64> {
  List.filled_by(places.size, i => {
    var highest = places[i], lowest = places[i]
    for other, place in places {
      beside = place + F64(i - other) * gap
      if other < i { highest = max(highest, beside) } else { lowest = min(lowest, beside) }
    }

    ((highest + lowest) / 2.0).clamp(F64(i) * gap, 100.0 - F64(places.size - 1 - i) * gap)
  })
}

expect spread([10.0, 50.0, 50.0, 50.0], 7.0) == [10.0, 43.0, 50.0, 57.0]
expect spread([0.0, 1.0, 99.0, 100.0], 7.0) == [0.0, 7.0, 93.0, 100.0]
