// The button, and where the crown would go if it were pressed again and again.
import ./family { Id }
import ./fingers
import ./game
import ./kinship { steps_between }
import ./portrait { Likeness, Miniature }

// A forecast that stops short with seals to spare has run out of heirs.
live is_dead_end = not game.current.is_over()
  and not game.is_opening
  and game.forecast.size < game.current.seals_left()

live has_no_heir = @is_dead_end and game.forecast.is_empty()

pub view Throne() {
  // The pressing can't move to fingers.stet, since app.stet claims that only this view and the
  // keyboard's shortcuts call game.press.
  fn answer_lift(handle: EventHandle) {
    match fingers.release(handle) {
      :left_to_the_click => {}
      :no_press => fingers.cancel_click(handle)
      :presses(count) => {
        fingers.cancel_click(handle)
        fingers.focus_button(handle)
        for _ in 0..count { game.press() }
      }
    }
  }

  <section
    class="throne"
    class.opening={game.is_opening}
    class.peril={@has_no_heir}
    aria-label="The throne"
  >
    <p class="advice" role="status">{advice()}</p>
    <ol class="forecast" aria-label="Who would be crowned in turn">
      if game.current.monarch is some(id) { <Successor key={id} id={id} is_crowned={true}/> }
      for id in game.forecast { <Successor id={id}/> }
      if @is_dead_end {
        <li class="dead-end">
          <span aria-hidden="true">"†"</span><b>"Nobody"</b><small>"line ends"</small>
        </li>
      }
    </ol>
    if game.phase == :aftermath {
      <button class="plain review" on.click={game.look_back()}>"Look back"</button>
    }
    <div class="power">
      <button
        class="plain"
        disabled={game.phase is :running(_) and not game.current.can_abdicate()}
        on.click={game.press()}
        on.touchstart={fingers.note_landing(event.handle)}
        on.touchmove={fingers.note_move(event.handle)}
        on.touchend={answer_lift(event.handle)}
        on.touchcancel={fingers.forget()}
        on.pointercancel={fingers.note_takeover()}
      >
        {button_label()}
      </button>
      <Seals/>
    </div>
  </section>
}

view Successor(id: Id, is_crowned: Bool = false) {
  // app.stet lets the whole panel use the big button's code, but a face mustn't.
  claim never uses game.press

  live steps = steps_between(game.kingdom.family, id, game.kingdom.beekeeper)

  <li>
    <button
      class="plain face"
      aria-pressed={if is_crowned { none } else { game.shown_line.marked == id }}
      on.click={game.choose_face(id)}
    >
      <Miniature of={Likeness(game.current, id)} is_crowned={is_crowned}/>
      <b>{game.current.person(id).name}</b>
      <small>
        if @steps == 0 { "beekeeper" } else { "{@steps.with_noun("step", "steps")} off" }
      </small>
    </button>
  </li>
}

view Seals() {
  live left = game.current.seals_left()

  <p class="seals">
    for seal in 0..game.kingdom.seals {
      <span class="seal" class.spent={seal >= @left}></span>
    }
    <span>"{@left.with_noun("seal", "seals")} left"</span>
  </p>
}

fn button_label() -> Text {
  match game.phase {
    :waiting => "Begin"
    :running(_) => "Abdicate"
    :paused => "Resume"
    :epilogue | :aftermath => "Try again"
  }
}

fn advice() -> Text {
  match game.current.outcome() {
    some(:crowned) => "{game.beekeeper.name} is crowned."
    some(:beekeeper_died) => "{game.beekeeper.name} has died uncrowned."
    some(:line_ended) => "The line has ended."
    none if game.current.seals_left() == 0 => "The wax has run out. History takes its course…"
    none if not game.has_hope => "No path to {game.beekeeper.name} remains."
    none if game.is_opening =>
      "An opening! Abdicate {times(game.forecast.size)} to crown {game.beekeeper.name}."
    none if @has_no_heir => "There is no heir. To abdicate now would end the line."
    none => "If each abdicated today, the crown would miss {game.beekeeper.name}:"
  }
}

table times(count: Int) -> Text {
  1    => "once"
  2    => "twice"
  else => "{count} times"
}
