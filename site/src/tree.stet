// Draws the family tree as it stands today. tooltip.stet and viewpoint.stet answer what the player
// does to it.
import ./emblem { Emblem }
import ./family { Id }
import ./game
import ./herald { introduce }
import ./layout { Point, arch_path, arrow_path, descent_path }
import ./lettering { Berth, Label }
import ./news
import ./portrait { Bee, Crown, Likeness, Portrait }
import ./tooltip
import ./viewpoint { ZoomFrame }

live places = layout.arrange(game.kingdom.family)

live leads = [game.current.monarch else game.kingdom.beekeeper, game.kingdom.beekeeper].map(
  id => Label(game.kingdom.family.people[id].name, @places[id])
)

pub view ZoomableTree() {
  <ZoomFrame><div class="canvas" style.--zoom="{viewpoint.zoom.scale}"><Tree/></div></ZoomFrame>
}

view Tree() {
  <svg
    class="tree"
    viewBox="0 0 {layout.width} {layout.height}"
    role="group"
    aria-label="The royal family"
  >
    for id in 0..game.born { <Ties id={id}/> }
    <g><CrownPath/></g>
    for id in 0..game.born { <Relative id={id} place={@places[id]}/> }
    for id, place in @places key id { <Omens id={id} place={place}/> }
    <Swarm place={@places[game.kingdom.beekeeper]}/>
    if game.current.monarch is some(id) {
      <g class="crown" style.translate="{@places[id].x}px {@places[id].y}px"><Crown/></g>
    }
  </svg>
}

// The lines from someone to their parents, and to an elder cousin whom they've married.
view Ties(id: Id) {
  live person = game.kingdom.family.people[id]

  for parent in @person.parents.ids() {
    <path
      class="descent"
      class.tangled={@person.parents is :two(_, _)}
      class.traced={tooltip.subject == id}
      pathLength="1"
      d={descent_path(@places[parent], @places[id])}
    />
  }
  if @person.wedding?.spouse is some(:relative(cousin))
      and cousin < id
      and @person.has_married(game.current.day) {
    <path class="marriage" d={arch_path(@places[cousin], @places[id])}/>
  }
}

// The crown's next hop, and in an opening, all of its hops to the beekeeper.
view CrownPath() {
  monarch = game.current.monarch else return

  <marker id="arrow" markerWidth="4" markerHeight="4" refX="3" refY="2" orient="auto">
    <path d="M 0 0 L 4 2 L 0 4 Z"/>
  </marker>
  for i, heir in game.forecast key heir {
    giver = if i == 0 { monarch } else { game.forecast[i - 1] }
    if i == 0 or game.is_opening {
      <path
        class="hop"
        marker-end="url(#arrow)"
        class.open={game.is_opening}
        d={arrow_path(@places[giver], @places[heir])}
      />
    }
  }
}

view Relative(id: Id, place: Point) {
  live person = game.kingdom.family.people[id]
  live is_alive = @person.is_alive(game.current.day)
  live is_monarch = game.current.monarch == id
  live introduction = introduce(game.current, id)
  live position = game.line.find(id)

  <g
    id="relative-{id}"
    class="relative"
    class.dead={not @is_alive}
    class.in-line={@position is not none}
    class.on-path={game.is_opening and game.forecast.has(id)}
    class.lead={@is_monarch or id == game.kingdom.beekeeper}
    role="img"
    tabindex={if id == (tooltip.subject else game.kingdom.beekeeper) { 0 } else { -1 }}
    aria-label={@introduction}
    transform="translate({place.x} {place.y})"
    on.pointerenter={tooltip.hear(:pointer_enters(id))}
    on.pointermove={tooltip.hear(:pointer_moves(id))}
    on.pointerdown={tooltip.hear(:pointer_presses(id, event))}
    on.pointerleave={tooltip.hear(:pointer_leaves(id, event))}
    on.focus={
      tooltip.hear(:focus_arrives(id))
      viewpoint.follow_keyboard_to(id, place)
    }
    on.blur={tooltip.hear(:focus_leaves(id))}
    on.keydown={viewpoint.move_focus(id, event, @places)}
  >
    <g class="medallion">
      <Portrait of={Likeness(game.current, id)}/>
      <circle class="frame" r="22"/>
    </g>
    <Name text={@person.name} place={place}/>
    if @position is some(position) {
      <g class="position" class.first={position == 0} transform="translate(-19 -16)">
        <circle r="9"/>
        <text y="4">"{position + 1}"</text>
      </g>
    }
    if @is_alive and @person.has_married_abroad(game.current.day) {
      <g class="ship" transform="translate(18 13)"><Emblem occasion={:emigration}/></g>
    }
  </g>
}

view Name(text: Str, place: Point) {
  live label = Label(text, place)
  live berth = Berth(@label, @leads)

  if @leads.has(@label) {
    <text
      class="name"
      y="37"
      style.--x="{place.x}px"
      style.--y="{place.y}px"
      style.--width="{@label.ems}em"
      style.--from="{@berth.from}px"
      style.--to="{@berth.to}px"
      style.--before="{@berth.ems_before}em"
      style.--after="{@berth.ems_after}em"
    >
      {text}
    </text>
  } else {
    <text class="name" class.crowded={@label.is_crowded(@leads)} y="37">{text}</text>
  }
}

view Omens(id: Id, place: Point) {
  live omens = news.omens(game.kingdom.family.people[id], game.current.day)

  if @omens.is_empty() { return }

  if @omens.has(:birth) {
    for parent in game.kingdom.family.people[id].parents.ids() {
      <path class="expected" d={descent_path(@places[parent], place)}/>
    }
  }

  <g transform="translate({place.x} {place.y})">
    for occasion in @omens {
      <g class="omen" class.unborn={occasion == :birth}>
        <circle class="ripple" r="10"/>
        <Emblem occasion={occasion}/>
      </g>
    }
  </g>
}

view Swarm(place: Point) {
  <g class="swarm" transform="translate({place.x} {place.y})">
    for bee in 0..3 {
      <g class="orbit"><g transform="translate(0 {-28 - 2 * bee})"><Bee/></g></g>
    }
  </g>
}
