// The game that's being played, and its clock.
import ./astrologer { find_plan }
import ./atlas { Land, invent_kingdom }
import ./calendar { days_a_year }
import ./family { Id }
import ./herald { ChosenFace }
import ./hindsight { rewind }
import ./honours
import ./hope { HopeSearch, ReignStart }
import ./realm { Kingdom, Realm }
import ./sound

// While the clock runs, the button does nothing until `ready`.
pub type Phase = waiting | running(ready: MonotonicTime) | paused | epilogue | aftermath

// The second half of a double click on Begin or Resume isn't meant as an abdication.
const double_click = 400ms

// With no seals or no hope there's nothing left to decide, so the remaining years hurry by.
const hurried_years_a_second = 8.0

// A hidden tab gets no frames, and mustn't lose decades when it comes back.
const longest_frame_ms = 250.0

// This is none in an invented kingdom.
pub var land: Land? = :mellifera
pub var current = Realm(Land.mellifera.kingdom())
pub var phase = Phase.waiting

// The player has asked the astrologer, whose plan is the years in which to abdicate.
pub var shows_plan = false

// The look back lies over the epilogue or the aftermath, and closing it leaves that as it was.
pub var is_looking_back = false

// The face by the button whose line the player asked to see.
var chosen_face: ChosenFace? = none

pub live kingdom = @current.kingdom
pub live beekeeper = @kingdom.family.people[@kingdom.beekeeper]

// People are numbered in order of birth, so those on the tree are the first so many.
pub live born = @kingdom.family.people.count(person => person.born <= @current.day)

pub live line: List<Id> = @current.court()?.line() else []
pub live forecast = @current.forecast()
pub live shown_line = herald.shown_line(@current, @chosen_face)
pub live is_opening = @forecast.has(@kingdom.beekeeper)
pub live is_running = @phase is :running(_) and not @current.is_over()
pub live plan = find_plan(@kingdom.value) else panic("the atlas only has kingdoms with a plan")
pub live bees_earned = honours.bees_for(@current.abdications(), @plan.size)
live reigns_ended = @current.past.size

// This is HopeSearch.has_hope in parts, so that the search runs once a reign, and not once a frame.
pub live hope_search = HopeSearch(@kingdom.value)
live reign_start = ReignStart(@current)
live hope_ends = @hope_search.hope_ends(@reign_start)
pub live has_hope = @current.day < @hope_ends

task pass_time {
  run while @is_running

  var last_frame = await Window.next_frame(), day = F64(@current.day)
  loop {
    now = await Window.next_frame()
    seconds = min(now - last_frame, longest_frame_ms) / 1000.0
    last_frame = now
    years_a_second = if @current.seals_left() > 0 and @has_hope {
      1.0
    } else {
      hurried_years_a_second
    }

    day += seconds * years_a_second * F64(days_a_year)
    @current.advance_to(day.to_int_clamped(0, @kingdom.last_day()))
  }
}

task announce_coronation {
  restart on @reigns_ended

  // Going back changes the count too, but crowns nobody.
  if @reigns_ended > 0 and @is_running { sound.play(:coronation) }
}

task announce_opening {
  run while @is_opening

  sound.play(:opening)
}

// Someone who leaves the faces may come back to them, and mustn't then be marked again.
task forget_chosen_face {
  run while @chosen_face is not none and @shown_line.marked is none

  @chosen_face = none
}

task conclude {
  run while @current.is_over()

  is_won = @current.outcome() == :crowned
  sound.play(if is_won { :triumph } else { :dirge })
  if is_won and @land is some(land) { honours.award(land, @bees_earned) }

  // The wait lets the player see where the crown landed, and stop pressing.
  await sleep(1.5s)
  @phase = :epilogue
}

pub fn choose_face(face: Id) {
  claim identical(@current, old @current) and @phase == old @phase

  @chosen_face = if @shown_line.marked == face {
    none
  } else {
    ChosenFace { face, monarch: @current.monarch }
  }
}

pub fn close_epilogue() {
  @phase = :aftermath
  show_stage()
}

pub fn look_back() { @is_looking_back = true }

pub fn close_look_back() { @is_looking_back = false }

pub fn go_back(year: Int) {
  @current = rewind(@hope_search, @current, year) else panic("only years with hope can be picked")
  @phase = :paused
  @is_looking_back = false
  show_stage()
}

// The one button. Nobody can abdicate while the clock is stopped, so then it starts the clock.
pub fn press() {
  claim respond.calls.size == 1
  claim never uses Realm.abdicate except [respond]

  // This can be slow the first time, and mustn't use up the wait.
  sound.warm_up()
  respond(Clock.monotonic())
}

fn respond(now: MonotonicTime) {
  spec counts = old @phase is :running(ready) and now >= ready
  claim if counts { Realm.abdicate.calls.size == 1 } else { Realm.abdicate never called }
  claim if old @phase is :waiting | :paused { @phase == :running(now + 400ms) }

  // No press lengthens the wait, and an abdication doesn't start one.
  claim if old @phase is :running(_) { @phase == old @phase }

  match @phase {
    :waiting | :paused => @phase = :running(now + double_click)
    :running(ready) => if now >= ready { @current.abdicate() }
    :epilogue | :aftermath => restart()
  }
}

pub fn pause() {
  if @is_running { @phase = :paused }
}

pub fn toggle_pause() {
  claim if old @phase == :paused { @phase == :running(MonotonicTime.distant_past()) }

  if @phase == :paused { @phase = :running(MonotonicTime.distant_past()) } else { pause() }
}

pub fn restart() { set_up(@kingdom.value) }

pub fn restart_with_plan() {
  @shows_plan = true
  restart()
}

pub fn visit(land: Land) {
  @land = land
  @shows_plan = false
  set_up(land.kingdom())
}

pub fn invent() {
  @land = none
  @shows_plan = false
  set_up(invent_kingdom(Random.below(1 << 30)))
}

fn set_up(take kingdom: Kingdom) {
  @current = Realm(kingdom)
  @phase = :waiting
  @is_looking_back = false
  @chosen_face = none
  show_stage()
}

// The year, the tree and the button are all in view at the top of the page.
pub fn show_stage() { Window.scroll("html", 0, 0) }
