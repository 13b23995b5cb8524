// One game: who has the crown today, and who had it before. The claims' terms are in
// realm_spec.stet, and the longer proofs in realm_lemmas.stet.
import ./calendar { Day }
import ./family { Family, Id, Person }
import ./law { Law }
import ./realm_lemmas  // Nothing calls these. This keeps them in the program, and so in its proof.
import ./realm_spec { after_presses, continues, ends_by_dawn, is_in_play, ruler, unused_seals }
import ./succession { Court, Exit, Reign, has_abdicated }
import ./succession_spec { is_lawful_heir }

pub data Kingdom {
  name: Text,
  law: Law,
  family: Family,
  first_day: Day,
  first_monarch: Id,
  beekeeper: Id,
  // Each abdication takes one wax seal.
  seals: Size,
}
  where family.has(beekeeper)
    and family.has(first_monarch)
    and family.people[first_monarch].is_alive(first_day)

pub fn Kingdom.last_day(self) -> Day { @family.people[@beekeeper].dies }

pub type Outcome = crowned | beekeeper_died | line_ended

pub type Realm {
  pub readonly kingdom: Frozen<Kingdom>,
  pub readonly day: Day,
  pub readonly monarch: Id?,
  pub readonly past: List<Reign> = [],
}
  // The crown is never on someone who is dead, unborn or has abdicated.
  claim if @monarch is some(id) {
    @kingdom.family.has(id)
      and @kingdom.family.people[id].born <= @day < @kingdom.family.people[id].dies
      and every reign in @past { reign.monarch != id }
  }
  // Each reign was followed by the lawful heir's, and the throne is empty only if there was none.
  claim every i, reign in @past {
    @kingdom.family.has(reign.monarch)
      and is_lawful_heir(
        court_of(@kingdom.value, reign.ended, reign.monarch, @past[..i]),
        if i + 1 < @past.size { some(@past[i + 1].monarch) } else { @monarch },
      )
  }
  claim if @past.is_empty() { @monarch == @kingdom.first_monarch }
  claim if not @past.is_empty() { @past[0].monarch == @kingdom.first_monarch }
  // Nobody reigns twice.
  claim every later in 0..@past.size {
    every earlier in 0..later { @past[earlier].monarch != @past[later].monarch }
  }
  // A win can't be thrown away, by a press too many or by waiting.
  claim every reign in @past { reign.monarch != @kingdom.beekeeper }
  // Reigns neither overlap nor leave a gap.
  claim every i, reign in @past {
    reign.began == if i == 0 { @kingdom.first_day } else { @past[i - 1].ended }
  }
  claim every later in 0..@past.size {
    every earlier in 0..later { @past[earlier].ended <= @past[later].ended }
  }
  claim if @monarch is none { @past.last()?.ended == @day }
  claim @kingdom.first_day <= @day and every reign in @past { reign.began <= reign.ended <= @day }
  // Nobody reigns on after their death.
  claim every reign in @past {
    if reign.exit == :died { reign.ended == @kingdom.family.people[reign.monarch].dies }
  }
  claim every reign in @past {
    if reign.exit == :abdicated { reign.ended < @kingdom.family.people[reign.monarch].dies }
  }
  // Time never runs on past the beekeeper's death.
  claim @day <= @kingdom.family.people[@kingdom.beekeeper].dies
    or (@day == @kingdom.first_day and @past.is_empty())
  claim @past.count(reign => reign.exit == :abdicated) <= @kingdom.seals

pub fn court_of(kingdom: Kingdom, day: Day, monarch: Id, past: [Reign]) -> Court {
  require kingdom.family.has(monarch)
  claim never panics

  // Realm's claims call this too, so a slip here would otherwise be in both.
  claim result.family == kingdom.family and result.law == kingdom.law
  claim result.day == day and result.monarch == monarch and result.past == past

  Court { family: kingdom.family, law: kingdom.law, day, monarch, past }
}

pub fn Realm.new(take kingdom: Kingdom) -> Realm {
  claim identical(result.kingdom.value, old kingdom)
  claim result.day == (old kingdom).first_day and result.past.is_empty()

  Realm { day: kingdom.first_day, monarch: kingdom.first_monarch, kingdom: Frozen.of(kingdom) }
}

pub fn Realm.person(self, id: Id) -> read Person { @kingdom.family.people[id] }

// There's no court once the line has ended.
pub fn Realm.court(self) -> Court? {
  claim result?.monarch == @monarch
  claim if result is some(court) {
    court == court_of(@kingdom.value, @day, court.monarch, @past)
  }

  court_of(@kingdom.value, @day, try @monarch, @past)
}

pub fn Realm.heir(self) -> Id? { (try @court()).heir() }

pub fn Realm.crowned_on(self) -> Day { @past.last()?.ended else @kingdom.first_day }

pub fn Realm.abdications(self) -> Int { @past.count(reign => reign.exit == :abdicated) }

// This is none while the game goes on.
pub fn Realm.outcome(self) -> Outcome? {
  spec is_uncrowned = @monarch is some(id) and id != @kingdom.beekeeper
  spec is_dead = @kingdom.family.people[@kingdom.beekeeper].dies <= @day
  claim (result == :crowned) == (@monarch == @kingdom.beekeeper)
  claim (result == :line_ended) == (@monarch is none)
  claim (result == :beekeeper_died) == (is_uncrowned and is_dead)

  if @monarch is none { return :line_ended }
  if @monarch == @kingdom.beekeeper { return :crowned }
  if @day >= @kingdom.last_day() { return :beekeeper_died }
  none
}

pub fn Realm.is_over(self) -> Bool { @outcome() is not none }

pub fn Realm.seals_left(self) -> Int {
  claim result == unused_seals(self)

  @kingdom.seals - @abdications()
}

pub fn Realm.can_abdicate(self) -> Bool {
  claim result == (is_in_play(self) and unused_seals(self) > 0)

  not @is_over() and @seals_left() > 0
}

// A press that counts ends exactly one reign, which is the monarch's. Any other does nothing.
pub fn Realm.abdicate(edit self) {
  spec counts = is_in_play(old self) and unused_seals(old self) > 0
  claim if not counts { identical(self, old self) }
  claim if counts and old @monarch is some(id) { has_abdicated(@past, id) }
  claim if counts {
    @past.size == (old @past).size + 1
      and @past.last() is some(reign)
      and reign.monarch == old @monarch
      and reign.ended == @day
      and reign.exit == :abdicated
  }

  claim if counts { @monarch == (old self).heir() }
  claim if counts { unused_seals(self) == unused_seals(old self) - 1 }
  claim @day == old @day and continues(@past, old @past)
  claim identical(@kingdom, old @kingdom)

  if @can_abdicate() { @pass_crown(@day, :abdicated) }
}

// Time stops on the day that the game ends.
pub fn Realm.advance_to(edit self, day: Day) {
  claim terminates
  claim if is_in_play(self) { @day == max(day, old @day) }
  claim if not is_in_play(old self) { identical(self, old self) }
  claim old @day <= @day <= max(day, old @day)
  claim identical(@kingdom, old @kingdom)
  claim continues(@past, old @past)
  claim every i in (old @past).size..@past.size { @past[i].exit == :died }
  claim unused_seals(self) == unused_seals(old self)
  claim ruler(self, (old @past).size) == old @monarch

  while @day < day and not @is_over() and @monarch is some(monarch) {
    stop = min(day, @kingdom.last_day())
    dies = @person(monarch).dies
    if dies <= stop { @pass_crown(dies, :died) } else { @day = stop }
  }
}

// The game as it stood when this day began: after any death on it, and before any press.
pub fn Realm.at_dawn(self, day: Day) -> Realm {
  require @kingdom.first_day <= day <= @day
  claim identical(result.kingdom, @kingdom) and result.day == day
  claim continues(@past, result.past) and result.monarch == ruler(self, result.past.size)
  claim every i, reign in @past { (i < result.past.size) == ends_by_dawn(reign, day) }

  undone = @past.find_where(it => it.ended > day or (it.ended == day and it.exit == :abdicated))
  first_undone = undone else return Realm { ..self, day }
  Realm { ..self, day, monarch: @past[first_undone].monarch, past: @past[..first_undone] }
}

fn Realm.pass_crown(edit self, day: Day, exit: Exit) {
  require @monarch is some(id) and day == if exit == :died { @person(id).dies } else { @day }
  proved require is_in_play(self) and day <= @kingdom.last_day()
  proved require exit == :died or @seals_left() > 0

  monarch = @monarch else return
  heir = court_of(@kingdom.value, day, monarch, @past).heir()
  @past.push(Reign { monarch, began: @crowned_on(), ended: day, exit })
  @day = day
  @monarch = heir
}

// Those who would be crowned in turn, if each abdicated today. It stops at the beekeeper, at the
// last seal, or at someone who has no heir.
pub fn Realm.forecast(self) -> List<Id> {
  claim terminates
  claim every i, id in result { after_presses(self, i + 1).monarch == id }

  // "An opening! Abdicate 3 times": that many presses win, and no fewer do.
  spec is_opening = result.has(@kingdom.beekeeper)
  claim if is_opening {
    after_presses(self, result.size).monarch == @kingdom.beekeeper
  }

  claim every fewer in 0..result.size { is_in_play(after_presses(self, fewer)) }

  // Otherwise it goes on to the last seal, or to the press that would end the line.
  claim unused_seals(after_presses(self, result.size)) == unused_seals(self) - result.size
  claim if is_in_play(self) and not is_opening and result.size < unused_seals(self) {
    after_presses(self, result.size + 1).monarch is none
  }

  var future = copy self, crowned = List<Id>()
  spec var presses = 0
  while future.can_abdicate() {
    decreases unused_seals(future)
    invariant identical(future, after_presses(self, presses))
    invariant presses == crowned.size + if future.monarch is none and presses > 0 { 1 } else { 0 }

    spec presses += 1
    future.abdicate()
    if future.monarch is some(id) { crowned.push(id) }
  }

  crowned
}

// The game as it would be today, after the abdications that would crown this person. It's none for
// anyone who isn't in the forecast.
pub fn Realm.if_crowned(self, id: Id) -> Realm? {
  claim (result is not none) == @forecast().has(id)
  claim if result is some(crowned) { identical(crowned.kingdom, @kingdom) }
  claim if result is some(crowned)
      and @forecast().find(id) is some(place)
      and after_presses(self, place + 1) returns pressed {
    identical(crowned, pressed) and crowned.monarch == id
  }

  place = try @forecast().find(id)
  var future = copy self
  for presses in 0..place + 1 {
    invariant if after_presses(self, presses) returns pressed { identical(future, pressed) }

    future.abdicate()
  }

  future
}
