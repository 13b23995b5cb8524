// What it means that a game could still be won. None of this runs: it's what the search for hope
// is held to.
import ./calendar { Day }
import ./family { Id }
import ./realm { Kingdom, Realm, court_of }
import ./realm_spec { is_in_play, ruler }
import ./succession { Candidate, Reign, has_abdicated }
import ./succession_lemmas { the_first_candidate_is_the_heir, there_is_one_heir }
import ./succession_spec { are_candidates, first_among }

// Plays every game that could follow, with any number of presses on any day.
pub fn could_win(realm: Realm) -> Bool {
  if realm.is_over() { return realm.outcome() == :crowned }
  (realm.can_abdicate() and could_win(after_a_press(realm))) or could_win(after_a_day(realm))
}

// Presses again and again, with no time passing.
pub fn could_win_today(realm: Realm) -> Bool {
  if realm.is_over() { return realm.outcome() == :crowned }
  realm.can_abdicate() and could_win_today(after_a_press(realm))
}

fn after_a_press(realm: Realm) -> Realm {
  var pressed = copy realm
  pressed.abdicate()
  pressed
}

fn after_a_day(realm: Realm) -> Realm {
  var waited = copy realm
  waited.advance_to(realm.day + 1)
  waited
}

// For each of the kingdom's people, the candidates to follow them.
pub spec fn charts(kingdom: Kingdom, chart: [List<Candidate>]) -> Bool {
  chart.size == kingdom.family.people.size and every monarch, candidates in chart {
    are_candidates(kingdom.family, kingdom.law, monarch, candidates)
  }
}

pub spec fn lists_the_barred(past: [Reign], barred: [Id]) -> Bool {
  barred.size == past.count(reign => reign.exit == :abdicated)
    and every id: Id { barred.has(id) == has_abdicated(past, id) }
}

// The same as could_win, with the heirs read from a chart, and no record of when reigns ended.
pub spec fn wins(
  kingdom: Kingdom,
  chart: [List<Candidate>],
  monarch: Id?,
  barred: [Id],
  day: Day,
) -> Bool {
  decreases (
    max(kingdom.family.people[kingdom.beekeeper].dies - day, 0),
    max(kingdom.seals - barred.size, 0),
  )

  id = monarch else return false
  if id == kingdom.beekeeper { return true }
  if not (0 <= id < chart.size and kingdom.family.has(id)) { return false }
  if day >= kingdom.family.people[kingdom.beekeeper].dies { return false }
  dies_tomorrow = kingdom.family.people[id].dies == day + 1
  tomorrow = if dies_tomorrow { first_among(chart[id], barred, day + 1) } else { monarch }
  (barred.size < kingdom.seals
      and wins(kingdom, chart, first_among(chart[id], barred, day), barred + [id], day))
    or wins(kingdom, chart, tomorrow, barred, day + 1)
}

pub spec fn wins_by_abdicating(
  kingdom: Kingdom,
  chart: [List<Candidate>],
  monarch: Id,
  barred: [Id],
  day: Day,
) -> Bool {
  barred.size < kingdom.seals
    and wins(kingdom, chart, first_among(chart[monarch], barred, day), barred + [monarch], day)
}

pub spec fn wins_by_dying(
  kingdom: Kingdom,
  chart: [List<Candidate>],
  monarch: Id,
  barred: [Id],
) -> Bool {
  dies = kingdom.family.people[monarch].dies
  dies < kingdom.family.people[kingdom.beekeeper].dies
    and wins(kingdom, chart, first_among(chart[monarch], barred, dies), barred, dies)
}

// The day after the last on which this monarch could reign in a game that's going on.
pub spec fn end_of(kingdom: Kingdom, monarch: Id) -> Day {
  min(kingdom.family.people[monarch].dies, kingdom.family.people[kingdom.beekeeper].dies)
}

// A reign ends in an abdication on one of its days, or in a death.
pub proof fn there_are_two_ways_out(
  kingdom: Kingdom,
  chart: [List<Candidate>],
  monarch: Id,
  barred: [Id],
  day: Day,
) {
  require charts(kingdom, chart) and kingdom.family.has(monarch) and monarch != kingdom.beekeeper
  require day < end_of(kingdom, monarch)
  decreases end_of(kingdom, monarch) - day
  claim wins(kingdom, chart, monarch, barred, day)
    == (wins_by_dying(kingdom, chart, monarch, barred)
      or any later in day..end_of(kingdom, monarch) {
        wins_by_abdicating(kingdom, chart, monarch, barred, later)
      })

  if day + 1 < end_of(kingdom, monarch) {
    there_are_two_ways_out(kingdom, chart, monarch, barred, day + 1)
  }
}

pub proof fn the_chart_plays_alike(realm: Realm, chart: [List<Candidate>], barred: [Id]) {
  require charts(realm.kingdom.value, chart) and lists_the_barred(realm.past, barred)
  decreases (
    max(realm.kingdom.family.people[realm.kingdom.beekeeper].dies - realm.day, 0),
    max(realm.kingdom.seals - barred.size, 0),
  )
  claim if could_win(realm) returns could {
    could == wins(realm.kingdom.value, chart, realm.monarch, barred, realm.day)
  }

  if not is_in_play(realm) { return }
  monarch = realm.monarch else return
  if barred.size < realm.kingdom.seals and after_a_press(realm) returns pressed {
    a_press_plays_alike(realm, monarch, chart[monarch], barred)
    the_chart_plays_alike(pressed, chart, barred + [monarch])
  }

  if after_a_day(realm) returns waited {
    a_day_plays_alike(realm, monarch, chart[monarch], barred)
    the_chart_plays_alike(waited, chart, barred)
  }
}

// The same as could_win_today, by the chart.
pub spec fn wins_today(
  kingdom: Kingdom,
  chart: [List<Candidate>],
  monarch: Id?,
  barred: [Id],
  day: Day,
) -> Bool {
  decreases max(kingdom.seals - barred.size, 0)

  id = monarch else return false
  if id == kingdom.beekeeper { return true }
  0 <= id < chart.size
    and barred.size < kingdom.seals
    and wins_today(kingdom, chart, first_among(chart[id], barred, day), barred + [id], day)
}

pub proof fn the_chart_plays_today_alike(realm: Realm, chart: [List<Candidate>], barred: [Id]) {
  require charts(realm.kingdom.value, chart) and lists_the_barred(realm.past, barred)
  require realm.day < realm.kingdom.family.people[realm.kingdom.beekeeper].dies
  decreases max(realm.kingdom.seals - barred.size, 0)
  claim if could_win_today(realm) returns could {
    could == wins_today(realm.kingdom.value, chart, realm.monarch, barred, realm.day)
  }

  if not is_in_play(realm) { return }
  monarch = realm.monarch else return
  if barred.size < realm.kingdom.seals and after_a_press(realm) returns pressed {
    a_press_plays_alike(realm, monarch, chart[monarch], barred)
    the_chart_plays_today_alike(pressed, chart, barred + [monarch])
  }
}

proof fn a_press_plays_alike(realm: Realm, monarch: Id, candidates: [Candidate], barred: [Id]) {
  require is_in_play(realm) and realm.monarch == monarch and lists_the_barred(realm.past, barred)
  require are_candidates(realm.kingdom.family, realm.kingdom.law, monarch, candidates)
  require barred.size < realm.kingdom.seals
  claim if after_a_press(realm) returns pressed {
    pressed.monarch == first_among(candidates, barred, realm.day)
      and lists_the_barred(pressed.past, barred + [monarch])
  }

  if after_a_press(realm) returns pressed {
    the_first_candidate_followed(pressed, realm.past, candidates, barred)
  }
}

proof fn a_day_plays_alike(realm: Realm, monarch: Id, candidates: [Candidate], barred: [Id]) {
  require is_in_play(realm) and realm.monarch == monarch and lists_the_barred(realm.past, barred)
  require are_candidates(realm.kingdom.family, realm.kingdom.law, monarch, candidates)
  claim if after_a_day(realm) returns waited {
    dies = realm.kingdom.family.people[monarch].dies == waited.day
    waited.day == realm.day + 1
      and lists_the_barred(waited.past, barred)
      and waited.monarch == if dies { first_among(candidates, barred, waited.day) } else { monarch }
  }

  if after_a_day(realm) returns waited and waited.past.size > realm.past.size {
    prove waited.past[realm.past.size].ended == realm.day + 1
    prove waited.past.size == realm.past.size + 1
    the_first_candidate_followed(waited, realm.past, candidates, barred)
  }
}

// `before` is the record without its last reign.
proof fn the_first_candidate_followed(
  realm: Realm,
  before: [Reign],
  candidates: [Candidate],
  barred: [Id],
) {
  require realm.past.size == before.size + 1 and every i, reign in before { realm.past[i] == reign }
  require lists_the_barred(before, barred)
  require are_candidates(
    realm.kingdom.family,
    realm.kingdom.law,
    realm.past[before.size].monarch,
    candidates,
  )
  claim realm.monarch == first_among(candidates, barred, realm.past[before.size].ended)

  reign = realm.past[before.size]
  court = court_of(realm.kingdom.value, reign.ended, reign.monarch, realm.past[..before.size])
  the_first_candidate_is_the_heir(court, candidates, barred)
  there_is_one_heir(court, court, first_among(candidates, barred, reign.ended), realm.monarch)
}
