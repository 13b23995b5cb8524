// Whether a game can still be won, by presses however quick. The astrologer is no judge of that,
// since a plan only presses once a year.
import ./calendar { Day }
import ./chances {
  charts, could_win, could_win_today, end_of, lists_the_barred, the_chart_plays_alike,
  the_chart_plays_today_alike, there_are_two_ways_out, wins, wins_by_abdicating, wins_by_dying,
  wins_today,
}
import ./family { Id }
import ./realm { Kingdom, Realm, court_of }
import ./realm_spec { is_in_play }
import ./succession { Candidate, Reign, heir_among }

// All that hope depends on, apart from the kingdom and the day. It stays the same through a reign.
pub data ReignStart { monarch: Id?, barred: List<Id>, since: Day }

pub fn ReignStart.new(realm: Realm) -> ReignStart {
  ReignStart { monarch: realm.monarch, barred: barred_in(realm.past), since: realm.crowned_on() }
}

// The start of the reign that began once so many had ended.
pub fn ReignStart.after(realm: Realm, ended: Int) -> ReignStart {
  reign = realm.past.get(ended) else return ReignStart(realm)
  ReignStart { monarch: reign.monarch, barred: barred_in(realm.past[..ended]), since: reign.began }
}

fn barred_in(past: [Reign]) -> List<Id> {
  claim lists_the_barred(past, result)

  past.filter(reign => reign.exit == :abdicated).map(reign => reign.monarch)
}

// The search for hope in one kingdom. Its chart has who could ever follow each monarch.
pub type HopeSearch { pub readonly kingdom: Kingdom, chart: List<List<Candidate>> }
  claim charts(@kingdom, @chart)

pub fn HopeSearch.new(kingdom: Kingdom) -> HopeSearch {
  claim identical(result.kingdom, kingdom)

  chart = List.filled_by(
    kingdom.family.people.size,
    monarch => court_of(kingdom, kingdom.first_day, monarch, []).candidates(),
  )
  HopeSearch { kingdom, chart }
}

pub fn HopeSearch.has_hope(self, realm: Realm) -> Bool {
  claim if identical(realm.kingdom.value, @kingdom) and could_win(realm) returns could {
    result == (is_in_play(realm) and could)
  }

  start = ReignStart(realm)
  prove if identical(realm.kingdom.value, @kingdom) and could_win(realm) returns could {
    could == wins(@kingdom, @chart, realm.monarch, start.barred, realm.day)
  } by {
    the_chart_plays_alike(realm, @chart, start.barred)
  }

  realm.day < @hope_ends(start)
}

// What the forecast would say, but quickly enough to ask of every day in a game.
pub fn HopeSearch.sees_opening(self, realm: Realm) -> Bool {
  claim if identical(realm.kingdom.value, @kingdom) and could_win_today(realm) returns could {
    result == (is_in_play(realm) and could)
  }

  barred = barred_in(realm.past)
  prove if identical(realm.kingdom.value, @kingdom)
      and is_in_play(realm)
      and could_win_today(realm) returns could {
    could == wins_today(@kingdom, @chart, realm.monarch, barred, realm.day)
  } by {
    the_chart_plays_today_alike(realm, @chart, barred)
  }

  not realm.is_over() and @leads_there(realm.monarch, barred, realm.day)
}

fn HopeSearch.leads_there(self, monarch: Id?, barred: [Id], day: Day) -> Bool {
  claim result == wins_today(@kingdom, @chart, monarch, barred, day)

  id = monarch else return false
  if id == @kingdom.beekeeper { return true }
  barred.size < @kingdom.seals
    and @leads_there(heir_among(@chart[id], barred, day, day + 1).0, barred + [id], day)
}

// A reign has hope on the days before this one. So the search is needed only once in each.
pub fn HopeSearch.hope_ends(self, start: ReignStart) -> Day {
  monarch = start.monarch else return start.since
  if monarch == @kingdom.beekeeper { return start.since }
  @too_late(monarch, start.barred, start.since)
}

// The first day, from `since` on, when the crown can no longer get from here to the beekeeper.
fn HopeSearch.too_late(self, monarch: Id, barred: [Id], since: Day) -> Day {
  claim result <= max(since, end_of(@kingdom, monarch))
  claim every day in since..end_of(@kingdom, monarch) {
    wins(@kingdom, @chart, monarch, barred, day) == (day < result)
  }

  end = min(@kingdom.family.people[monarch].dies, @kingdom.last_day())
  if monarch == @kingdom.beekeeper { return end }
  prove every day in since..end {
    wins(@kingdom, @chart, monarch, barred, day)
      == (wins_by_dying(@kingdom, @chart, monarch, barred)
        or any later in day..end { wins_by_abdicating(@kingdom, @chart, monarch, barred, later) })
  } by {
    there_are_two_ways_out(@kingdom, @chart, monarch, barred, day)
  }

  if @death_would_do(monarch, barred) { return end }
  if barred.size >= @kingdom.seals { return since }

  // One search covers all the days on which an abdication would crown the same heir.
  then_barred = barred + [monarch]
  var too_late = since, day = since
  while day < end {
    invariant too_late == since
      or wins_by_abdicating(@kingdom, @chart, monarch, barred, too_late - 1)
    invariant every later in too_late..day {
      not wins_by_abdicating(@kingdom, @chart, monarch, barred, later)
    }

    (heir, until) = heir_among(@chart[monarch], barred, day, end)
    if heir is some(id) {
      too_late_for_heir = @too_late(id, then_barred, day)
      if too_late_for_heir > day { too_late = min(too_late_for_heir, until) }
    }

    day = until
  }

  too_late
}

// Whether the game can be won after leaving this monarch to die in office.
fn HopeSearch.death_would_do(self, monarch: Id, barred: [Id]) -> Bool {
  claim result == wins_by_dying(@kingdom, @chart, monarch, barred)

  (dies, last_day) = (@kingdom.family.people[monarch].dies, @kingdom.last_day())
  dies < last_day
    and heir_among(@chart[monarch], barred, dies, last_day).0 is some(heir)
    and @too_late(heir, barred, dies) > dies
}
