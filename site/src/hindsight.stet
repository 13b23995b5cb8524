// A finished game as it was really played: its openings, when hope ended, and the ways back in.
// It's all worked out from the record of reigns, so a day that fell between two frames counts too.
import ./calendar { Day, year_of, years }
import ./chances { could_win, could_win_today }
import ./family { Id }
import ./hope { HopeSearch, ReignStart }
import ./news { happenings }
import ./realm { Realm }
import ./realm_spec { is_in_play }

// It was open on the days from `from` to just before `until`.
pub data Opening { key from: Day, until: Day }

// A press neither makes an opening nor closes one, so it's enough to look at each day's dawn.
pub fn openings(search: HopeSearch, realm: Realm) -> List<Opening> {
  claim every day in realm.kingdom.first_day..=realm.day {
    if identical(search.kingdom, realm.kingdom.value)
        and realm.at_dawn(day) returns dawn
        and could_win_today(dawn) returns could {
      (is_in_play(dawn) and could) == any opening in result { opening.from <= day < opening.until }
    }
  }

  // They're in order, none is outside the game, and none is broken in two.
  claim every opening in result {
    realm.kingdom.first_day <= opening.from < opening.until <= realm.day + 1
  }

  claim every i in 1..result.size { result[i - 1].until < result[i].from }

  var found = List<Opening>()
  for day in realm.kingdom.first_day..=realm.day {
    invariant every opening in found {
      realm.kingdom.first_day <= opening.from < opening.until <= day
    }

    if not search.sees_opening(realm.at_dawn(day)) { continue }
    if found.last()?.until == day {
      found[found.size - 1].until = day + 1
    } else {
      found.push(Opening { from: day, until: day + 1 })
    }
  }

  found
}

pub fn describe_opening(realm: Realm, opening: Opening) -> Text {
  ending = if realm.outcome() == :crowned and opening.until >= realm.day {
    "Taken in {year_of(realm.day)}."
  } else {
    "Closed in {year_of(opening.until)}: {cause_on(realm, opening.until)}."
  }

  "Opened in {year_of(opening.from)}: {cause_on(realm, opening.from)}. {ending}"
}

fn cause_on(realm: Realm, day: Day) -> Text {
  happenings(realm.kingdom.family, realm.kingdom.law, day).join("; ")
}

// When the game was won or hope was lost, and whose abdication did it, if one did.
pub data Decision { day: Day, abdicator: Id? = none }

pub fn decision(search: HopeSearch, realm: Realm) -> Decision {
  for ended in reverse 0..=realm.past.size {
    start = ReignStart.after(realm, ended)
    hope_ends = search.hope_ends(start)
    if hope_ends <= start.since { continue }
    if realm.past.get(ended) is some(reign)
        and reign.exit == :abdicated
        and reign.ended < hope_ends {
      return Decision { day: reign.ended, abdicator: reign.monarch }
    }

    return Decision { day: hope_ends }
  }

  Decision { day: realm.kingdom.first_day }
}

pub fn describe_loss(realm: Realm, loss: Decision) -> Text {
  cause = if loss.abdicator is some(id) {
    "{realm.person(id).name} abdicates"
  } else {
    cause_on(realm, loss.day)
  }

  "Hope was lost in {year_of(loss.day)}: {cause}."
}

// The game as this year began. It's none unless that was in this game, and there was hope.
pub fn rewind(search: HopeSearch, realm: Realm, year: Int) -> Realm? {
  spec start = max(365 * year, realm.kingdom.first_day)
  spec was_played = realm.kingdom.first_day / 365 <= year <= realm.day / 365
  claim if result is some(back) { was_played and identical(back, realm.at_dawn(start)) }
  claim if was_played
      and identical(search.kingdom, realm.kingdom.value)
      and realm.at_dawn(start) returns dawn
      and could_win(dawn) returns could {
    (result is not none) == (is_in_play(dawn) and could)
  }

  if not (year_of(realm.kingdom.first_day) <= year <= year_of(realm.day)) { return none }
  dawn = realm.at_dawn(max(years(year), realm.kingdom.first_day))
  if search.has_hope(dawn) { dawn } else { none }
}

pub fn years_on_offer(search: HopeSearch, realm: Realm) -> List<Int> {
  claim every year: Int {
    if rewind(search, realm, year) returns back { result.has(year) == (back is not none) }
  }

  var found = List<Int>()
  for year in year_of(realm.kingdom.first_day)..=year_of(realm.day) {
    if rewind(search, realm, year) is not none { found.push(year) }
  }

  found
}

// This leaves a little time to get ready.
pub fn first_pick(realm: Realm, decided: Decision) -> Int {
  max(year_of(decided.day) - 2, year_of(realm.kingdom.first_day))
}
