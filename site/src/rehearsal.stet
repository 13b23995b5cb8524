// What it means to follow a plan, and why one that has won a rehearsal can't lose a real game.
// None of this runs: it's what the astrologer is held to.
import ./calendar { Day }
import ./family { Family, Id }
import ./realm { Kingdom, Realm, court_of }
import ./realm_spec { is_in_play, ruler }
import ./succession { Reign }
import ./succession_lemmas { a_quiet_day_keeps_the_heir, is_turning_point, there_is_one_heir }
import ./succession_spec { is_lawful_heir }

// However the player times the presses, the game is either won or still going on.
pub spec fn cannot_lose(plan: [Int], kingdom: Kingdom) -> Bool {
  every game: Realm {
    if identical(game.kingdom.value, kingdom) and follows(game, plan) {
      game.monarch == kingdom.beekeeper or is_in_play(game)
    }
  }
}

// There was an abdication, on any day, in each of the plan's years that has gone by.
spec fn follows(game: Realm, plan: [Int]) -> Bool {
  stays_within(game, plan) and every year in plan {
    if year < game.day / 365 { has_abdication(game, year) }
  }
}

// Each abdication was in one of the plan's years, and no two were in the same one.
spec fn stays_within(game: Realm, plan: [Int]) -> Bool {
  every i, reign in game.past {
    if reign.exit == :abdicated {
      plan.has(reign.ended / 365)
        and every earlier in 0..i { not is_abdication(game.past[earlier], reign.ended / 365) }
    }
  }
}

spec fn has_abdication(game: Realm, year: Int) -> Bool {
  any i in 0..game.past.size { is_abdication(game.past[i], year) }
}

spec fn is_abdication(reign: Reign, year: Int) -> Bool {
  reign.exit == :abdicated and reign.ended / 365 == year
}

// A game in which the whole plan was carried out, with each press on the first day of a steady
// year.
pub spec fn rehearses(game: Realm, plan: [Int]) -> Bool {
  game.kingdom.first_day >= 0
    and is_in_order(plan)
    and plan.size == game.past.count(reign => reign.exit == :abdicated)
    and stays_within(game, plan)
    and (every year in plan { has_abdication(game, year) })
    and every i, reign in game.past {
      if reign.exit == :abdicated {
        starts_year(game.kingdom.value, reign.ended)
          and is_steady(
            game.kingdom.value,
            reign.ended,
            reign.monarch,
            game.past[..i],
            ruler(game, i + 1),
          )
      }
    }
}

// A rehearsal that is over, or stands at the start of a year after the plan's last.
pub spec fn is_between_years(realm: Realm, plan: [Int]) -> Bool {
  rehearses(realm, plan)
    and if is_in_play(realm) {
      starts_year(realm.kingdom.value, realm.day) and every year in plan { year < realm.day / 365 }
    }
}

pub spec fn is_in_order(plan: [Int]) -> Bool {
  every i in 1..plan.size { plan[i - 1] < plan[i] }
}

spec fn starts_year(kingdom: Kingdom, day: Day) -> Bool {
  day == kingdom.first_day or day % 365 == 0
}

// Until the year or the game ends, the monarch lives and has the same heir.
pub spec fn is_steady(kingdom: Kingdom, from: Day, monarch: Id, past: [Reign], heir: Id?) -> Bool {
  every day in from..=kingdom.family.people[kingdom.beekeeper].dies {
    if day / 365 == from / 365 { has_heir_on(kingdom, day, monarch, past, heir) }
  }
}

spec fn has_heir_on(kingdom: Kingdom, day: Day, monarch: Id, past: [Reign], heir: Id?) -> Bool {
  kingdom.family.has(monarch)
    and day < kingdom.family.people[monarch].dies
    and is_lawful_heir(court_of(kingdom, day, monarch, past), heir)
}

// These include every day on which anyone's place in line could change.
pub spec fn covers(days: [Day], family: Family) -> Bool {
  every person in family.people {
    every day: Day {
      if is_turning_point(person, day) { days.has(day) }
    }
  }
}

pub spec fn would_succeed(realm: Realm, heir: Id?, day: Day) -> Bool {
  realm.monarch is some(monarch)
    and has_heir_on(realm.kingdom.value, day, monarch, realm.past, heir)
}

// The astrologer needn't try all 365 days to know that a year is steady.
pub proof fn only_eventful_days_matter(realm: Realm, heir: Id?, eventful: [Day], day: Day) {
  require covers(eventful, realm.kingdom.family) and realm.day <= day
  require would_succeed(realm, heir, realm.day)
  require every other in eventful {
    if realm.day <= other <= day { would_succeed(realm, heir, other) }
  }

  decreases day - realm.day
  claim would_succeed(realm, heir, day)

  if day == realm.day or eventful.has(day) { return }
  monarch = realm.monarch else return
  only_eventful_days_matter(realm, heir, eventful, day - 1)
  a_quiet_day_keeps_the_heir(
    court_of(realm.kingdom.value, day - 1, monarch, realm.past),
    court_of(realm.kingdom.value, day, monarch, realm.past),
    heir,
  )
}

// `after` is `before` with one more abdication, on the first day of a steady year.
pub proof fn a_steady_year_can_be_added(before: Realm, after: Realm, plan: [Int], longer: [Int]) {
  require rehearses(before, plan) and every year in plan { year < before.day / 365 }
  require longer == plan + [before.day / 365] and starts_year(before.kingdom.value, before.day)
  require identical(after.kingdom, before.kingdom) and after.past.size == before.past.size + 1
  require every i, reign in before.past { after.past[i] == reign }
  require after.past.last() is some(reign)
    and reign.exit == :abdicated
    and reign.ended == before.day
    and reign.monarch == before.monarch
    and is_steady(before.kingdom.value, before.day, reign.monarch, before.past, after.monarch)
  claim rehearses(after, longer)

  prove after.past[..before.past.size] == before.past
  prove stays_within(after, longer)
  prove is_abdication(after.past[before.past.size], before.day / 365)
  prove every year in longer { has_abdication(after, year) }
}

pub proof fn a_won_rehearsal_is_enough(rehearsal: Realm, plan: [Int]) {
  require rehearses(rehearsal, plan) and rehearsal.monarch == rehearsal.kingdom.beekeeper
  claim cannot_lose(plan, rehearsal.kingdom.value)

  prove every game: Realm {
    if is_replay(game, rehearsal, plan) {
      game.monarch == game.kingdom.beekeeper or is_in_play(game)
    }
  } by {
    a_replay_is_not_lost(game, rehearsal, plan)
  }
}

spec fn is_replay(game: Realm, rehearsal: Realm, plan: [Int]) -> Bool {
  identical(game.kingdom.value, rehearsal.kingdom.value)
    and follows(game, plan)
    and rehearses(rehearsal, plan)
    and rehearsal.monarch == rehearsal.kingdom.beekeeper
}

// The first `count` reigns were those of the same people, and ended in the same ways and years.
spec fn agree(game: Realm, rehearsal: Realm, count: Int) -> Bool {
  count <= game.past.size and count <= rehearsal.past.size and every i in 0..count {
    game.past[i].monarch == rehearsal.past[i].monarch
      and game.past[i].exit == rehearsal.past[i].exit
      and game.past[i].ended / 365 == rehearsal.past[i].ended / 365
  }
}

proof fn a_replay_is_not_lost(game: Realm, rehearsal: Realm, plan: [Int]) {
  require is_replay(game, rehearsal, plan)
  claim game.monarch == game.kingdom.beekeeper or is_in_play(game)

  the_same_people_reign(game, rehearsal, plan, game.past.size)
}

proof fn the_same_people_reign(game: Realm, rehearsal: Realm, plan: [Int], count: Int) {
  require is_replay(game, rehearsal, plan) and 0 <= count <= game.past.size
  decreases count
  claim agree(game, rehearsal, count) and ruler(game, count) == ruler(rehearsal, count)

  if count == 0 { return }
  i = count - 1
  the_same_people_reign(game, rehearsal, plan, i)
  a_reign_ends_alike(game, rehearsal, plan, i)
  the_same_heir_follows(game, rehearsal, plan, i)
}

proof fn a_reign_ends_alike(game: Realm, rehearsal: Realm, plan: [Int], i: Int) {
  require is_replay(game, rehearsal, plan) and 0 <= i < game.past.size
  require agree(game, rehearsal, i) and ruler(game, i) == ruler(rehearsal, i)
  claim agree(game, rehearsal, i + 1)

  (real, rehearsed) = (game.past[i], rehearsal.past[i])

  // The player can't have pressed early, since the rehearsal used each year on its first day.
  if real.exit == :abdicated {
    prove has_abdication(rehearsal, real.ended / 365)
    prove every k in 0..i { not is_abdication(rehearsal.past[k], real.ended / 365) }
    prove game.kingdom.first_day <= game.past[0].ended <= real.ended
    prove rehearsed.ended <= real.ended
  }

  // Nor can the player have let the rehearsal's year go by.
  if rehearsed.exit == :abdicated {
    prove every k in 0..i { not is_abdication(game.past[k], rehearsed.ended / 365) }
    prove plan.has(rehearsed.ended / 365) and real.ended / 365 <= game.day / 365
    prove every k in i..game.past.size { real.ended / 365 <= game.past[k].ended / 365 }
    prove if rehearsed.ended / 365 < real.ended / 365 {
      has_abdication(game, rehearsed.ended / 365)
    }

    prove real.ended / 365 <= rehearsed.ended / 365
    prove real.exit == :abdicated
  }
}

proof fn the_same_heir_follows(game: Realm, rehearsal: Realm, plan: [Int], i: Int) {
  require is_replay(game, rehearsal, plan) and i >= 0 and agree(game, rehearsal, i + 1)
  claim ruler(game, i + 1) == ruler(rehearsal, i + 1)

  reign = game.past[i]
  there_is_one_heir(
    court_of(game.kingdom.value, reign.ended, reign.monarch, game.past[..i]),
    court_of(rehearsal.kingdom.value, reign.ended, reign.monarch, rehearsal.past[..i]),
    ruler(game, i + 1),
    ruler(rehearsal, i + 1),
  )
}
