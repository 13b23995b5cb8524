import random
import ./astrologer { find_plan }
import ./atlas { Land }
import ./calendar { year_of, years }
import ./fixtures { day_near_an_event, felix, ivo, small_family, small_kingdom, tangled_kingdom }
import ./model { Clerk, Findings }

fn hope_ends_in(kingdom: Kingdom) -> Day {
  HopeSearch(kingdom).hope_ends(ReignStart(Realm(kingdom)))
}

test "each land starts with hope, which a player who waits has until these years" {
  expect Land.all.map(land => year_of(hope_ends_in(land.kingdom())))
    == [1310, 1266, 1421, 1523, 1511, 1413]
}

// Hilda inherits in 100, and only her uncle Felix can pass the crown on to Ivo.
test "a single day's chance is hope, though the astrologer has no plan for it" {
  var family = small_family()
  family.set_death(felix, years(100) + 1)
  kingdom = Kingdom { ..small_kingdom(3), family, seals: 1 }
  search = HopeSearch(kingdom)
  var realm = Realm(kingdom)
  realm.advance_to(years(100))
  expect search.has_hope(realm) and find_plan(kingdom) is none
  realm.advance_to(years(100) + 1)
  expect not search.has_hope(realm)
}

test "with no seals there's hope if deaths will do, and none once the game is won" {
  kingdom = Kingdom { ..small_kingdom(4), seals: 0 }
  var realm = Realm(kingdom)
  expect HopeSearch(kingdom).has_hope(realm)
  realm.advance_to(years(200))
  expect realm.monarch == ivo and not HopeSearch(kingdom).has_hope(realm)
}

test "there's hope just when a clerk who tries everything can win" (seed: u32) {
  set_time_limit(120s)
  kingdom = tangled_kingdom(seed)
  search = HopeSearch(kingdom)
  var realm = Realm(kingdom), clerk = Clerk(kingdom, kingdom.law.articles())
  var rng = random.stream(seed, 3), findings: Findings = Map()
  for _ in 0..60 {
    expect search.has_hope(realm) == clerk.has_hope(edit findings)
    if rng.chance(0.1) {
      realm.abdicate()
      clerk.press()
    } else {
      day = day_near_an_event(edit rng, realm.day, 3)
      realm.advance_to(day)
      clerk.wait(day - clerk.day)
    }
  }
}
