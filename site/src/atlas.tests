import ./calendar { years }
import ./fixtures { always_wins }

fn wins_by_plan(kingdom: Kingdom, day_of_year: Int) -> Bool {
  var realm = Realm(kingdom)
  for year in find_plan(kingdom) else [] {
    realm.advance_to(years(year) + day_of_year)
    realm.abdicate()
  }

  realm.advance_to(kingdom.last_day())
  realm.outcome() == :crowned
}

fn wins_by_mashing(kingdom: Kingdom, presses: Int) -> Bool {
  var realm = Realm(kingdom)
  for _ in 0..presses { realm.abdicate() }
  realm.advance_to(kingdom.last_day())
  realm.outcome() == :crowned
}

test "the astrologer's plan wins each land, however early or late in each year it's followed" {
  expect wins_by_plan(Land.all[each(0..6)].kingdom(), each(0, 90, 180, 270, 364))
}

test "the plan wins each land with every mix of early and late presses" {
  kingdom = Land.all[each(0..6)].kingdom()
  expect always_wins(Realm(kingdom), find_plan(kingdom) else [], [0, 90, 180, 270, 364])
}

test "no land is won by waiting, or by pressing only at the start" {
  expect not wins_by_mashing(Land.all[each(0..6)].kingdom(), each(0..7))
}

test "an opening comes by itself in every land but the last, where it has to be made" {
  expect Land.all.map(land => years_with_openings(land.kingdom()).size) == [9, 6, 9, 9, 6, 0]
}

test "an invented kingdom can be won, but not by waiting" {
  kingdom = invent_kingdom(each(0..20))
  expect wins_by_plan(kingdom, 0) and wins_by_plan(kingdom, 364)
  expect always_wins(Realm(kingdom), find_plan(kingdom) else [], [0, 180, 364])
  expect not wins_by_mashing(kingdom, 0)
}

test "High Muddle has no opening on any day for a player who only waits" {
  var realm = Realm(Land.high_muddle.kingdom())
  while not realm.is_over() {
    expect not realm.forecast().has(realm.kingdom.beekeeper)
    realm.advance_to(realm.day + 1)
  }
}

// The first monarch's death leads to the same two heirs, but too late for them to be of use.
test "the astrologer tries an abdication even if a later death would crown the same heir" {
  expect find_plan(invent_kingdom(619)) == some([1576, 1577, 1578])
}
