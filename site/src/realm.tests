import random
import ./calendar { years }
import ./fixtures {
  ada, bruno, clara, day_near_an_event, dora, edgar, felix, greta, hilda, ivo, small_kingdom,
}
import ./model { Clerk }

fn realm_in(year: Int, reach: Int = 4) -> Realm {
  var realm = Realm(small_kingdom(reach))
  realm.advance_to(years(year))
  realm
}

test "an abdication crowns the heir, and the crown never goes back" {
  var realm = realm_in(71)
  realm.abdicate()
  expect realm.monarch == edgar
  expect realm.past
    == [Reign { monarch: clara, began: years(66), ended: years(71), exit: :abdicated }]

  // Clara is as near to Edgar as Hilda is, and is the elder.
  expect realm.heir() == hilda
}

test "a long wait passes the crown on the day of each death" {
  realm = realm_in(129)
  expect realm.past == [
    Reign { monarch: clara, began: years(66), ended: years(90), exit: :died },
    Reign { monarch: edgar, began: years(90), ended: years(100), exit: :died },
  ]
  expect realm.monarch == hilda and realm.abdications() == 0 and not realm.is_over()
}

test "the game stops when the beekeeper is crowned" {
  var realm = realm_in(200)
  realm.abdicate()
  expect realm.outcome() == :crowned and realm.day == years(130)
}

test "the line ends when a monarch dies or abdicates with no heir" {
  expect realm_in(200, reach: 3).outcome() == :line_ended

  var realm = realm_in(120, reach: 3)
  realm.abdicate()
  expect realm.outcome() == :line_ended and realm.monarch is none and realm.day == years(120)
}

test "the game is lost on the day that the beekeeper dies" {
  var realm = Realm(Kingdom { ..small_kingdom(4), beekeeper: felix })
  realm.advance_to(years(110) - 1)
  expect not realm.is_over()
  realm.advance_to(years(200))
  expect realm.outcome() == :beekeeper_died and realm.day == years(110) and realm.monarch == hilda
}

test "a beekeeper who dies on the same day as the monarch isn't crowned" {
  law = Law { reach: 4, preference: :eldest }
  var realm = Realm(Kingdom { ..small_kingdom(4), law, first_monarch: edgar, beekeeper: dora })
  realm.advance_to(years(99))
  expect realm.heir() == dora
  realm.advance_to(years(101))
  expect realm.outcome() == :beekeeper_died and realm.monarch == felix
}

test "the forecast runs to the beekeeper, or to the last who could reign" {
  expect realm_in(81).forecast() == [edgar, hilda, dora, felix, ivo]
  expect realm_in(67, reach: 2).forecast() == [ada, bruno, dora, hilda, edgar, greta]
  expect realm_in(200).forecast().is_empty()
}

test "how finely time is cut makes no difference" (strides: List<u16>) {
  var stepped = realm_in(66), leaped = realm_in(66)
  for stride in strides { stepped.advance_to(stepped.day + stride) }
  leaped.advance_to(years(66) + strides.sum(stride => Int(stride)))
  expect (stepped.day, stepped.monarch, stepped.past) == (leaped.day, leaped.monarch, leaped.past)
}

test "abdications use up the seals, and deaths don't" {
  var realm = Realm(Kingdom { ..small_kingdom(4), seals: 2 })
  realm.advance_to(years(91))
  expect realm.seals_left() == 2 and realm.forecast() == [hilda, dora]
  for _ in 0..3 { realm.abdicate() }
  expect realm.seals_left() == 0 and realm.monarch == dora and not realm.is_over()
}

test "a whole game goes as a clerk would run it from the displayed law" (seed: u32) {
  kingdom = fixtures.tangled_kingdom(seed)
  var realm = Realm(kingdom), clerk = Clerk(kingdom, kingdom.law.articles())
  var rng = random.stream(seed, 2)
  for _ in 0..60 {
    if rng.chance(0.1) {
      realm.abdicate()
      clerk.press()
    } else {
      day = day_near_an_event(edit rng, realm.day, 4)
      realm.advance_to(day)
      clerk.wait(day - clerk.day)
    }

    expect (realm.day, realm.monarch, realm.past) == (clerk.day, clerk.monarch, clerk.reigns)
    expect (realm.court()?.line() else []) == clerk.line()
    expect realm.seals_left() == clerk.seals and realm.is_over() != clerk.is_playing()
  }
}

test "the dawn of a day comes after that day's death, and before its presses" {
  var realm = realm_in(90)
  realm.abdicate()
  realm.advance_to(years(95))
  expect realm.at_dawn(years(90) - 1).monarch == clara
  expect realm.at_dawn(years(90)).monarch == edgar and realm.at_dawn(years(90)).seals_left() == 8
  expect realm.at_dawn(years(90) + 1).monarch == hilda
}

test "a finished game gives back each day just as it began" (seed: u32) {
  var realm = Realm(fixtures.tangled_kingdom(seed)), rng = random.stream(seed, 2)
  var dawns: List<Realm> = [realm]
  while not realm.is_over() {
    while rng.chance(0.1) { realm.abdicate() }
    day = day_near_an_event(edit rng, realm.day, 4)
    if day > realm.day and not realm.is_over() {
      realm.advance_to(day)
      dawns.push(realm)
    }
  }

  for dawn in dawns { expect realm.at_dawn(dawn.day) == dawn }
}
