import random
import ./atlas { Land, invent_kingdom }
import ./fixtures { greta, small_kingdom, tangled_kingdom }
import ./model { Clerk, Findings }
import ./realm { Kingdom }

// A game with a press at each of these tenths of a second after Begin.
fn play(kingdom: Kingdom, presses: [Int]) -> Realm {
  var realm = Realm(kingdom)
  for tenths in presses {
    realm.advance_to(kingdom.first_day + tenths * 365 / 10)
    realm.abdicate()
  }

  realm.advance_to(kingdom.last_day())
  realm
}

fn told_openings(realm: Realm) -> List<Text> {
  openings(HopeSearch(realm.kingdom.value), realm).map(opening => describe_opening(realm, opening))
}

fn told_loss(realm: Realm) -> Text {
  describe_loss(realm, decision(HopeSearch(realm.kingdom.value), realm))
}

// The first year that can be picked, the one that's picked to start with, and the last.
fn picks(realm: Realm) -> (Int?, Int, Int?) {
  search = HopeSearch(realm.kingdom.value)
  offered = years_on_offer(search, realm)
  (offered.first(), first_pick(realm, decision(search, realm)), offered.last())
}

test "Proboscia has two openings for a player who waits, and hope goes with the second" {
  realm = play(Land.proboscia.kingdom(), [])
  expect told_openings(realm) == [
    "Opened in 1251: Godfrey turns 50. Closed in 1254: Winifred is born to Rupert.",
    "Opened in 1263: Gertrude turns 50. Closed in 1266: Fergus is born to Cecily.",
  ]
  expect told_loss(realm) == "Hope was lost in 1266: Fergus is born to Cecily."
  expect picks(realm) == (1242, 1264, 1266)
}

test "an abdication is blamed only if there was hope until it" {
  (land, presses, loss) = each<(Land, List<Int>, Text)>(
    (Land.mellifera, [25], "1272: Quentin abdicates"),
    (Land.mellifera, [65, 69, 95], "1279: Jasper is born to Quentin and Tabitha"),
    (Land.high_muddle, [], "1413: Ingrid turns 16"),
    (Land.high_muddle, [85, 105], "1413: Basil abdicates"),
    (Land.spinstria, [], "1523: Sigmund marries abroad, in San Siesta"),
  )
  expect told_loss(play(land.kingdom(), presses)) == "Hope was lost in {loss}."
}

test "an opening runs through the presses made in it" {
  expect told_openings(play(Land.mellifera.kingdom(), [65, 69, 75]))
    == ["Opened in 1275: Pepin is born to Quentin and Tabitha. Taken in 1277."]
}

test "an opening and hope can both last until the beekeeper dies" {
  realm = play(Land.mellifera.kingdom(), [])
  expect told_openings(realm)[1]
    == "Opened in 1304: Pepin dies, aged 28. Closed in 1310: Ludwig dies, aged 58."
  expect told_loss(realm) == "Hope was lost in 1310: Ludwig dies, aged 58."
  expect picks(realm) == (1270, 1308, 1309)
}

test "a day's causes are joined, with a birthday last if the law names it and its owner is alive" {
  var kingdom = small_kingdom(4)
  kingdom.family.set_death(greta, years(70))
  deaths = "Ada dies, aged 70; Greta dies, aged 24"
  expect cause_on(Realm(kingdom), years(70)) == deaths
  kingdom.law.custom = :no_children
  expect cause_on(Realm(kingdom), years(70)) == deaths
  expect cause_on(Realm(kingdom), years(81)) == "Hilda turns 16"
  kingdom.law.custom = :no_elders
  expect cause_on(Realm(kingdom), years(70)) == "{deaths}; Bruno turns 50"
  expect cause_on(Realm(kingdom), years(96)) == ""
}

// Hilda dies on the first day of 130, and Ivo is her heir.
test "a death that crowns the beekeeper takes the opening, and with no seals there was none" {
  realm = play(small_kingdom(4), [])
  expect told_openings(realm).last()?.ends_with(". Taken in 130.") == true
  expect picks(realm) == (66, 128, 129)
  expect told_openings(play(Kingdom { ..small_kingdom(4), seals: 0 }, [])).is_empty()
}

// The clerk presses on a copy until something stops it.
fn sees_opening(clerk: Clerk) -> Bool {
  var pressed = copy clerk
  for _ in 0..clerk.seals { pressed.press() }
  clerk.is_playing() and pressed.monarch == clerk.kingdom.beekeeper
}

// What someone would note down who watched a game as it went.
data Diary { opened: Day? = none, openings: List<Opening> = [], decision: Decision? = none }

fn Diary.note(edit self, clerk: Clerk, abdicator: Id?, edit findings: Findings) {
  if sees_opening(clerk) {
    @opened = @opened else clerk.day
  } else if @opened.take() is some(from) {
    @openings.push(Opening { from, until: clerk.day + if abdicator is none { 0 } else { 1 } })
  }

  if @decision is none and not clerk.has_hope(edit findings) {
    @decision = Decision { day: clerk.day, abdicator }
  }
}

test "the look back agrees with a diary that a clerk keeps through the game" (seed: u32) {
  set_time_limit(120s)
  kingdom = tangled_kingdom(seed)
  var realm = Realm(kingdom), clerk = Clerk(kingdom, kingdom.law.articles())
  var rng = random.stream(seed, 4), findings: Findings = Map()
  var diary = Diary {}, hopeful = List<Int>()
  loop {
    diary.note(clerk, none, edit findings)
    starts_year = clerk.day % 365 == 0 or clerk.day == kingdom.first_day
    if starts_year and clerk.has_hope(edit findings) { hopeful.push(clerk.day / 365) }
    while clerk.is_playing() and clerk.seals > 0 and rng.chance(0.03) {
      abdicator = clerk.monarch
      clerk.press()
      realm.abdicate()
      diary.note(clerk, abdicator, edit findings)
    }

    if not clerk.is_playing() { break }
    today = clerk.day % 365
    clerk.wait(([90, 180, 364].first_where(day => day > today) else 365) - today)
    realm.advance_to(clerk.day)
  }

  search = HopeSearch(kingdom)
  expect openings(search, realm) == diary.openings and decision(search, realm) == diary.decision
  expect years_on_offer(search, realm) == hopeful
}

test "in real kingdoms, everything has a cause, and the first pick is on offer" (seed: u32) {
  set_time_limit(120s)
  var rng = random.new(seed)
  kingdom = Land.all.get(rng.below(9))?.kingdom() else invent_kingdom(seed)
  realm = play(kingdom, List.filled_by(rng.below(7), _ => rng.below(300)).sorted())
  expect not (told_openings(realm) + [told_loss(realm)]).any(words => words.contains(": ."))
  (first, pick, last) = picks(realm)
  expect first == year_of(kingdom.first_day) and last is some(year) and pick <= year
}
