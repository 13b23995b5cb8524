import ./fixtures { always_wins, felix, greta, small_family, small_kingdom, tangled_kingdom }

test "no abdication is needed if the crown will get there by itself" {
  expect find_plan(small_kingdom(4)) is some([])
}

test "the plan waits for the opening that needs the fewest abdications" {
  // Hilda inherits in 100, and Ivo is out of her reach. Her uncle Felix can leave it to him.
  expect find_plan(small_kingdom(3)) == some([100])
}

test "there's no plan for a beekeeper who has married abroad" {
  expect find_plan(Kingdom { ..small_kingdom(4), beekeeper: greta, first_day: years(69) }) is none
}

test "any plan wins with each press early, late or in the middle of its year" (seed: u32) {
  kingdom = tangled_kingdom(seed)
  plan = find_plan(kingdom) else return
  expect always_wins(Realm(kingdom), plan, [0, 180, 364])
}

test "a year isn't in the plan if the heir changes on its very last day" {
  var family = small_family()
  family.set_death(felix, years(101))
  expect find_plan(Kingdom { ..small_kingdom(3), family, seals: 1 }) == some([100])
  family.set_death(felix, years(101) - 1)
  expect find_plan(Kingdom { ..small_kingdom(3), family, seals: 1 }) is none
}

// All that matters to the rest of a game, apart from the day: who reigns, and who has abdicated.
fn monarch_and_barred(realm: Realm) -> (Id?, List<Id>) {
  (realm.monarch, realm.past.filter(it => it.exit == :abdicated).map(it => it.monarch).sorted())
}

// A tangled family's events all fall on day 0, 180 or 364 of a year.
fn may_press_all_year(realm: Realm) -> Bool {
  realm.can_abdicate() and [180, 364].all(day => {
    var later = copy realm
    later.advance_to(years(year_of(realm.day)) + day)
    later.monarch == realm.monarch and later.heir() == realm.heir()
  })
}

// Plays every game at once, a year at a time, both with a press and without.
fn fewest_presses(kingdom: Kingdom) -> Int? {
  var games: List<Realm> = [Realm(kingdom)]
  for year in year_of(kingdom.first_day)..=year_of(kingdom.last_day()) {
    var pressed = games.filter(may_press_all_year)
    for edit game in pressed { game.abdicate() }
    games += pressed
    for edit game in games { game.advance_to(years(year + 1)) }
    games = Map.of(games, game => (monarch_and_barred(game), game)).values()
  }

  games.filter(game => game.outcome() == :crowned).map(game => game.abdications()).min()
}

test "a plan is found if steady years can win, and none of those is shorter" {
  kingdom = tangled_kingdom(each(0..2000))
  expect find_plan(kingdom).map(plan => Int(plan.size)) == fewest_presses(kingdom)
}
