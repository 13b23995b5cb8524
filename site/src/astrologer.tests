import ./fixtures { always_wins, felix, greta, small_family, small_kingdom, tangled_kingdom }

test "no abdication is needed if the crown will get there by itself" {
  expect find_plan(small_kingdom(4)) is some([])
}

test "the plan waits for the opening that needs the fewest abdications" {
  // Hilda inherits in 100, and Ivo is out of her reach. Her uncle Felix can leave it to him.
  expect find_plan(small_kingdom(3)) == some([100])
}

test "there's no plan for a beekeeper who has married abroad" {
  expect find_plan(Kingdom { ..small_kingdom(4), beekeeper: greta, first_day: years(69) }) is none
}

test "any plan wins with each press early, late or in the middle of its year" (seed: u32) {
  kingdom = tangled_kingdom(seed)
  plan = find_plan(kingdom) else return
  expect always_wins(Realm(kingdom), plan, [0, 180, 364])
}

test "a year isn't advised if the heir changes on its very last day" {
  var family = small_family()
  family.set_death(felix, years(101))
  expect find_plan(Kingdom { ..small_kingdom(3), family, seals: 1 }) == some([100])
  family.set_death(felix, years(101) - 1)
  expect find_plan(Kingdom { ..small_kingdom(3), family, seals: 1 }) is none
}
