import ./fixtures { greta, small_kingdom }

test "no abdication is needed if the crown will get there by itself" {
  expect find_plan(small_kingdom(4)) is some([])
}

test "the plan waits for the opening that needs the fewest abdications" {
  // Hilda inherits in 100, and Ivo is out of her reach. Her uncle Felix can leave it to him.
  expect find_plan(small_kingdom(3)) == some([100])
}

test "there's no plan for a beekeeper who has married abroad" {
  expect find_plan(Kingdom { ..small_kingdom(4), beekeeper: greta, first_day: years(69) }) is none
}
