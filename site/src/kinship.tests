import ./fixtures { ada, bruno, clara, dora, edgar, felix, greta, hilda, ivo, small_family }
import ./model

test "steps are counted through the nearest shared ancestor" {
  family = small_family()
  expect family.ids().map(id => steps_between(family, felix, id)) == [2, 1, 3, 2, 4, 0, 4, 3, 1]
}

test "having a child together brings two cousins no nearer in blood" {
  expect steps_between(small_family(), dora, edgar) == 4
}

test "the steps are those of the shortest route, from either end" {
  family = small_family()
  (a, b) = (each(0..9), each(0..9))
  expect routes(family, b, a).map(route => route.up + route.down).min()
    == steps_between(family, a, b)
}

test "in any family, the steps and the nearest relation are by the shortest route" (seed: u32) {
  family = fixtures.tangled_family(seed)
  for a in family.ids() {
    for b in family.ids() {
      shortest = model.steps(family, a, b)
      expect steps_between(family, a, b) == shortest
      expect routes(family, a, b).map(route => route.up + route.down).min() == shortest
    }
  }
}

test "relatives have their usual names" {
  family = small_family()
  expect relations(family, ivo, ada) == ["great-grandmother"]
  expect relations(family, bruno, ivo) == ["grandson"]
  expect relations(family, dora, felix) == ["brother"]
  expect relations(family, dora, ivo) == ["nephew"]
  expect relations(family, ivo, clara) == ["great-aunt"]
  expect relations(family, ivo, greta) == ["first cousin once removed"]
}

test "a child of cousins is related by two routes" {
  family = small_family()
  expect relations(family, greta, hilda) == ["niece", "first cousin once removed"]
  expect relations(family, ivo, hilda) == ["first cousin", "second cousin"]
}
