// How two members of a family are related by blood.
import ./family { Family, Id, Sex }

// Counts the steps from one person up to a shared ancestor and down to the other, by the shortest
// route. A parent is 1 step away, a sister 2, an uncle 3 and a first cousin 4.
pub fn steps_between(family: Family, a: Id, b: Id) -> Int {
  require family.has(a) and family.has(b)
  decreases a + b
  claim terminates
  claim never panics except ["deep recursion"]
  claim 0 <= result <= a + b

  if a == b { return 0 }

  // The younger can't be the elder's ancestor, so every route passes through the younger's parents.
  (elder, younger) = (min(a, b), max(a, b))
  match family.people[younger].parents {
    :unknown => panic("only the founder has no parents")
    :one(parent) => 1 + steps_between(family, elder, parent)
    :two(first, second) =>
      1 + min(steps_between(family, elder, first), steps_between(family, elder, second))
  }
}

spec fn descends(family: Family, person: Id, ancestor: Id, generations: Int) -> Bool {
  decreases max(generations, 0)
  claim if result and generations != 0 { generations > 0 and ancestor < person }

  if generations <= 0 { return generations == 0 and person == ancestor }
  if not family.has(person) { return false }
  match family.people[person].parents {
    :unknown => false
    :one(parent) => descends(family, parent, ancestor, generations - 1)
    :two(first, second) => descends(family, first, ancestor, generations - 1)
      or descends(family, second, ancestor, generations - 1)
  }
}

// Someone is an ancestor of both, and the generations up to them and down again make `steps`.
spec fn has_route(family: Family, a: Id, b: Id, steps: Int) -> Bool {
  any ancestor in 0..family.people.size {
    any up in 0..=steps {
      descends(family, a, ancestor, up) and descends(family, b, ancestor, steps - up)
    }
  }
}

// Nobody is brought within the law's reach by a route that isn't there. With no_route_is_shorter,
// this leaves steps_between only one possible answer.
pub proof fn the_route_is_real(family: Family, a: Id, b: Id) {
  require family.has(a) and family.has(b)
  decreases a + b
  claim has_route(family, a, b, steps_between(family, a, b))

  if a == b {
    prove descends(family, a, a, 0)
    return
  }

  (elder, younger) = (min(a, b), max(a, b))
  match family.people[younger].parents {
    :unknown => {}
    :one(parent) => the_route_is_real(family, elder, parent)
    :two(first, second) => {
      the_route_is_real(family, elder, first)
      the_route_is_real(family, elder, second)
    }
  }
}

// A second route can bring a relative nearer, but never push them further off.
pub proof fn no_route_is_shorter(family: Family, a: Id, b: Id, ancestor: Id, up: Int, down: Int) {
  require family.has(a) and family.has(b)
  require descends(family, a, ancestor, up) and descends(family, b, ancestor, down)
  decreases a + b
  claim steps_between(family, a, b) <= up + down

  if a == b { return }
  (elder, younger) = (min(a, b), max(a, b))
  (near, far) = if a < b { (up, down - 1) } else { (down, up - 1) }
  match family.people[younger].parents {
    :unknown => {}
    :one(parent) => no_route_is_shorter(family, elder, parent, ancestor, near, far)
    :two(first, second) => {
      parent = if descends(family, first, ancestor, far) { first } else { second }
      no_route_is_shorter(family, elder, parent, ancestor, near, far)
    }
  }
}

// A way to reach a relative: so many generations up, and then so many down.
data Route { up: Int, down: Int }

fn routes(family: Family, from: Id, to: Id) -> List<Route> {
  if from == to { return [Route { up: 0, down: 0 }] }

  parents = family.people[max(from, to)].parents.ids()
  if from > to {
    parents.flat_map(parent => routes(family, parent, to)).map(it => Route { ..it, up: it.up + 1 })
  } else {
    parents
      .flat_map(parent => routes(family, from, parent))
      .map(it => Route { ..it, down: it.down + 1 })
  }
}

// Says what `to` is to `from`, once for each route between them, with the shortest first.
pub fn relations(family: Family, from: Id, to: Id) -> List<Text> {
  routes(family, from, to)
    .sorted_by(route => route.up + route.down)
    .map(route => name_route(route, family.people[to].sex))
}

fn name_route(route: Route, sex: Sex) -> Text {
  match (route.up, route.down) {
    (0, 0) => "self"
    (0, down) => lineal_prefix(down) + sex.choose("daughter", "son")
    (up, 0) => lineal_prefix(up) + sex.choose("mother", "father")
    (1, 1) => sex.choose("sister", "brother")
    (1, down) => "great-".repeat(down - 2) + sex.choose("niece", "nephew")
    (up, 1) => "great-".repeat(up - 2) + sex.choose("aunt", "uncle")
    (up, down) => "{cousin_degree(min(up, down) - 1)} cousin{removal((up - down).abs())}"
  }
}

fn lineal_prefix(generations: Int) -> Text {
  if generations == 1 { "" } else { "great-".repeat(generations - 2) + "grand" }
}

table cousin_degree(degree: Int) -> Str {
  1    => "first"
  2    => "second"
  3    => "third"
  4    => "fourth"
  else => "distant"
}

table removal(generations: Int) -> Str {
  0    => ""
  1    => " once removed"
  2    => " twice removed"
  else => " far removed"
}
