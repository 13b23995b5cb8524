// A slow, plain version of the rules, to compare the game with. It mustn't call the game's own
// functions, or one mistake would be in both.
import ./family { Family, Id }

// Tries every ancestor whom the two share.
pub fn steps(family: Family, a: Id, b: Id) -> Int {
  var lengths = List<Int>()
  for (ancestor, up) in ancestry(family, a) {
    for (other, down) in ancestry(family, b) {
      if other == ancestor { lengths.push(up + down) }
    }
  }

  lengths.min() else panic("everyone descends from the founder")
}

// Someone and all their ancestors, each with how many generations up it is, once for each route.
fn ancestry(family: Family, id: Id, up: Int = 0) -> List<(Id, Int)> {
  var found: List<(Id, Int)> = [(id, up)]
  match family.people[id].parents {
    :unknown => {}
    :one(parent) => found += ancestry(family, parent, up: up + 1)
    :two(first, second) =>
      found += ancestry(family, first, up: up + 1) + ancestry(family, second, up: up + 1)
  }

  found
}
