const any_law = Law { reach: 4, preference: :nearest }

fn found(seed: Int) -> Kingdom? { found_kingdom("Testonia", any_law, 5, seed) }

test "many seeds give a kingdom, and most of those are tangled" {
  kingdoms = List.filled_by(40, seed => seed).filter_map(found)
  tangled = kingdoms.count(it => it.family.people.any(person => person.parents is :two(_, _)))
  expect kingdoms.size >= 10 and tangled * 2 > kingdoms.size
}

test "the beekeeper is a distant, single adult who lives until the game's last day" {
  kingdom = found(each(0..40)) else return
  beekeeper = kingdom.family.people[kingdom.beekeeper]
  expect steps_between(kingdom.family, kingdom.first_monarch, kingdom.beekeeper) >= 6
  expect beekeeper.wedding is none and beekeeper.age(kingdom.first_day) >= 18
  expect kingdom.last_day() == kingdom.first_day + years(40)
}

test "only living adults marry, and never anyone nearer than a first cousin" {
  family = (found(each(0..40)) else return).family
  for id, person in family.people {
    wedding = person.wedding else continue
    expect person.is_alive(wedding.day) and person.age(wedding.day) >= 18
    :relative(cousin) = wedding.spouse else continue
    expect family.people[cousin].wedding == Wedding { day: wedding.day, spouse: :relative(id) }
    expect steps_between(family, id, cousin) >= 4
  }
}

test "each child has a name of its own, and living parents who married at home" {
  family = (found(each(0..40)) else return).family
  expect Set.of(family.people.map(person => person.name)).size == family.people.size
  for child in family.people {
    if child.parents is :two(a, b) { expect family.people[a].sex != family.people[b].sex }
    for id in child.parents.ids() {
      parent = family.people[id]
      expect parent.is_alive(child.born) and parent.has_married(child.born)
      expect not parent.has_married_abroad(child.born)
    }
  }
}
