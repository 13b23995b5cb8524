// A small family to work answers out on by hand. Dora marries her first cousin Edgar, so their
// daughter Hilda is related to everyone by two routes.
//
//              Ada
//         ┌─────┴──────┐
//       Bruno        Clara
//     ┌───┴───┐    ┌───┴───┐
//   Felix   Dora = Edgar  Greta
//     │         │
//    Ivo      Hilda
import random { Rng }
import ./calendar { Day, years }
import ./family { Family, Parents, Person, Sex, Spouse, Wedding }
import ./law { Custom, Law, Preference }
import ./realm { Kingdom, Realm }

pub const ada = 0
pub const bruno = 1
pub const clara = 2
pub const dora = 3
pub const edgar = 4
pub const felix = 5
pub const greta = 6
pub const hilda = 7
pub const ivo = 8

fn life(name: Str, sex: Sex, parents: Parents, born: Int, dies: Int, nose_mm: Int) -> Person {
  Person { name, sex, parents, born: years(born), dies: years(dies), nose_mm }
}

fn wed(person: Person, year: Int, spouse: Spouse) -> Person {
  Person { ..person, wedding: Wedding { day: years(year), spouse } }
}

pub fn small_family() -> Family {
  var family = Family()
  family.add(wed(life("Ada", :female, :unknown, 0, 70, 50), 19, :commoner("a baker")))
  family.add(wed(life("Bruno", :male, :one(ada), 20, 80, 40), 39, :commoner("a juggler")))
  family.add(wed(life("Clara", :female, :one(ada), 22, 90, 60), 41, :commoner("a poet")))
  family.add(wed(life("Dora", :female, :one(bruno), 40, 100, 45), 62, :relative(edgar)))
  family.add(wed(life("Edgar", :male, :one(clara), 42, 100, 70), 62, :relative(dora)))
  family.add(wed(life("Felix", :male, :one(bruno), 44, 110, 60), 64, :commoner("a miller")))
  family.add(wed(life("Greta", :female, :one(clara), 46, 120, 55), 68, :foreigner("Ostrava")))
  family.add(life("Hilda", :female, :two(dora, edgar), 65, 130, 65))
  family.add(life("Ivo", :male, :one(felix), 67, 140, 35))
  family
}

// Clara reigns in year 66, and her great-nephew Ivo, who is born in 67, is to keep the bees.
pub fn small_kingdom(reach: Int) -> Kingdom {
  Kingdom {
    name: "Testonia",
    law: Law { reach, preference: :nearest },
    family: small_family(),
    first_day: years(66),
    first_monarch: clara,
    beekeeper: ivo,
    seals: 8,
  }
}

// A family that's odder than any that the game grows. Any two relatives may share a child, noses
// often tie, and events crowd onto the same few days, which include the first and last of a year.
pub fn tangled_family(seed: Int) -> Family {
  var rng = random.new(seed), family = Family(), year = 0
  for id in 0..rng.between(2, 15) {
    year += rng.between(1, 5)
    parents: Parents = match id {
      0 => :unknown
      _ if rng.chance(0.4) => :two(rng.below(id), rng.below(id))
      else => :one(rng.below(id))
    }

    spouse: Spouse = if rng.chance(0.4) { :foreigner("Ostrava") } else { :commoner("a baker") }
    wedding = Wedding { day: crowded_day(edit rng, year + rng.between(15, 45)), spouse }
    family.add(Person {
      name: "No. {id}",
      sex: if rng.chance(0.5) { :female } else { :male },
      parents,
      born: crowded_day(edit rng, year),
      dies: crowded_day(edit rng, year + rng.between(30, 60)),
      wedding: if rng.chance(0.6) { wedding } else { none },
      nose_mm: rng.between(40, 44),
    })
  }

  family
}

// A tangled family under any law. Play starts at someone's birth, so it may be late in a year.
pub fn tangled_kingdom(seed: Int) -> Kingdom {
  var rng = random.stream(seed, 1)
  family = tangled_family(seed)
  first_monarch = rng.below(family.people.size)
  Kingdom {
    name: "Testonia",
    law: Law {
      reach: rng.between(1, 5),
      preference: Preference.all[rng.below(Preference.all.size)],
      custom: if rng.chance(0.7) { rng.choice(Custom.all) } else { none },
    },
    first_day: family.people[first_monarch].born,
    first_monarch,
    beekeeper: rng.below(family.people.size),
    seals: rng.between(1, 6),
    family,
  }
}

fn crowded_day(edit rng: Rng, year: Int) -> Day { years(year) + [0, 180, 364][rng.below(3)] }

// A day in this year or one of the next few that's on, just before or just after one of those on
// which a tangled family's events fall. It may be before today.
pub fn day_near_an_event(edit rng: Rng, today: Day, within_years: Int) -> Day {
  years(today / 365 + rng.below(within_years)) + [0, 1, 179, 180, 363, 364][rng.below(6)]
}

// Tries each press on each of these days of its year, whichever days the other presses are on.
pub fn always_wins(realm: Realm, plan: [Int], days_of_year: [Int]) -> Bool {
  year = plan.first() else {
    var waited = copy realm
    waited.advance_to(realm.kingdom.last_day())
    return waited.outcome() == :crowned
  }

  days_of_year.all(day => {
    var pressed = copy realm
    pressed.advance_to(years(year) + day)
    pressed.abdicate()
    always_wins(pressed, plan[1..], days_of_year)
  })
}
