// The kingdoms that can be played: six that were picked by hand, and any number of invented ones.
import random
import ./astrologer { find_plan }
import ./calendar { days_a_year }
import ./genealogy { found_kingdom }
import ./law { Custom, Law, Preference }
import ./names
import ./realm { Kingdom, Realm }

// The seeds were chosen for their openings, so any change to how families grow needs new ones.
pub table Land | title: Str    | seals: Size | seed: Int {
  mellifera    | "Mellifera"   | 6           | 96574
  proboscia    | "Proboscia"   | 5           | 7683
  cradlemark   | "Cradlemark"  | 5           | 43348
  spinstria    | "Spinstria"   | 5           | 62576
  vice_versa   | "Vice-Versa"  | 6           | 90990
  high_muddle  | "High Muddle" | 3           | 7563
}

table law_of(land: Land) -> Law {
  :mellifera   => Law { reach: 4, preference: :nearest }
  :proboscia   => Law { reach: 4, preference: :longest_nose, custom: :no_elders }
  :cradlemark  => Law { reach: 4, preference: :youngest }
  :spinstria   => Law { reach: 4, preference: :eldest, custom: :no_spouses }
  :vice_versa  => Law { reach: 3, preference: :youngest, custom: :alternation }
  :high_muddle => Law { reach: 4, preference: :youngest, custom: :no_children }
}

pub fn Land.kingdom(self) -> Kingdom {
  found_kingdom(@title, law_of(self), @seals, @seed) else panic("each land's seed is tested")
}

pub fn Land.next(self) -> Land? { Land.all.get(Int(self) + 1) }

// Tries laws and families until they make a game that's worth playing.
pub fn invent_kingdom(seed: Int) -> Kingdom {
  var rng = random.new(seed)
  name = "{names.pick(edit rng, names.regions)} {names.pick(edit rng, names.realms)}"
  loop {
    preference = Preference.all[rng.below(Preference.all.size)]
    custom = if rng.chance(0.7) { rng.choice(Custom.all) } else { none }
    kingdom =
      found_kingdom(name, Law { reach: 4, preference, custom }, 5, rng.below(1 << 30)) else continue
    if is_worth_playing(kingdom) { return kingdom }
  }
}

// A few years have to start with an opening, though none of the first four, and the astrologer has
// to need more than one press.
fn is_worth_playing(kingdom: Kingdom) -> Bool {
  openings = years_with_openings(kingdom)
  2 <= openings.size <= 12
    and openings[0] >= 4
    and find_plan(kingdom) is some(plan)
    and plan.size >= 2
}

// The years, counted from 0, that start with an opening for a player who has done nothing so far.
fn years_with_openings(kingdom: Kingdom) -> List<Int> {
  var realm = Realm(kingdom), openings = List<Int>()
  while not realm.is_over() {
    if realm.forecast().has(kingdom.beekeeper) {
      openings.push((realm.day - kingdom.first_day) / days_a_year)
    }

    realm.advance_to(realm.day + days_a_year)
  }

  openings
}
