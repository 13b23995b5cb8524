// Grows a royal family from a seed, a year at a time.
import random { Rng }
import ./calendar { Day, days_a_year, years }
import ./family { Family, Id, Parents, Person, Sex, Spouse, Wedding }
import ./kinship { steps_between }
import ./law { Law }
import ./names
import ./realm { Kingdom }

// These limits keep the whole tree on one screen.
pub const generations = 6
pub const most_in_a_generation = 14
const most_people = 58

const most_years_before_play = 120
const years_of_play = 40

// The beekeeper starts at least this far from the throne, which is as far as a second cousin.
const distant_steps = 6
const first_cousin_steps = 4

// This is none if the family that grows has no distant cousin to keep the bees.
pub fn found_kingdom(name: Str, law: Law, seals: Size, seed: Int) -> Kingdom? {
  var nursery = Nursery { rng: random.new(seed) }
  founding_year = nursery.rng.between(1100, 1500)
  nursery.deliver(:unknown, founding_year)

  var first_year = founding_year
  while nursery.distant_pairs(years(first_year)).is_empty() {
    if first_year == founding_year + most_years_before_play { return none }
    nursery.live_through(first_year)
    first_year += 1
  }

  first_day = years(first_year)
  (first_monarch, beekeeper) = try nursery.rng.choice(nursery.distant_pairs(first_day))
  nursery.beekeeper = beekeeper
  nursery.family.set_death(beekeeper, first_day + years(years_of_play))
  for year in first_year..first_year + years_of_play { nursery.live_through(year) }
  Kingdom { name, law, family: nursery.family, first_day, first_monarch, beekeeper, seals }
}

type Nursery { rng: Rng, family: Family = Family(), beekeeper: Id? = none }

// Each adult who could be the first monarch, with each cousin who could then be the beekeeper.
fn Nursery.distant_pairs(self, day: Day) -> List<(Id, Id)> {
  var pairs = List<(Id, Id)>()
  for monarch, person in @family.people {
    if not person.is_alive(day) or person.age(day) < 18 or person.has_married_abroad(day) {
      continue
    }

    for cousin in @family.ids() {
      if @is_free_to_marry(cousin, day)
          and steps_between(@family, monarch, cousin) >= distant_steps {
        pairs.push((monarch, cousin))
      }
    }
  }

  pairs
}

fn Nursery.live_through(edit self, year: Int) {
  for id in 0..@family.people.size {
    day = years(year) + @rng.below(days_a_year)
    if @is_free_to_marry(id, day) and @rng.chance(0.3) { @marry(id, day) }
    if @expectant_parents(id, year) is some(parents) and @rng.chance(@fertility(id)) {
      @deliver(parents, year)
    }
  }
}

// The beekeeper is married to the bees.
fn Nursery.is_free_to_marry(self, id: Id, day: Day) -> Bool {
  person = @family.people[id]
  id != @beekeeper
    and person.wedding is none
    and person.is_alive(day)
    and 18 <= person.age(day) <= 60
}

fn Nursery.marry(edit self, id: Id, day: Day) {
  spouse = @choose_spouse(id, day)
  if spouse is :relative(cousin) {
    @family.set_wedding(cousin, Wedding { day, spouse: :relative(id) })
  }

  @family.set_wedding(id, Wedding { day, spouse })
}

fn Nursery.choose_spouse(edit self, id: Id, day: Day) -> Spouse {
  generation = @family.generation(id)
  cousins = @family.ids().filter(other => {
    @is_free_to_marry(other, day)
      and @family.generation(other) == generation
      and @family.people[other].sex != @family.people[id].sex
      and steps_between(@family, id, other) >= first_cousin_steps
  })

  if @rng.chance(0.35) and @rng.choice(cousins) is some(cousin) { return :relative(cousin) }
  if generation >= 2 and @rng.chance(0.4) {
    return :foreigner(names.pick(edit @rng, names.countries))
  }

  :commoner(names.pick(edit @rng, names.trades))
}

// Gives the parents of the child that this person could have this year, if there could be one.
fn Nursery.expectant_parents(self, id: Id, year: Int) -> Parents? {
  wedding = try @family.people[id].wedding
  parents: Parents = match wedding.spouse {
    :commoner(_) => :one(id)
    :relative(cousin) if id < cousin => :two(id, cousin)
    else => return none
  }

  are_able = parents.ids().all(parent => {
    person = @family.people[parent]
    person.is_alive(years(year + 2)) and person.age(years(year)) < 44
  })

  if are_able and wedding.day < years(year) and @has_room_below(id) { parents } else { none }
}

fn Nursery.has_room_below(self, parent: Id) -> Bool {
  generation = @family.generation(parent) + 1
  peers = @family.ids().count(id => @family.generation(id) == generation)
  generation < generations and peers < most_in_a_generation and @family.people.size < most_people
}

// Each child makes another less likely, so that one branch doesn't crowd out the rest.
fn Nursery.fertility(self, parent: Id) -> F64 {
  match @family.people.count(person => person.parents.ids().has(parent)) {
    0 => 0.5
    1 => 0.25
    2 => if @family.generation(parent) < 2 { 0.08 } else { 0.05 }
    else => 0.0
  }
}

fn Nursery.deliver(edit self, parents: Parents, year: Int) {
  sex: Sex = if @rng.chance(0.5) { :female } else { :male }
  unused = names.given_names(sex).filter(name => @family.people.all(person => person.name != name))
  last_birth = @family.people.last()?.born else 0
  born = max(years(year) + @rng.below(days_a_year), last_birth + 1)
  lifespan = if @family.people.size > 4 and @rng.chance(0.25) {
    @rng.between(24, 55)
  } else {
    @rng.between(52, 88)
  }

  dies = born + years(lifespan) + @rng.below(days_a_year)
  name = names.pick(edit @rng, unused)
  nose_mm = @rng.between(30, 99)
  @family.add(Person { name, sex, parents, born, dies, nose_mm })
}
