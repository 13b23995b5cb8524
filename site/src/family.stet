// A royal family, with every life written out from birth to death. Nothing that the player does
// changes it, so the family on any day is just a matter of comparing dates.
import ./calendar { Day, days_a_year }

// A person's place in the order of birth. The founder is 0.
pub type Id = Int

pub type Sex = female | male

pub fn Sex.choose(self, for_her: Str, for_him: Str) -> Text {
  if self == :female { for_her } else { for_him }
}

// A consort from outside the family has no claim, and so isn't a Person.
pub type Spouse = commoner(trade: Text) | foreigner(country: Text) | relative(id: Id)

pub data Wedding { day: Day, spouse: Spouse }

// The parents who are of royal blood. A child of two has two routes to each relative.
pub type Parents = unknown | one(Id) | two(Id, Id)

pub fn Parents.ids(self) -> List<Id> {
  match self {
    :unknown => []
    :one(parent) => [parent]
    :two(first, second) => [first, second]
  }
}

pub data Person {
  name: Text,
  sex: Sex,
  parents: Parents,
  born: Day,
  dies: Day,
  wedding: Wedding? = none,
  nose_mm: Int = 50,
}

pub fn Person.is_alive(self, day: Day) -> Bool { @born <= day < @dies }

pub fn Person.age(self, day: Day) -> Int { (day - @born) / days_a_year }

pub fn Person.has_married(self, day: Day) -> Bool {
  @wedding is some(wedding) and wedding.day <= day
}

pub fn Person.has_married_abroad(self, day: Day) -> Bool {
  @wedding is some(wedding) and wedding.day <= day and wedding.spouse is :foreigner(_)
}

// Only the founder has no parents, and nobody is their own ancestor.
pub fn are_earlier(parents: Parents, child: Id) -> Bool {
  match parents {
    :unknown => child == 0
    :one(parent) => 0 <= parent < child
    :two(first, second) => 0 <= first < child and 0 <= second < child
  }
}

pub type Family { pub readonly people: List<Person> }
  claim every id, person in @people { are_earlier(person.parents, id) }
  // No two share a birthday, so "the elder" settles every tie.
  claim every younger in 0..@people.size {
    every elder in 0..younger { @people[elder].born < @people[younger].born }
  }

pub fn Family.new() -> Family { Family { people: [] } }

pub fn Family.ids(self) -> List<Id> { List.filled_by(@people.size, id => id) }

pub fn Family.has(self, id: Id) -> Bool { 0 <= id < @people.size }

pub fn Family.add(edit self, take child: Person) {
  require are_earlier(child.parents, @people.size)
  require @people.is_empty() or @people[@people.size - 1].born < child.born

  @people.push(child)
}

pub fn Family.set_wedding(edit self, id: Id, take wedding: Wedding) {
  @people[id].wedding = wedding
}

pub fn Family.set_death(edit self, id: Id, day: Day) { @people[id].dies = day }

// As in "Dora and Edgar". This is none for the founder.
pub fn Family.name_parents(self, child: Person) -> Text? {
  if child.parents == :unknown { return none }
  child.parents.ids().map(id => @people[id].name).join(" and ")
}

// The founder's generation is 0.
pub fn Family.generation(self, id: Id) -> Int {
  match @people[id].parents {
    :unknown => 0
    :one(parent) | :two(parent, _) => @generation(parent) + 1
  }
}
