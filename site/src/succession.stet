// Applies the law to the family, to find who is in line for the throne. The claims hold it to a
// second copy of the law, in succession_spec.stet.
import ./calendar { Day, years }
import ./family { Family, Id, Person }
import ./kinship { steps_between }
import ./law { Custom, Law, age_of_majority, age_of_retirement }
import ./succession_spec { are_candidates, comes_before, first_among, is_lawful_heir, may_succeed }

pub type Exit = abdicated | died

pub data Reign { key monarch: Id, began: Day, ended: Day, exit: Exit }

pub fn has_abdicated(past: [Reign], id: Id) -> Bool {
  past.any(reign => reign.monarch == id and reign.exit == :abdicated)
}

// Everything that the succession depends on.
pub data Court { family: read Family, law: Law, day: Day, monarch: Id, past: [Reign] }
  where family.has(monarch)

// Why someone isn't in line.
pub type Obstacle = unborn | dead | reigning | abdicated | abroad | too_distant | custom(Custom)

pub fn Court.obstacle(self, id: Id) -> Obstacle? {
  require @family.has(id)
  claim (result is none) == may_succeed(self, id)

  person = @family.people[id]
  if @day < person.born { return :unborn }
  if @day >= person.dies { return :dead }
  if id == @monarch { return :reigning }
  if has_abdicated(@past, id) { return :abdicated }
  if person.has_married_abroad(@day) { return :abroad }
  if @law.custom is some(custom) and @offends(custom, person) { return :custom(custom) }
  if @steps_to(id) > @law.reach { return :too_distant }
  none
}

pub fn Court.steps_to(self, id: Id) -> Int { steps_between(@family, @monarch, id) }

fn Court.offends(self, custom: Custom, person: Person) -> Bool {
  match custom {
    :no_children => person.age(@day) < age_of_majority
    :no_elders => person.age(@day) >= age_of_retirement
    :no_spouses => person.has_married(@day)
    :alternation => person.sex == @family.people[@monarch].sex
  }
}

// The lower rank comes first.
fn Court.rank(self, id: Id) -> Int {
  match @law.preference {
    :nearest => @steps_to(id)
    :eldest => id
    :youngest => -id
    :longest_nose => -@family.people[id].nose_mm
  }
}

// It goes through people, and not through branches, so that two routes can't make two places.
pub fn Court.line(self) -> List<Id> {
  claim every id in result { @family.has(id) and may_succeed(self, id) }
  claim every id in 0..@family.people.size {
    if may_succeed(self, id) { result.has(id) }
  }

  claim every later in 0..result.size {
    every earlier in 0..later { comes_before(self, result[earlier], result[later]) }
  }

  claim every later in 0..result.size {
    every earlier in 0..later { result[earlier] != result[later] }
  }

  @family.ids().filter(id => @obstacle(id) is none).sorted_by(id => (@rank(id), id))
}

pub fn Court.heir(self) -> Id? {
  claim is_lawful_heir(self, result)

  @line().first()
}

// Someone who is in line on these days, unless they've abdicated.
pub data Candidate { id: Id, from: Day, until: Day }

// This monarch's line on every day at once, for a search that can't afford to work out each day's.
pub fn Court.candidates(self) -> List<Candidate> {
  claim are_candidates(@family, @law, @monarch, result)

  @family.ids()
    .filter(id => @is_ever_in_line(id))
    .sorted_by(id => (@rank(id), id))
    .map(id => @candidate(id))
}

fn Court.is_ever_in_line(self, id: Id) -> Bool {
  id != @monarch
    and not (@law.custom == :alternation and @offends(:alternation, @family.people[id]))
    and @steps_to(id) <= @law.reach
}

fn Court.candidate(self, id: Id) -> Candidate {
  person = @family.people[id]
  var from = person.born, until = person.dies
  if @law.custom == :no_children { from += years(age_of_majority) }
  if @law.custom == :no_elders { until = min(until, person.born + years(age_of_retirement)) }
  if person.wedding is some(wedding)
      and (wedding.spouse is :foreigner(_) or @law.custom == :no_spouses) {
    until = min(until, wedding.day)
  }

  Candidate { id, from, until }
}

// Gives the heir on a day, and a later day until which that stays so, which is `limit` at most.
pub fn heir_among(candidates: [Candidate], barred: [Id], day: Day, limit: Day) -> (Id?, Day) {
  claim if day < limit { day < result.1 <= limit }
  claim every later in day..result.1 { first_among(candidates, barred, later) == result.0 }

  var until = limit
  for candidate in candidates {
    if candidate.until <= day or barred.has(candidate.id) { continue }
    if candidate.from <= day { return (candidate.id, min(until, candidate.until)) }
    until = min(until, candidate.from)
  }

  (none, until)
}
