// Applies the law to the family, to find who is in line for the throne.
import ./calendar { Day, years }
import ./family { Family, Id, Person }
import ./kinship { steps_between }
import ./law { Custom, Law, age_of_majority, age_of_retirement }

pub type Exit = abdicated | died

pub data Reign { key monarch: Id, began: Day, ended: Day, exit: Exit }

pub fn has_abdicated(past: [Reign], id: Id) -> Bool {
  past.any(reign => reign.monarch == id and reign.exit == :abdicated)
}

// Everything that the succession depends on.
pub data Court { family: read Family, law: Law, day: Day, monarch: Id, past: [Reign] }
  where family.has(monarch)

// Why someone isn't in line.
pub type Obstacle = unborn | dead | reigning | abdicated | abroad | too_distant | custom(Custom)

pub fn Court.obstacle(self, id: Id) -> Obstacle? {
  require @family.has(id)
  claim (result is none) == may_succeed(self, id)

  person = @family.people[id]
  if @day < person.born { return :unborn }
  if @day >= person.dies { return :dead }
  if id == @monarch { return :reigning }
  if has_abdicated(@past, id) { return :abdicated }
  if person.has_married_abroad(@day) { return :abroad }
  if @law.custom is some(custom) and @offends(custom, person) { return :custom(custom) }
  if @steps_to(id) > @law.reach { return :too_distant }
  none
}

pub fn Court.steps_to(self, id: Id) -> Int { steps_between(@family, @monarch, id) }

fn Court.offends(self, custom: Custom, person: Person) -> Bool {
  match custom {
    :no_children => person.age(@day) < age_of_majority
    :no_elders => person.age(@day) >= age_of_retirement
    :no_spouses => person.has_married(@day)
    :alternation => person.sex == @family.people[@monarch].sex
  }
}

// The lower rank comes first.
fn Court.rank(self, id: Id) -> Int {
  match @law.preference {
    :nearest => @steps_to(id)
    :eldest => id
    :youngest => -id
    :longest_nose => -@family.people[id].nose_mm
  }
}

// It goes through people, and not through branches, so that two routes can't make two places.
pub fn Court.line(self) -> List<Id> {
  claim every id in result { @family.has(id) and may_succeed(self, id) }
  claim every id in 0..@family.people.size {
    if may_succeed(self, id) { result.has(id) }
  }

  claim every later in 0..result.size {
    every earlier in 0..later { comes_before(self, result[earlier], result[later]) }
  }

  claim every later in 0..result.size {
    every earlier in 0..later { result[earlier] != result[later] }
  }

  @family.ids().filter(id => @obstacle(id) is none).sorted_by(id => (@rank(id), id))
}

pub fn Court.heir(self) -> Id? {
  claim is_lawful_heir(self, result)

  @line().first()
}

// Someone who is in line on these days, unless they've abdicated.
pub data Candidate { id: Id, from: Day, until: Day }

// This monarch's line on every day at once, for a search that can't afford to work out each day's.
pub fn Court.candidates(self) -> List<Candidate> {
  claim are_candidates(@family, @law, @monarch, result)

  @family.ids()
    .filter(id => @is_ever_in_line(id))
    .sorted_by(id => (@rank(id), id))
    .map(id => @candidate(id))
}

fn Court.is_ever_in_line(self, id: Id) -> Bool {
  id != @monarch
    and not (@law.custom == :alternation and @offends(:alternation, @family.people[id]))
    and @steps_to(id) <= @law.reach
}

fn Court.candidate(self, id: Id) -> Candidate {
  person = @family.people[id]
  var from = person.born, until = person.dies
  if @law.custom == :no_children { from += years(age_of_majority) }
  if @law.custom == :no_elders { until = min(until, person.born + years(age_of_retirement)) }
  if person.wedding is some(wedding)
      and (wedding.spouse is :foreigner(_) or @law.custom == :no_spouses) {
    until = min(until, wedding.day)
  }

  Candidate { id, from, until }
}

// Gives the heir on a day, and a later day until which that stays so, which is `limit` at most.
pub fn heir_among(candidates: [Candidate], barred: [Id], day: Day, limit: Day) -> (Id?, Day) {
  claim if day < limit { day < result.1 <= limit }
  claim every later in day..result.1 { first_among(candidates, barred, later) == result.0 }

  var until = limit
  for candidate in candidates {
    if candidate.until <= day or barred.has(candidate.id) { continue }
    if candidate.from <= day { return (candidate.id, min(until, candidate.until)) }
    until = min(until, candidate.from)
  }

  (none, until)
}

// The rest states the law's articles again, for the prover to hold the code above to. It calls
// none of that code's helpers except steps_between, whose answer is proved in kinship.stet.

pub spec fn is_lawful_heir(court: Court, heir: Id?) -> Bool {
  match heir {
    none => every id in 0..court.family.people.size { not may_succeed(court, id) }
    some(first) => 0 <= first < court.family.people.size
      and may_succeed(court, first)
      and every id in 0..court.family.people.size {
        if id != first and may_succeed(court, id) { comes_before(court, first, id) }
      }
  }
}

spec fn may_succeed(court: Court, id: Id) -> Bool {
  person = court.family.people[id]
  (is_married, is_abroad) = match person.wedding {
    some(wedding) if wedding.day <= court.day => (true, wedding.spouse is :foreigner(_))
    else => (false, false)
  }

  keeps_custom = match court.law.custom {
    none => true
    some(:no_children) => court.day - person.born >= 16 * 365
    some(:no_elders) => court.day - person.born < 50 * 365
    some(:no_spouses) => not is_married
    some(:alternation) => person.sex != court.family.people[court.monarch].sex
  }

  id != court.monarch
    and person.born <= court.day < person.dies
    and steps_between(court.family, court.monarch, id) <= court.law.reach
    and keeps_custom
    and not is_abroad
    and every reign in court.past { reign.monarch != id or reign.exit != :abdicated }
}

spec fn comes_before(court: Court, a: Id, b: Id) -> Bool {
  (first, second) = (court.family.people[a], court.family.people[b])
  is_elder = first.born < second.born
  steps_to_a = steps_between(court.family, court.monarch, a)
  steps_to_b = steps_between(court.family, court.monarch, b)
  match court.law.preference {
    :nearest => steps_to_a < steps_to_b or (steps_to_a == steps_to_b and is_elder)
    :eldest => is_elder
    :youngest => first.born > second.born
    :longest_nose =>
      first.nose_mm > second.nose_mm or (first.nose_mm == second.nose_mm and is_elder)
  }
}

// Everyone who could ever follow this monarch, on just the days that they could, in the law's
// order.
pub spec fn are_candidates(family: Family, law: Law, monarch: Id, candidates: [Candidate]) -> Bool {
  family.has(monarch)
    and (every candidate in candidates {
      family.has(candidate.id)
        and candidate.until <= family.people[candidate.id].dies
        and every day: Day {
          (candidate.from <= day < candidate.until)
            == may_succeed(Court { family, law, day, monarch, past: [] }, candidate.id)
        }
    })
    and (every id in 0..family.people.size {
      every day: Day {
        if may_succeed(Court { family, law, day, monarch, past: [] }, id) {
          any candidate in candidates { candidate.id == id }
        }
      }
    })
    and every later in 0..candidates.size {
      every earlier in 0..later {
        comes_before(
          Court { family, law, day: 0, monarch, past: [] },
          candidates[earlier].id,
          candidates[later].id,
        )
      }
    }
}

pub spec fn first_among(candidates: [Candidate], barred: [Id], day: Day) -> Id? {
  candidates.first_where(it => it.from <= day < it.until and not barred.has(it.id))?.id
}

pub proof fn the_first_candidate_is_the_heir(court: Court, candidates: [Candidate], barred: [Id]) {
  require are_candidates(court.family, court.law, court.monarch, candidates)
  require every id: Id { barred.has(id) == has_abdicated(court.past, id) }
  claim is_lawful_heir(court, first_among(candidates, barred, court.day))
}

// The law never leaves a choice, and takes no notice of when earlier reigns ended.
pub proof fn there_is_one_heir(a: Court, b: Court, heir_in_a: Id?, heir_in_b: Id?) {
  require identical(a.family, b.family) and a.law == b.law
  require a.day == b.day and a.monarch == b.monarch and a.past.size == b.past.size
  require every i in 0..a.past.size {
    a.past[i].monarch == b.past[i].monarch and a.past[i].exit == b.past[i].exit
  }

  require is_lawful_heir(a, heir_in_a) and is_lawful_heir(b, heir_in_b)
  claim heir_in_a == heir_in_b
}

// Whether this is the day of someone's birth, wedding or death, or of a birthday that a law names.
pub spec fn is_turning_point(person: Person, day: Day) -> Bool {
  day - person.born == 0
    or day - person.born == 16 * 365
    or day - person.born == 50 * 365
    or day == person.dies
    or (person.wedding is some(wedding) and day == wedding.day)
}

pub proof fn a_quiet_day_keeps_the_heir(yesterday: Court, today: Court, heir: Id?) {
  require identical(yesterday.family, today.family) and yesterday.law == today.law
  require yesterday.monarch == today.monarch and yesterday.past == today.past
  require yesterday.day + 1 == today.day and is_lawful_heir(yesterday, heir)
  require every person in today.family.people { not is_turning_point(person, today.day) }
  claim is_lawful_heir(today, heir)
}
