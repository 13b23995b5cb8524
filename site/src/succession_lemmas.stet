// Facts about the law that the proofs of hope and of the astrologer's plan rest on. None of this
// runs.
import ./calendar { Day }
import ./family { Id, Person }
import ./succession { Candidate, Court, has_abdicated }
import ./succession_spec { are_candidates, first_among, is_lawful_heir }

// The law never leaves a choice, and takes no notice of when earlier reigns ended.
pub proof fn there_is_one_heir(a: Court, b: Court, heir_in_a: Id?, heir_in_b: Id?) {
  require identical(a.family, b.family) and a.law == b.law
  require a.day == b.day and a.monarch == b.monarch and a.past.size == b.past.size
  require every i in 0..a.past.size {
    a.past[i].monarch == b.past[i].monarch and a.past[i].exit == b.past[i].exit
  }

  require is_lawful_heir(a, heir_in_a) and is_lawful_heir(b, heir_in_b)
  claim heir_in_a == heir_in_b
}

// This lets the search for hope read each heir from a list of candidates.
pub proof fn the_first_candidate_is_the_heir(court: Court, candidates: [Candidate], barred: [Id]) {
  require are_candidates(court.family, court.law, court.monarch, candidates)
  require every id: Id { barred.has(id) == has_abdicated(court.past, id) }
  claim is_lawful_heir(court, first_among(candidates, barred, court.day))
}

// Whether this is the day of someone's birth, wedding or death, or of a birthday that a law names.
pub spec fn is_turning_point(person: Person, day: Day) -> Bool {
  day - person.born == 0
    or day - person.born == 16 * 365
    or day - person.born == 50 * 365
    or day == person.dies
    or (person.wedding is some(wedding) and day == wedding.day)
}

// This lets the astrologer skip the days between turning points.
pub proof fn a_quiet_day_keeps_the_heir(yesterday: Court, today: Court, heir: Id?) {
  require identical(yesterday.family, today.family) and yesterday.law == today.law
  require yesterday.monarch == today.monarch and yesterday.past == today.past
  require yesterday.day + 1 == today.day and is_lawful_heir(yesterday, heir)
  require every person in today.family.people { not is_turning_point(person, today.day) }
  claim is_lawful_heir(today, heir)
}
