// The law's articles stated again, for the prover to hold succession.stet to. None of this runs. It
// calls none of that code's helpers except steps_between, whose answer is proved in kinship.stet.
import ./calendar { Day }
import ./family { Family, Id }
import ./kinship { steps_between }
import ./law { Law }
import ./succession { Candidate, Court }

pub spec fn is_lawful_heir(court: Court, heir: Id?) -> Bool {
  match heir {
    none => every id in 0..court.family.people.size { not may_succeed(court, id) }
    some(first) => 0 <= first < court.family.people.size
      and may_succeed(court, first)
      and every id in 0..court.family.people.size {
        if id != first and may_succeed(court, id) { comes_before(court, first, id) }
      }
  }
}

pub spec fn may_succeed(court: Court, id: Id) -> Bool {
  person = court.family.people[id]
  (is_married, is_abroad) = match person.wedding {
    some(wedding) if wedding.day <= court.day => (true, wedding.spouse is :foreigner(_))
    else => (false, false)
  }

  keeps_custom = match court.law.custom {
    none => true
    some(:no_children) => court.day - person.born >= 16 * 365
    some(:no_elders) => court.day - person.born < 50 * 365
    some(:no_spouses) => not is_married
    some(:alternation) => person.sex != court.family.people[court.monarch].sex
  }

  id != court.monarch
    and person.born <= court.day < person.dies
    and steps_between(court.family, court.monarch, id) <= court.law.reach
    and keeps_custom
    and not is_abroad
    and every reign in court.past { reign.monarch != id or reign.exit != :abdicated }
}

pub spec fn comes_before(court: Court, a: Id, b: Id) -> Bool {
  (first, second) = (court.family.people[a], court.family.people[b])
  is_elder = first.born < second.born
  steps_to_a = steps_between(court.family, court.monarch, a)
  steps_to_b = steps_between(court.family, court.monarch, b)
  match court.law.preference {
    :nearest => steps_to_a < steps_to_b or (steps_to_a == steps_to_b and is_elder)
    :eldest => is_elder
    :youngest => first.born > second.born
    :longest_nose =>
      first.nose_mm > second.nose_mm or (first.nose_mm == second.nose_mm and is_elder)
  }
}

// Everyone who could ever follow this monarch, on just the days that they could, in the law's
// order.
pub spec fn are_candidates(family: Family, law: Law, monarch: Id, candidates: [Candidate]) -> Bool {
  family.has(monarch)
    and (every candidate in candidates {
      family.has(candidate.id)
        and candidate.until <= family.people[candidate.id].dies
        and every day: Day {
          (candidate.from <= day < candidate.until)
            == may_succeed(Court { family, law, day, monarch, past: [] }, candidate.id)
        }
    })
    and (every id in 0..family.people.size {
      every day: Day {
        if may_succeed(Court { family, law, day, monarch, past: [] }, id) {
          any candidate in candidates { candidate.id == id }
        }
      }
    })
    and every later in 0..candidates.size {
      every earlier in 0..later {
        comes_before(
          Court { family, law, day: 0, monarch, past: [] },
          candidates[earlier].id,
          candidates[later].id,
        )
      }
    }
}

pub spec fn first_among(candidates: [Candidate], barred: [Id], day: Day) -> Id? {
  candidates.first_where(it => it.from <= day < it.until and not barred.has(it.id))?.id
}
