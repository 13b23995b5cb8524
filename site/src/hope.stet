// Whether a game can still be won, by presses however quick. The astrologer is no judge of that,
// since a plan only presses once a year.
import ./calendar { Day }
import ./family { Id }
import ./realm { Kingdom, Realm, court_of }
import ./succession { Candidate, Reign, heir_among }

// All that hope depends on, apart from the kingdom and the day. It stays the same through a reign.
pub data Standing { monarch: Id?, barred: List<Id>, since: Day }

pub fn Standing.new(realm: Realm) -> Standing {
  Standing { monarch: realm.monarch, barred: barred_in(realm.past), since: realm.crowned_on() }
}

// The standing just after so many reigns had ended.
pub fn Standing.after(realm: Realm, ended: Int) -> Standing {
  reign = realm.past.get(ended) else return Standing(realm)
  Standing { monarch: reign.monarch, barred: barred_in(realm.past[..ended]), since: reign.began }
}

fn barred_in(past: [Reign]) -> List<Id> {
  past.filter(reign => reign.exit == :abdicated).map(reign => reign.monarch)
}

// It knows who could ever follow each monarch.
pub type Oracle { kingdom: Kingdom, candidates: List<List<Candidate>> }

pub fn Oracle.new(kingdom: Kingdom) -> Oracle {
  candidates = List.filled_by(
    kingdom.family.people.size,
    monarch => court_of(kingdom, kingdom.first_day, monarch, []).candidates(),
  )
  Oracle { kingdom, candidates }
}

pub fn Oracle.has_hope(self, realm: Realm) -> Bool { realm.day < @hope_ends(Standing(realm)) }

// A reign has hope on the days before this one. So the search is needed only once in each.
pub fn Oracle.hope_ends(self, standing: Standing) -> Day {
  monarch = standing.monarch else return standing.since
  if monarch == @kingdom.beekeeper { return standing.since }
  @too_late(monarch, standing.barred, standing.since)
}

// The first day, from `since` on, when the crown can no longer get from here to the beekeeper.
fn Oracle.too_late(self, monarch: Id, barred: [Id], since: Day) -> Day {
  end = min(@kingdom.family.people[monarch].dies, @kingdom.last_day())
  if monarch == @kingdom.beekeeper or @death_would_do(monarch, barred) { return end }
  if barred.size >= @kingdom.seals { return since }

  // One search covers all the days on which an abdication would crown the same heir.
  then_barred = barred + [monarch]
  var too_late = since, day = since
  while day < end {
    (heir, until) = heir_among(@candidates[monarch], barred, day, end)
    if heir is some(id) {
      too_late_for_heir = @too_late(id, then_barred, day)
      if too_late_for_heir > day { too_late = min(too_late_for_heir, until) }
    }

    day = until
  }

  too_late
}

// Whether the game can be won after leaving this monarch to die in office.
fn Oracle.death_would_do(self, monarch: Id, barred: [Id]) -> Bool {
  (dies, last_day) = (@kingdom.family.people[monarch].dies, @kingdom.last_day())
  dies < last_day
    and heir_among(@candidates[monarch], barred, dies, last_day).0 is some(heir)
    and @too_late(heir, barred, dies) > dies
}
