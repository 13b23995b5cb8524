// Searches for a way to win that a person could follow: a few years, with one abdication at any
// time in each. A quicker hand may do better, by using an opening that lasts less than a year.
import ./calendar { Day, year_of, years }
import ./family { Family, Id }
import ./law { age_of_majority, age_of_retirement }
import ./realm { Kingdom, Realm }

data Future { realm: Realm, plan: List<Int> }

// Gives the years in which to abdicate, or none if it finds no way. Shorter plans are tried first.
pub fn find_plan(kingdom: Kingdom) -> List<Int>? {
  var search = Search { eventful_days: eventful_days(kingdom.family) }
  var futures = Deque<Future>()
  futures.push_back(Future { realm: Realm(kingdom), plan: [] })
  while futures.pop_front() is some(future) {
    if wins_by_waiting(future.realm) { return future.plan }
    for next in search.branch(future) { futures.push_back(next) }
  }

  none
}

fn wins_by_waiting(take realm: Realm) -> Bool {
  realm.advance_to(realm.kingdom.last_day())
  realm.outcome() == :crowned
}

// The days on which the heir could change by itself.
fn eventful_days(family: Family) -> List<Day> {
  var days = List<Day>()
  for person in family.people {
    days.extend([0, age_of_majority, age_of_retirement].map(age => person.born + years(age)))
    days.push(person.dies)
    if person.wedding is some(wedding) { days.push(wedding.day) }
  }

  days
}

// `tried` has each sequence of monarchs that's been reached. Only the earliest is followed up.
type Search { eventful_days: List<Day>, tried: Set<List<Id>> = Set() }

// The futures that follow from one more abdication.
fn Search.branch(edit self, future: Future) -> List<Future> {
  var realm = copy future.realm, branches = List<Future>()
  while realm.can_abdicate() {
    year = year_of(realm.day)
    var after = copy realm
    after.abdicate()
    if after.monarch is some(heir) {
      monarchs = after.past.map(reign => reign.monarch) + [heir]
      if not @tried.has(monarchs) and @is_steady_all_year(realm) {
        @tried.add(monarchs)
        after.advance_to(years(year + 1))
        branches.push(Future { realm: after, plan: future.plan + [year] })
      }
    }

    realm.advance_to(years(year + 1))
  }

  branches
}

fn Search.is_steady_all_year(self, realm: Realm) -> Bool {
  heir = realm.heir()
  @eventful_days.filter(day => year_of(day) == year_of(realm.day)).all(day => {
    var later = copy realm
    later.advance_to(day)
    later.monarch == realm.monarch and later.heir() == heir
  })
}
