// Searches for a way to win that a person could follow: a few years, with one abdication at any
// time in each. A quicker hand may do better, by using an opening that lasts less than a year.
import ./calendar { Day, year_of, years }
import ./family { Family, Id }
import ./law { age_of_majority, age_of_retirement }
import ./realm { Kingdom, Realm }
import ./realm_spec { is_in_play }
import ./rehearsal {
  a_steady_year_can_be_added, a_won_rehearsal_is_enough, cannot_lose, covers, is_between_years,
  is_in_order, is_steady, only_eventful_days_matter, rehearses, would_succeed,
}
import ./succession { Exit }

type Future { realm: Realm, plan: List<Int> }
  claim is_between_years(@realm, @plan)

// Gives the years in which to abdicate, or none if it finds no way. Shorter plans are tried first.
pub fn find_plan(kingdom: Kingdom) -> List<Int>? {
  require kingdom.first_day >= 0
  claim if result is some(plan) { cannot_lose(plan, kingdom) }

  // A plan that nobody could follow couldn't lose either, so this rules that out.
  claim if result is some(plan) {
    plan.size <= kingdom.seals
      and is_in_order(plan)
      and every year in plan { kingdom.first_day / 365 <= year }
  }

  var search = PlanSearch { eventful_days: eventful_days(kingdom.family) }
  var futures = Deque<Future>()
  futures.push_back(Future { realm: Realm(kingdom), plan: [] })
  while futures.pop_front() is some(future) {
    invariant covers(search.eventful_days, kingdom.family)
    invariant every waiting in futures { identical(waiting.realm.kingdom.value, kingdom) }

    if wins_by_waiting(future) { return future.plan }
    for next in search.branch(future) { futures.push_back(next) }
  }

  none
}

fn wins_by_waiting(future: Future) -> Bool {
  claim if result { cannot_lose(future.plan, future.realm.kingdom.value) }

  var realm = copy future.realm
  realm.advance_to(realm.kingdom.last_day())
  prove if realm.outcome() == :crowned { cannot_lose(future.plan, realm.kingdom.value) } by {
    a_won_rehearsal_is_enough(realm, future.plan)
  }

  realm.outcome() == :crowned
}

// The days on which the heir could change by itself.
fn eventful_days(family: Family) -> List<Day> {
  claim covers(result, family)

  var days = List<Day>()
  for person in family.people {
    days.extend([0, age_of_majority, age_of_retirement].map(age => person.born + years(age)))
    days.push(person.dies)
    if person.wedding is some(wedding) { days.push(wedding.day) }
  }

  days
}

// Who has left the throne and how, and who has it now.
data History { exits: List<(Id, Exit)>, monarch: Id }

// Only the earliest way to each history is followed up, since it can wait to become any later one.
type PlanSearch { eventful_days: List<Day>, tried: Set<History> = Set() }

// The futures that follow from one more abdication.
fn PlanSearch.branch(edit self, future: Future) -> List<Future> {
  proved require covers(@eventful_days, future.realm.kingdom.family)
  claim @eventful_days == old @eventful_days
  claim every next in result { identical(next.realm.kingdom, future.realm.kingdom) }

  var realm = copy future.realm, branches = List<Future>()
  while realm.can_abdicate() {
    invariant is_between_years(realm, future.plan)

    year = year_of(realm.day)
    var after = copy realm
    after.abdicate()
    if after.monarch is some(heir) {
      history = History { exits: after.past.map(it => (it.monarch, it.exit)), monarch: heir }
      if not @tried.has(history) and @is_steady_all_year(realm) {
        @tried.add(history)
        plan = future.plan + [year]
        proof a_steady_year_can_be_added(realm, after, future.plan, plan)
        branches.push(after_the_year(after, plan))
      }
    }

    realm.advance_to(years(year + 1))
  }

  branches
}

// A plan has at most one press in a year.
fn after_the_year(take realm: Realm, take plan: List<Int>) -> Future {
  proved require rehearses(realm, plan) and every year in plan { year <= realm.day / 365 }
  claim identical(result.realm.kingdom, (old realm).kingdom)

  realm.advance_to(years(year_of(realm.day) + 1))
  Future { realm, plan }
}

fn PlanSearch.is_steady_all_year(self, realm: Realm) -> Bool {
  proved require is_in_play(realm) and covers(@eventful_days, realm.kingdom.family)
  claim if result and realm.monarch is some(monarch) {
    is_steady(realm.kingdom.value, realm.day, monarch, realm.past, realm.heir())
  }

  heir = realm.heir()
  is_kept = @eventful_days.all(
    day => year_of(day) != year_of(realm.day) or keeps_heir_until(realm, heir, day)
  )
  prove every day in realm.day..=realm.kingdom.last_day() {
    if is_kept and day / 365 == realm.day / 365 { would_succeed(realm, heir, day) }
  } by {
    only_eventful_days_matter(realm, heir, @eventful_days, day)
  }

  is_kept
}

fn keeps_heir_until(realm: Realm, heir: Id?, day: Day) -> Bool {
  claim if result and is_in_play(realm) and realm.day <= day <= realm.kingdom.last_day() {
    would_succeed(realm, heir, day)
  }

  var later = copy realm
  later.advance_to(day)
  later.monarch == realm.monarch and later.heir() == heir
}
