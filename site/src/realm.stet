// One game: who has the crown today, and who had it before.
import ./calendar { Day }
import ./family { Family, Id, Person }
import ./law { Law }
import ./succession { Court, Exit, Reign, has_abdicated, is_lawful_heir }

pub data Kingdom {
  name: Text,
  law: Law,
  family: Family,
  first_day: Day,
  first_monarch: Id,
  beekeeper: Id,
  // Each abdication takes one wax seal.
  seals: Size,
}
  where family.has(beekeeper)
    and family.has(first_monarch)
    and family.people[first_monarch].is_alive(first_day)

pub fn Kingdom.last_day(self) -> Day { @family.people[@beekeeper].dies }

pub type Outcome = crowned | beekeeper_died | line_ended

pub type Realm {
  pub readonly kingdom: Frozen<Kingdom>,
  pub readonly day: Day,
  pub readonly monarch: Id?,
  pub readonly past: List<Reign> = [],
}
  // The crown is never on someone who is dead, unborn or has abdicated.
  claim if @monarch is some(id) {
    @kingdom.family.has(id)
      and @kingdom.family.people[id].born <= @day < @kingdom.family.people[id].dies
      and every reign in @past { reign.monarch != id }
  }
  // Each reign was followed by the lawful heir's, and the throne is empty only if there was none.
  claim every i, reign in @past {
    @kingdom.family.has(reign.monarch)
      and is_lawful_heir(
        court_of(@kingdom.value, reign.ended, reign.monarch, @past[..i]),
        if i + 1 < @past.size { some(@past[i + 1].monarch) } else { @monarch },
      )
  }
  claim if @past.is_empty() { @monarch == @kingdom.first_monarch }
  // Reigns neither overlap nor leave a gap.
  claim every i, reign in @past {
    reign.began == if i == 0 { @kingdom.first_day } else { @past[i - 1].ended }
  }
  claim @kingdom.first_day <= @day and every reign in @past { reign.began <= reign.ended <= @day }
  claim every reign in @past {
    if reign.exit == :died { reign.ended == @kingdom.family.people[reign.monarch].dies }
  }
  claim @past.count(reign => reign.exit == :abdicated) <= @kingdom.seals

fn court_of(kingdom: Kingdom, day: Day, monarch: Id, past: [Reign]) -> Court {
  require kingdom.family.has(monarch)
  claim never panics

  // Realm's claims call this too, so a slip here would otherwise be in both.
  claim result.family == kingdom.family and result.law == kingdom.law
  claim result.day == day and result.monarch == monarch and result.past == past

  Court { family: kingdom.family, law: kingdom.law, day, monarch, past }
}

pub fn Realm.new(take kingdom: Kingdom) -> Realm {
  Realm { day: kingdom.first_day, monarch: kingdom.first_monarch, kingdom: Frozen.of(kingdom) }
}

pub fn Realm.person(self, id: Id) -> read Person { @kingdom.family.people[id] }

// There's no court once the line has ended.
pub fn Realm.court(self) -> Court? {
  claim result?.monarch == @monarch
  claim if result is some(court) {
    court == court_of(@kingdom.value, @day, court.monarch, @past)
  }

  court_of(@kingdom.value, @day, try @monarch, @past)
}

pub fn Realm.heir(self) -> Id? { (try @court()).heir() }

pub fn Realm.crowned_on(self) -> Day { @past.last()?.ended else @kingdom.first_day }

pub fn Realm.abdications(self) -> Int { @past.count(reign => reign.exit == :abdicated) }

// This is none while the game goes on.
pub fn Realm.outcome(self) -> Outcome? {
  if @monarch is none { return :line_ended }
  if @monarch == @kingdom.beekeeper { return :crowned }
  if @day >= @kingdom.last_day() { return :beekeeper_died }
  none
}

pub fn Realm.is_over(self) -> Bool { @outcome() is not none }

pub fn Realm.seals_left(self) -> Int { @kingdom.seals - @abdications() }

pub fn Realm.can_abdicate(self) -> Bool { not @is_over() and @seals_left() > 0 }

pub fn Realm.abdicate(edit self) {
  claim if not (old self).can_abdicate() { identical(self, old self) }
  claim if (old self).can_abdicate() and old @monarch is some(id) { has_abdicated(@past, id) }
  claim @day == old @day and continues(@past, old @past)

  if @can_abdicate() { @pass_crown(@day, :abdicated) }
}

// Time stops on the day that the game ends.
pub fn Realm.advance_to(edit self, day: Day) {
  claim @is_over() or @day == max(day, old @day)
  claim continues(@past, old @past)
  claim every i in (old @past).size..@past.size { @past[i].exit == :died }

  while @day < day and not @is_over() and @monarch is some(monarch) {
    stop = min(day, @kingdom.last_day())
    dies = @person(monarch).dies
    if dies <= stop { @pass_crown(dies, :died) } else { @day = stop }
  }
}

// Nothing is ever struck from the record, so whoever has abdicated is barred for good.
spec fn continues(now: [Reign], before: [Reign]) -> Bool {
  now.size >= before.size and every i, reign in before { now[i] == reign }
}

fn Realm.pass_crown(edit self, day: Day, exit: Exit) {
  require @monarch is some(id) and day == if exit == :died { @person(id).dies } else { @day }
  proved require exit == :died or @seals_left() > 0

  monarch = @monarch else return
  heir = court_of(@kingdom.value, day, monarch, @past).heir()
  @past.push(Reign { monarch, began: @crowned_on(), ended: day, exit })
  @day = day
  @monarch = heir
}

// Those who would be crowned in turn, if each abdicated today. It stops at the beekeeper, at the
// last seal, or at someone who has no heir.
pub fn Realm.forecast(self) -> List<Id> {
  var future = copy self, crowned = List<Id>()
  while future.can_abdicate() {
    future.abdicate()
    if future.monarch is some(id) { crowned.push(id) }
  }

  crowned
}
