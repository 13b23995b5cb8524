// A slow, plain version of the rules, to compare the game with. It mustn't call the game's own
// functions, or one mistake would be in both.
import ./calendar { Day }
import ./family { Family, Id }
import ./realm { Kingdom }
import ./succession { Exit, Reign }

// The clerk knows the law only as a player does, by its displayed articles.
pub data Clerk {
  kingdom: Kingdom,
  articles: List<Text>,
  day: Day,
  monarch: Id?,
  crowned_on: Day,
  seals: Int,
  reigns: List<Reign> = [],
}

pub fn Clerk.new(kingdom: Kingdom, articles: List<Text>) -> Clerk {
  (day, monarch) = (kingdom.first_day, kingdom.first_monarch)
  Clerk { kingdom, articles, day, monarch, crowned_on: day, seals: kingdom.seals }
}

pub fn Clerk.is_playing(self) -> Bool {
  @monarch is not none
    and @monarch != @kingdom.beekeeper
    and @day < @kingdom.family.people[@kingdom.beekeeper].dies
}

pub fn Clerk.press(edit self) {
  if not @is_playing() or @seals == 0 { return }
  @seals -= 1
  @end_reign(:abdicated)
}

pub fn Clerk.wait(edit self, days: Int) {
  for _ in 0..days {
    if not @is_playing() { return }
    @day += 1
    if @monarch is some(id) and @kingdom.family.people[id].dies == @day { @end_reign(:died) }
  }
}

fn Clerk.end_reign(edit self, exit: Exit) {
  monarch = @monarch else panic("somebody reigns during play")
  @monarch = @line().first()
  @reigns.push(Reign { monarch, began: @crowned_on, ended: @day, exit })
  @crowned_on = @day
}

// What's been found out about each day, monarch and list of those who have abdicated.
pub type Findings = Map<(Day, Id?, List<Id>), Bool>

// Tries both pressing and waiting at every turn. It's for a tangled family, in which things happen
// only on days 0, 180 and 364 of a year, so it waits from one of those to the next.
pub fn Clerk.has_hope(self, edit findings: Findings) -> Bool {
  if not @is_playing() { return false }
  barred = @reigns.filter(reign => reign.exit == :abdicated).map(reign => reign.monarch).sorted()
  if findings.get((@day, @monarch, barred)) is some(found) { return found }

  var waited = copy self, pressed = copy self
  waited.wait(([180, 364].first_where(day => day > @day % 365) else 365) - @day % 365)
  pressed.press()
  has_hope = waited.monarch == @kingdom.beekeeper
    or pressed.monarch == @kingdom.beekeeper
    or (@seals > 0 and pressed.has_hope(edit findings))
    or waited.has_hope(edit findings)
  findings[(@day, @monarch, barred)] = has_hope
  has_hope
}

// Starts with everyone but the monarch, and does what each article says.
pub fn Clerk.line(self) -> List<Id> {
  monarch = @monarch else return []
  family = @kingdom.family
  people = family.people
  var line = List.filled_by(people.size, id => id).filter(id => id != monarch)
  for article in @articles {
    number = article.words().list().filter_map(word => word.to_int()).first() else 0
    match article.replace("{number}", "#") {
      "The crown passes to living kin within # steps of the monarch." => {
        line.retain(id => people[id].born <= @day < people[id].dies)
        line.retain(id => steps(family, monarch, id) <= number)
      }
      "The nearest in blood comes first, and between equals, the elder." =>
        line.sort_by(id => (steps(family, monarch, id), people[id].born))
      "The eldest comes first." => line.sort_by(id => people[id].born)
      "The youngest comes first." => line.sort_by(id => -people[id].born)
      "The longest nose comes first, and between equals, the elder." =>
        line.sort_by(id => (-people[id].nose_mm, people[id].born))
      "Nobody under # may succeed." => line.retain(id => people[id].born + number * 365 <= @day)
      "Nobody of # or more may succeed." => line.retain(id => @day < people[id].born + number * 365)
      "Nobody who has ever married may succeed." =>
        line.retain(id => not (people[id].wedding is some(wedding) and wedding.day <= @day))
      "A queen must follow a king, and a king a queen." =>
        line.retain(id => people[id].sex != people[monarch].sex)
      "Whoever abdicates or marries abroad may never succeed." =>
        line.retain(id => not @has_left(id))
      else => panic("the clerk can't read this article")
    }
  }

  line
}

fn Clerk.has_left(self, id: Id) -> Bool {
  if @reigns.any(reign => reign.monarch == id and reign.exit == :abdicated) { return true }
  wedding = @kingdom.family.people[id].wedding else return false
  wedding.spouse is :foreigner(_) and wedding.day <= @day
}

// Tries every ancestor whom the two share.
pub fn steps(family: Family, a: Id, b: Id) -> Int {
  var lengths = List<Int>()
  for (ancestor, up) in ancestry(family, a) {
    for (other, down) in ancestry(family, b) {
      if other == ancestor { lengths.push(up + down) }
    }
  }

  lengths.min() else panic("everyone descends from the founder")
}

// Someone and all their ancestors, each with how many generations up it is, once for each route.
fn ancestry(family: Family, id: Id, up: Int = 0) -> List<(Id, Int)> {
  var found: List<(Id, Int)> = [(id, up)]
  match family.people[id].parents {
    :unknown => {}
    :one(parent) => found += ancestry(family, parent, up: up + 1)
    :two(first, second) =>
      found += ancestry(family, first, up: up + 1) + ancestry(family, second, up: up + 1)
  }

  found
}
