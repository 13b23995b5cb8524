// The record of every reign, however short.
import ./calendar { Day, days_a_year, describe_span, year_of }
import ./family { Id, Person }
import ./herald { title }
import ./law { age_of_majority }
import ./realm { Realm }
import ./succession { Reign }

pub data Entry { key id: Id, year: Int, monarch: Text, days: Int, length: Text, remark: Text }

// In these lists, a game takes one after another, so a joke isn't soon repeated.
const instant_epithets: List<Text> = [
  "Momentary", "Barely Seated", "Blink", "Unpainted", "Alleged", "Half-Crowned", "Draught",
  "Misprint",
]

const short_epithets: List<Text> = [
  "Brief", "Seasonal", "Provisional", "Unpacked", "Interim", "Hasty", "Stopgap", "Footnote",
]

const long_epithets: List<Text> = [
  "Adequate", "Lingering", "Patient", "Mild", "Well-Rested", "Unobjectionable", "Sedentary",
  "Vague",
]

const infant_exits: List<Text> = [
  "Abdicated with an inky footprint.",
  "Said a first word, which was “no”.",
  "Dropped the crown out of the cradle.",
  "Dribbled on the seal, which was held to be binding.",
  "Slept through both ceremonies.",
  "Stepped down before learning to step.",
]

const child_exits: List<Text> = [
  "Swapped the crown for a frog.",
  "Was called in for supper.",
  "Had too much homework.",
  "Said it was somebody else’s turn.",
  "Lost the kingdom at marbles.",
  "Ran away to sea, as far as the moat.",
]

const adult_exits: List<Text> = [
  "Left to spend more time with the geese.",
  "Found that the crown itched.",
  "Went out for milk.",
  "Was shown the accounts.",
  "Had only sat down to tie a shoe.",
  "Retired undefeated.",
  "Did not care for the waving.",
  "Cited creative differences with the bishop.",
  "Took up the bassoon instead.",
  "Signed it without reading it.",
  "Heard a distant buzzing, and understood.",
]

// The last entry is the reign that's going on, unless the line has ended.
pub fn entries(realm: Realm) -> List<Entry> {
  claim result.size == realm.past.size + if realm.monarch is none { 0 } else { 1 }
  claim every i, reign in realm.past { records(result[i], reign.monarch, reign.began, reign.ended) }
  claim if realm.monarch is some(id) {
    began = realm.past.last()?.ended else realm.kingdom.first_day
    records(result[realm.past.size], id, began, realm.day)
  }

  // Nobody is written down twice, and no day of the game is left out or counted twice.
  claim every later in 0..result.size {
    every earlier in 0..later { result[earlier].id != result[later].id }
  }

  claim result.sum(entry => entry.days) == realm.day - realm.kingdom.first_day

  // A reader sees only the words, so they have to be about the same person and the same days.
  claim every entry in result {
    entry.monarch.starts_with(title(realm.kingdom.family.people[entry.id]))
      and (entry.id == realm.kingdom.beekeeper or entry.length == describe_span(entry.days))
  }

  var written = List<Entry>()
  for number, reign in realm.past {
    invariant written.sum(entry => entry.days)
      == if number == 0 { 0 } else { realm.past[number - 1].ended - realm.kingdom.first_day }

    turn = year_of(realm.past[0].ended) + number
    written.push(past_entry(reign, realm.person(reign.monarch), turn))
  }

  if realm.monarch is some(id) { written.push(present_entry(realm, id)) }
  written
}

spec fn records(entry: Entry, monarch: Id, began: Day, ended: Day) -> Bool {
  entry.id == monarch and entry.year == began / 365 and entry.days == ended - began
}

fn past_entry(reign: Reign, person: Person, turn: Int) -> Entry {
  days = reign.ended - reign.began
  age = person.age(reign.ended)
  Entry {
    id: reign.monarch,
    year: year_of(reign.began),
    monarch: "{title(person)} the {epithet(days, turn)}",
    days,
    length: describe_span(days),
    remark: if reign.exit == :died { "Died in office, aged {age}." } else { excuse(age, turn) },
  }
}

fn present_entry(realm: Realm, id: Id) -> Entry {
  days = realm.day - realm.crowned_on()
  keeps_bees = id == realm.kingdom.beekeeper
  Entry {
    id,
    year: year_of(realm.crowned_on()),
    monarch: title(realm.person(id)) + if keeps_bees { " the Beekeeper" } else { "" },
    days,
    length: if keeps_bees { "ever after" } else { describe_span(days) },
    remark: if keeps_bees { "Wore the crown over the veil." } else { "Still reigning." },
  }
}

fn epithet(days: Int, turn: Int) -> Text {
  if days < 100 { return in_turn(instant_epithets, turn) }
  if days < 2 * days_a_year { return in_turn(short_epithets, turn) }
  in_turn(long_epithets, turn)
}

fn excuse(age: Int, turn: Int) -> Text {
  if age < 3 { return in_turn(infant_exits, turn) }
  if age < age_of_majority { return in_turn(child_exits, turn) }
  in_turn(adult_exits, turn)
}

fn in_turn(phrases: [Text], turn: Int) -> Text { phrases[turn % phrases.size] }
