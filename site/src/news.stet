// What has just happened in the family, and what's about to.
import ./calendar { Day, years }
import ./family { Family, Id, Person, Wedding }
import ./law { Law }

pub type Occasion = birth | wedding | emigration | death

pub data Notice { day: Day, occasion: Occasion, key text: Text }

// The family's whole history, in order.
pub fn notices(family: Family) -> List<Notice> {
  var all = List<Notice>()
  for id, person in family.people {
    all.push(birth_notice(family, person))
    if person.wedding is some(wedding) and wedding_notice(family, id, wedding) is some(notice) {
      all.push(notice)
    }

    all.push(Notice {
      day: person.dies,
      occasion: :death,
      text: "{person.name} dies, aged {person.age(person.dies)}",
    })
  }

  all.sorted_by(notice => notice.day)
}

// All of one day's news, and then any birthdays that the law cares about.
pub fn happenings(family: Family, law: Law, day: Day) -> List<Text> {
  reported = notices(family).filter(notice => notice.day == day).map(notice => notice.text)
  age = law.named_age() else return reported
  celebrants = family.people.filter(it => it.born + years(age) == day and it.is_alive(day))
  reported + celebrants.map(person => "{person.name} turns {age}")
}

fn birth_notice(family: Family, child: Person) -> Notice {
  text = if family.name_parents(child) is some(parents) {
    "{child.name} is born to {parents}"
  } else {
    "{child.name} is born"
  }

  Notice { day: child.born, occasion: :birth, text }
}

// A wedding of cousins is announced once, under the elder's name.
fn wedding_notice(family: Family, id: Id, wedding: Wedding) -> Notice? {
  (name, day) = (family.people[id].name, wedding.day)
  match wedding.spouse {
    :commoner(trade) => Notice { day, occasion: :wedding, text: "{name} marries {trade}" }
    :foreigner(country) => Notice {
      day,
      occasion: :emigration,
      text: "{name} marries abroad, in {country}",
    }
    :relative(cousin) if id < cousin => Notice {
      day,
      occasion: :wedding,
      text: "{name} marries cousin {family.people[cousin].name}",
    }
    :relative(_) => none
  }
}

const warning = years(2)

// The player is warned of what's coming, so that an opening can be expected and not just noticed.
pub fn omens(person: Person, today: Day) -> List<Occasion> {
  claim every occasion: Occasion {
    result.has(occasion) == (day_of(person, occasion) is some(day) and 0 < day - today <= 2 * 365)
  }

  var coming = List<Occasion>()
  if is_soon(person.born, today) { coming.push(:birth) }
  if person.wedding is some(wedding) and is_soon(wedding.day, today) {
    coming.push(if wedding.spouse is :foreigner(_) { :emigration } else { :wedding })
  }

  if is_soon(person.dies, today) { coming.push(:death) }
  coming
}

fn is_soon(day: Day, today: Day) -> Bool { today < day <= today + warning }

spec fn day_of(person: Person, occasion: Occasion) -> Day? {
  is_abroad = person.wedding?.spouse is some(:foreigner(_))
  match occasion {
    :birth => person.born
    :wedding => if is_abroad { none } else { person.wedding?.day }
    :emigration => if is_abroad { person.wedding?.day } else { none }
    :death => person.dies
  }
}
