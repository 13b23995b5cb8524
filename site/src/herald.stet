// Puts into words who people are, and where they stand under the law.
import ./calendar { year_of }
import ./family { Id, Person }
import ./kinship { relations }
import ./realm { Realm }
import ./succession { Court, Obstacle }

pub fn title(person: Person) -> Text { "{person.sex.choose("Queen", "King")} {person.name}" }

pub data Claimant { key id: Id, name: Text, relation: Text, has_two_routes: Bool, merit: Text }

pub fn claimants(court: Court) -> List<Claimant> {
  claim result.map(claimant => claimant.id) == court.line()
  claim every claimant in result { claimant.name == court.family.people[claimant.id].name }

  court.line().map(id => {
    routes = relations(court.family, court.monarch, id)
    Claimant {
      id,
      name: court.family.people[id].name,
      relation: join_routes(routes),
      has_two_routes: routes.size >= 2,
      merit: merit(court, id),
    }
  })
}

// A face that the player chose, and who was on the throne then.
pub data ChosenFace { face: Id, monarch: Id? }

// The line that the parchment shows. The mark on a face, the heading and the rows come from this
// one value, so that they can't disagree.
pub data ShownLine { marked: Id?, heading: Text, claimants: List<Claimant> }

// A chosen face counts only while the same monarch reigns, and the face is in the forecast.
pub fn shown_line(realm: Realm, chosen_face: ChosenFace?) -> ShownLine {
  spec counts =
    chosen_face is some(it) and it.monarch == realm.monarch and realm.forecast().has(it.face)
  spec rows = result.claimants.map(claimant => claimant.id)
  claim result.marked == if counts { chosen_face?.face } else { none }
  claim (result.heading == "Line of Succession") == (result.marked is none)
  claim if result.marked is none { rows == (realm.court()?.line() else []) }
  claim if result.marked is some(face) {
    result.heading == "If {realm.person(face).name} reigned"
      and realm.if_crowned(face) is some(supposed)
      and rows == (supposed.court()?.line() else [])
  }

  claim every claimant in result.claimants { claimant.name == realm.person(claimant.id).name }

  if chosen_face is some(chosen)
      and chosen.monarch == realm.monarch
      and realm.if_crowned(chosen.face) is some(supposed) {
    heading = "If {realm.person(chosen.face).name} reigned"
    return ShownLine { marked: chosen.face, heading, claimants: claimants_in(supposed) }
  }

  ShownLine { marked: none, heading: "Line of Succession", claimants: claimants_in(realm) }
}

fn claimants_in(realm: Realm) -> List<Claimant> {
  if realm.court() is some(court) { claimants(court) } else { [] }
}

fn join_routes(routes: [Text]) -> Text {
  match routes {
    [first, second] if first == second => "{first} twice over"
    [first, _, _, ..] => "{first}, and {routes.size - 1} other ways"
    else => routes.join(" and ")
  }
}

// The fact about someone that the law ranks them by.
fn merit(court: Court, id: Id) -> Text {
  person = court.family.people[id]
  match court.law.preference {
    :nearest => court.steps_to(id).with_noun("step", "steps")
    :eldest | :youngest => "age {person.age(court.day)}"
    :longest_nose => "{person.nose_mm} mm"
  }
}

pub fn introduce(realm: Realm, id: Id) -> Text {
  parents = realm.kingdom.family.name_parents(realm.person(id)) else return standing(realm, id)
  "{standing(realm, id)} Child of {parents}."
}

fn standing(realm: Realm, id: Id) -> Text {
  person = realm.person(id)
  if not person.is_alive(realm.day) {
    return "{person.name}, {year_of(person.born)}–{year_of(person.dies)}."
  }

  who = "{person.name}, age {person.age(realm.day)}."
  court = realm.court() else return who
  "{who} {explain(court.obstacle(id), court.steps_to(id))}"
}

fn explain(obstacle: Obstacle?, steps: Int) -> Text {
  distance = "{steps.with_noun("step", "steps")} from the monarch"
  reason = obstacle else return "In line, at {distance}."
  match reason {
    :unborn | :dead => "Not alive."
    :reigning => "On the throne, for now."
    :abdicated => "Abdicated, and is barred for good."
    :abroad => "Married abroad, and is barred for good."
    :too_distant => "Too distant, at {distance}."
    :custom(:no_children) => "Too young to succeed."
    :custom(:no_elders) => "Too old to succeed."
    :custom(:no_spouses) => "Barred for having married."
    :custom(:alternation) => "Passed over, being of the monarch's sex."
  }
}
