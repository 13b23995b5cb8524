// Everyone's likeness, drawn round the origin in a circle of radius 22.
import ./family { Id, Sex }
import ./law { age_of_majority }
import ./realm { Realm }
import ./succession { has_abdicated }

type Stage = baby | child | adult | elder

pub type Likeness {
  sex: Sex,
  stage: Stage,
  nose_mm: Int,
  genes: Int,
  keeps_bees: Bool,
  is_retired: Bool,
}

pub fn Likeness.new(realm: Realm, id: Id) -> Likeness {
  person = realm.person(id)
  Likeness {
    sex: person.sex,
    stage: stage_at(person.age(min(realm.day, person.dies))),
    nose_mm: person.nose_mm,
    genes: person.born,
    keeps_bees: id == realm.kingdom.beekeeper,
    is_retired: has_abdicated(realm.past, id),
  }
}

fn stage_at(age: Int) -> Stage {
  if age < 4 {
    :baby
  } else if age < age_of_majority {
    :child
  } else if age < 55 {
    :adult
  } else {
    :elder
  }
}

pub view Portrait(of: Likeness) {
  <g
    class="portrait {of.stage.name} skin-{of.genes % 4} hair-{of.genes % 5} robe-{of.genes % 3}"
    class.beekeeper={of.keeps_bees}
  >
    <circle class="ground" r="22"/>
    <path class="robe" d="M -15 16 Q -12 8 0 8 Q 12 8 15 16 A 22 22 0 0 1 -15 16"/>
    <ellipse class="ruff" cy="10" rx="9" ry="2.6"/>
    <g class="head">
      <Head of={of}/>
      if of.keeps_bees { <Veil/> }
    </g>
  </g>
}

view Head(of: Likeness) {
  live is_grown = of.stage is :adult | :elder
  live nose_tip = 4.0 + F64(of.nose_mm) / 7.0

  if of.sex == :female and of.stage != :baby {
    <path class="hair" d="M -13 9 Q -16 -14 0 -14 Q 15 -14 12 9 Z"/>
  }
  <ellipse class="skin" cy="-1.5" rx="9.5" ry="10.5"/>
  match (of.stage, of.sex) {
    (:baby, _) => <path class="curl" d="M 0 -11 q -4 -5 1 -6 q 3 1 1 3"/>
    (:elder, :male) => <path
      class="hair"
      d="M -7 -9 Q -15 -6 -10 2 Q -6 -2 -7 -9 M 7 -9 Q 13 -7 10 -2 Z"
    />
    else => <path
      class="hair"
      d="M -10.5 1 Q -13 -14 0 -13.5 Q 12 -14 10 -3 Q 6 -9 0 -8 Q -8 -8 -10.5 1"
    />
  }
  if of.sex == :male and @is_grown and of.genes % 7 < 4 {
    <path class="hair" d="M -9.5 0 Q -8 15 1 15 Q 9 14 9.5 1 Q 6 9 1 8 Q -6 8 -9.5 0"/>
  }
  <circle class="cheek" cx="-4.5" cy="2" r="2.2"/>
  <path class="mouth" d="M -1 4.8 q 2.5 2 5 0"/>
  <path class="skin nose" d="M 2 -3 Q {@nose_tip} -1 {@nose_tip} 1.5 Q {@nose_tip} 3.2 2 2.5"/>
  if of.is_retired {
    <path
      class="eye"
      d="M -9 -6 H 10 V -4 Q 10 0 6 0 Q 2 0 2 -4 H 0.5 Q 0.5 0 -3.5 0 Q -8 0 -8 -4 Z"
    />
  } else {
    <circle class="eye" cx="-2" cy="-3.2" r="1.2"/>
    <circle class="eye" cx="5.5" cy="-3.6" r="1.2"/>
  }
}

view Veil() {
  <path class="veil" d="M -15 -9 L -13 11 Q 0 15 13 11 L 15 -9 Z"/>
  <path class="straw" d="M -9 -10 Q -9 -19 0 -19 Q 9 -19 9 -10 Z"/>
  <ellipse class="straw" cy="-9.5" rx="18" ry="2.6"/>
}

// This sits on a Portrait that's drawn at the same origin.
pub view Crown() {
  <g transform="translate(-2 -11) rotate(-10)">
    <path class="gold" d="M -11 0 L -15 -17 L -7 -10 L 0 -21 L 7 -10 L 15 -17 L 11 0 Z"/>
    <circle class="ruby" cy="-6" r="2.4"/>
  </g>
}

pub view Bee() {
  <ellipse class="wing" cx="-1.5" cy="-3.5" rx="1.8" ry="2.8"/>
  <ellipse class="wing" cx="1.5" cy="-3.5" rx="1.8" ry="2.8"/>
  <ellipse class="gold" rx="4.5" ry="3"/>
  <path class="stripes" d="M -1.5 -2.7 V 2.7 M 1.2 -2.7 V 2.7"/>
}

// A portrait to put among words.
pub view Miniature(of: Likeness, is_crowned: Bool = false) {
  <svg class="miniature" viewBox="-22 -22 44 44" aria-hidden="true">
    <Portrait of={of}/>
    if is_crowned { <Crown/> }
  </svg>
}
