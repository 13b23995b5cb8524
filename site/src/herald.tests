import random
import ./atlas { Land }
import ./calendar { years }
import ./fixtures { ada, clara, edgar, greta, hilda, ivo, small_kingdom, tangled_kingdom }
import ./law { Custom, Law, Preference }
import ./model { Clerk }
import ./news { notices }
import ./realm { Kingdom }

test "everyone is told why they're in line or out of it" {
  var realm = Realm(small_kingdom(4))
  realm.advance_to(years(71))
  realm.abdicate()
  expect [ada, clara, edgar, greta, hilda, ivo].map(id => introduce(realm, id)) == [
    "Ada, 0–70.",
    "Clara, age 49. Abdicated, and is barred for good. Child of Ada.",
    "Edgar, age 29. On the throne, for now. Child of Clara.",
    "Greta, age 25. Married abroad, and is barred for good. Child of Clara.",
    "Hilda, age 6. In line, at 1 step from the monarch. Child of Dora and Edgar.",
    "Ivo, age 4. Too distant, at 5 steps from the monarch. Child of Felix.",
  ]
}

test "someone whom a custom passes over is told which" {
  cases: List<(Custom, Id)> = [
    (:no_children, hilda),
    (:no_elders, ada),
    (:no_spouses, edgar),
    (:alternation, greta),
  ]
  reasons = cases.map(((custom, id)) => {
    law = Law { reach: 4, preference: :nearest, custom }
    introduce(Realm(Kingdom { ..small_kingdom(4), law }), id)
  })

  expect reasons == [
    "Hilda, age 1. Too young to succeed. Child of Dora and Edgar.",
    "Ada, age 66. Too old to succeed.",
    "Edgar, age 24. Barred for having married. Child of Clara.",
    "Greta, age 20. Passed over, being of the monarch's sex. Child of Clara.",
  ]
}

test "in each land, everyone's parents are named as the news of their birth named them" {
  var realm = Realm(Land.all[each(0..6)].kingdom())
  realm.advance_to(realm.kingdom.last_day())
  births = notices(realm.kingdom.family).filter(notice => notice.occasion == :birth)
  for id, birth in births {
    expect introduce(realm, id).cut_text(". Child of ").1.map(it => Text(it))
      == birth.text.cut_text(" is born to ").1.map(it => "{it}.")
  }
}

expect join_routes(["first cousin", "first cousin"]) == "first cousin twice over"
expect join_routes(["sister", "sister", "second cousin"]) == "sister, and 2 other ways"

test "a claimant is shown with the fact that the law ranks by" {
  merits = Preference.all.map(preference => {
    realm = Realm(Kingdom { ..small_kingdom(4), law: Law { reach: 4, preference } })
    heir = claimants(realm.court() else panic("Clara reigns"))[0]
    "{heir.name}, {heir.merit}"
  })

  expect merits == ["Ada, 1 step", "Ada, age 66", "Hilda, age 1", "Edgar, 70 mm"]
}

// The crown would go from Clara to Edgar and then to Hilda, so neither of them could follow her.
test "the line under a chosen face is counted from that face, without those who abdicated for it" {
  var realm = Realm(small_kingdom(4))
  realm.advance_to(years(71))
  shown = shown_line(realm, ChosenFace { face: hilda, monarch: clara })
  expect shown.marked == hilda and shown.heading == "If Hilda reigned"
  expect shown.claimants.map(it => "{it.name}, {it.merit}")
    == ["Dora, 1 step", "Bruno, 2 steps", "Felix, 3 steps", "Ivo, 4 steps"]
  expect shown.claimants[0].relation.starts_with("mother")
}

test "a choice of the monarch, of an emigrant, or from another reign gives the real line" {
  var realm = Realm(small_kingdom(4))
  realm.advance_to(years(71))
  (face, monarch) = each((clara, clara), (greta, clara), (hilda, ada))
  expect shown_line(realm, ChosenFace { face, monarch }) == shown_line(realm, none)
}

test "through a game, whoever is chosen has the line that the clerk gets by pressing" (seed: u32) {
  kingdom = tangled_kingdom(seed)
  var realm = Realm(kingdom), clerk = Clerk(kingdom, kingdom.law.articles())
  var rng = random.stream(seed, 2)
  for _ in 0..12 {
    if rng.chance(0.2) {
      realm.abdicate()
      clerk.press()
    } else {
      day = realm.day + rng.below(years(6))
      realm.advance_to(day)
      clerk.wait(day - clerk.day)
    }

    for face, person in kingdom.family.people {
      var pressed = copy clerk
      for _ in 0..kingdom.seals {
        if pressed.monarch != face { pressed.press() }
      }

      shown = shown_line(realm, ChosenFace { face, monarch: realm.monarch })
      expect (shown.marked, shown.heading, shown.claimants.map(it => it.id))
        == if pressed.monarch == face and clerk.monarch != face {
          (some(face), "If {person.name} reigned", pressed.line())
        } else {
          (none, "Line of Succession", clerk.line())
        }
    }
  }
}
