import ./calendar { years }
import ./fixtures { small_kingdom }

test "a death, an abdication and the present reign each have an entry" {
  var realm = Realm(small_kingdom(4))
  realm.advance_to(years(90) + 200)
  realm.abdicate()
  realm.advance_to(years(93))
  expect entries(realm).map(it => "{it.year} {it.monarch}, {it.length}. {it.remark}") == [
    "66 Queen Clara the Patient, 24 years. Died in office, aged 68.",
    "90 King Edgar the Unpacked, 200 days. Was shown the accounts.",
    "90 Queen Hilda, 2 years. Still reigning.",
  ]
}

test "nobody is still reigning once the line has ended" {
  var realm = Realm(small_kingdom(3))
  realm.advance_to(years(200))
  expect entries(realm).map(it => it.length) == ["24 years", "10 years", "30 years"]
  expect entries(realm).last()?.remark == "Died in office, aged 65."
}

expect [2, 3, 16].map(age => excuse(age, 0)) == [infant_exits[0], child_exits[0], adult_exits[0]]
