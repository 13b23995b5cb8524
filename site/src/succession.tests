import ./calendar { years }
import ./fixtures { ada, bruno, clara, dora, edgar, felix, greta, hilda, ivo, small_family }

const nearest = Law { reach: 4, preference: :nearest }
const eldest = Law { reach: 4, preference: :eldest }

fn line(law: Law, monarch: Id, day: Day, abdicated: [Id] = []) -> List<Id> {
  family = small_family()
  past = abdicated.map(id => Reign { monarch: id, began: day, ended: day, exit: :abdicated })
  Court { family, law, day, monarch, past }.line()
}

test "each preference puts the same people in its own order" {
  day = years(67)
  expect line(nearest, felix, day) == [bruno, ivo, ada, dora, clara, hilda, edgar, greta]
  expect line(eldest, felix, day) == [ada, bruno, clara, dora, edgar, greta, hilda, ivo]
  expect line(Law { reach: 4, preference: :youngest }, felix, day)
    == [ivo, hilda, greta, edgar, dora, clara, bruno, ada]
}

test "between equal noses, Clara is the elder" {
  expect line(Law { reach: 4, preference: :longest_nose }, ada, years(67))
    == [edgar, hilda, clara, felix, greta, dora, bruno, ivo]
}

test "a child of cousins has one place, which is by her shorter route" {
  expect line(Law { reach: 9, preference: :nearest }, greta, years(91))
    == [edgar, hilda, dora, felix, ivo]
}

test "a birth, a wedding abroad and a death each count from their own day" {
  expect not line(eldest, felix, years(67) - 1).has(ivo) and line(eldest, felix, years(67)).has(ivo)
  expect line(eldest, felix, years(68) - 1).has(greta)
  expect not line(eldest, felix, years(68)).has(greta)
  expect line(eldest, felix, years(70) - 1).has(ada) and not line(eldest, felix, years(70)).has(ada)
}

test "those out of reach and those who abdicated are left out" {
  expect line(Law { ..eldest, reach: 3 }, felix, years(71), abdicated: [dora])
    == [bruno, clara, hilda, ivo]
}

test "an age limit applies from the birthday" {
  adults = Law { ..eldest, custom: :no_children }
  expect line(adults, felix, years(81) - 1) == [clara, dora, edgar]
  expect line(adults, felix, years(81)) == [clara, dora, edgar, hilda]

  young = Law { ..eldest, custom: :no_elders }
  expect line(young, felix, years(90) - 1) == [dora, edgar, hilda, ivo]
  expect line(young, felix, years(90)) == [edgar, hilda, ivo]
}

test "a custom can pass over the married, or the monarch's own sex" {
  expect line(Law { ..eldest, custom: :no_spouses }, ada, years(63)) == [felix, greta]
  expect line(Law { ..eldest, custom: :alternation }, felix, years(71)) == [clara, dora, hilda]
  expect line(Law { ..eldest, custom: :alternation }, dora, years(71)) == [bruno, edgar, felix, ivo]
}

expect line(eldest, ivo, years(135)).is_empty()
