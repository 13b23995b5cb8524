import ./fixtures { dora, greta, small_family }

test "each birth, wedding and death is announced once, in order" {
  sixties = notices(small_family()).filter(notice => years(60) <= notice.day <= years(70))
  expect sixties.map(notice => notice.text) == [
    "Dora marries cousin Edgar",
    "Felix marries a miller",
    "Hilda is born to Dora and Edgar",
    "Ivo is born to Felix",
    "Greta marries abroad, in Ostrava",
    "Ada dies, aged 70",
  ]
}

test "an omen shows for the two years before its event" {
  people = small_family().people
  expect [43, 44, 46, 66, 68, 118, 120].map(year => omens(people[greta], years(year)))
    == [[], [:birth], [], [:emigration], [], [:death], []]
  expect omens(people[dora], years(61)) == [:wedding]
}

test "a death is foretold two years ahead, even if a wedding comes first" {
  bride = Person { ..small_family().people[dora], dies: years(63) }
  expect omens(bride, years(61)) == [:wedding, :death]
}
