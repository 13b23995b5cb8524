// The law, the line of succession and the chronicle. chosen_face.tests has another face's line.
import test_tabs { BrowserTab, css, open_tab, wait }
import ./atlas { Land }
import ./model { Clerk }
import ./player { advice, forecast, kingdom, line, open_kingdom, places, play }

with test_tabs

test "the law is displayed, and the line of succession follows from it" {
  tab = open_tab("/")
  expect tab.texts(css(".law li")) == [
    "The crown passes to living kin within 4 steps of the monarch.",
    "The nearest in blood comes first, and between equals, the elder.",
    "Whoever abdicates or marries abroad may never succeed.",
  ]
  expect line(tab) == ["Horace", "Lavinia", "Mabel", "Ludmila", "Conrad", "Nesta"]
  expect tab.texts(css(".succession i"))
    == ["father", "sister", "sister", "aunt", "first cousin", "first cousin"]
  expect tab.texts(css(".succession small"))
    == ["1 step", "2 steps", "2 steps", "3 steps", "4 steps", "4 steps"]
}

fn law_in(tab: BrowserTab, land: Str) -> List<Text> {
  tab.click(kingdom(land))
  tab.texts(css(".law li"))
}

test "each of the other lands displays its own law" {
  tab = open_tab("/")
  expect law_in(tab, "Proboscia") == [
    "The crown passes to living kin within 4 steps of the monarch.",
    "The longest nose comes first, and between equals, the elder.",
    "Nobody of 50 or more may succeed.",
    "Whoever abdicates or marries abroad may never succeed.",
  ]
  expect law_in(tab, "Cradlemark") == [
    "The crown passes to living kin within 4 steps of the monarch.",
    "The youngest comes first.",
    "Whoever abdicates or marries abroad may never succeed.",
  ]
  expect law_in(tab, "Spinstria") == [
    "The crown passes to living kin within 4 steps of the monarch.",
    "The eldest comes first.",
    "Nobody who has ever married may succeed.",
    "Whoever abdicates or marries abroad may never succeed.",
  ]
  expect law_in(tab, "Vice-Versa") == [
    "The crown passes to living kin within 3 steps of the monarch.",
    "The youngest comes first.",
    "A queen must follow a king, and a king a queen.",
    "Whoever abdicates or marries abroad may never succeed.",
  ]
  expect law_in(tab, "High Muddle") == [
    "The crown passes to living kin within 4 steps of the monarch.",
    "The youngest comes first.",
    "Nobody under 16 may succeed.",
    "Whoever abdicates or marries abroad may never succeed.",
  ]
}

// Cecily is born in 1243 to King Fulk and his second cousin Frieda, and so has kin on both sides.
// Her great-aunt Gudrun is within reach, but is over 50.
test "Proboscia's line runs from the longest nose to the shortest" {
  tab = open_kingdom("Proboscia")
  expect places(tab) == ["1 Rupert, 49 mm", "2 Humphrey, 33 mm"]
  tab.click("Begin")
  wait(2.5s)
  tab.click("Abdicate")
  expect places(tab) == [
    "1 Mungo, 95 mm", "2 Jocasta, 93 mm", "3 Godfrey, 83 mm", "4 Frieda, 56 mm", "5 Rupert, 49 mm",
    "6 Amabel, 46 mm", "7 Humphrey, 33 mm",
  ]
}

// Bertha was born the day after Lettice. She, Sigrid and Edmund are each related by two routes.
test "Cradlemark's line runs from the youngest to the eldest, to the day" {
  tab = open_kingdom("Cradlemark")
  expect places(tab) == [
    "1 Sigrid, age 8", "2 Bertha, age 13", "3 Lettice, age 13", "4 Frieda, age 15",
    "5 Edmund, age 16", "6 Egbert, age 40", "7 Hester, age 45", "8 Dorcas, age 63",
    "9 Odile, age 66", "10 Jasper, age 69",
  ]
}

// King Albert's mother, brothers and uncles are all older than these, and have all married.
test "Spinstria's line has only the unmarried, from the eldest to the youngest" {
  tab = open_kingdom("Spinstria")
  expect places(tab) == [
    "1 Wystan, age 17", "2 Tancred, age 17", "3 Jasper, age 8", "4 Sigrid, age 6",
    "5 Cuthbert, age 5", "6 Olga, age 4",
  ]
}

// Olga's only brother is the king who abdicates, and her cousin Dagobert is a step too far.
test "Vice-Versa's line has only women under a king, and none under a queen" {
  tab = open_kingdom("Vice-Versa")
  expect places(tab)
    == ["1 Olga, age 9", "2 Gertrude, age 32", "3 Eudora, age 38", "4 Lettice, age 59"]
  tab.click("Begin")
  wait(400ms)
  tab.click("Abdicate")
  expect places(tab).is_empty() and forecast(tab) == ["Olga", "Nobody"]
}

// King Osbert's daughter, brother and sister are all under 16.
test "High Muddle's line starts with the youngest adult" {
  tab = open_kingdom("High Muddle")
  expect places(tab) == [
    "1 Cordelia, age 21", "2 Agatha, age 27", "3 Muriel, age 32", "4 Nesta, age 42",
    "5 Alaric, age 42", "6 Lambert, age 43", "7 Aldith, age 58", "8 Griselda, age 64",
  ]
}

test "through a game in each land, the list and the tree's numbers follow the words on the page" {
  set_time_limit(120s)
  land = Land.all[each(0..6)].kingdom()
  tab = open_kingdom(land.name)
  var clerk = Clerk(land, tab.texts(css(".law li")))
  tab.click("Begin")
  var tenths = 0
  for turn in 0..6 {
    if turn % 3 == 2 {
      tab.click("Abdicate")
      clerk.press()
    } else {
      // A frame is a tenth of a year, or eight of them once hope is gone.
      goal = tenths + 42
      while tenths < goal {
        tenths += if advice(tab).starts_with("No path") { 8 } else { 1 }
        wait(100ms)
      }

      clerk.wait(land.first_day + tenths * 365 / 10 - clerk.day)
    }

    ids = clerk.line()
    expect line(tab) == ids.map(id => land.family.people[id].name)
    expect tab.count(css(".relative .position")) == ids.size
    for i, name in line(tab) {
      expect tab.texts(css(".relative[aria-label^='{name},'] .position")) == ["{i + 1}"]
    }
  }
}

test "a son who is also a cousin is listed once, and a father who abdicated isn't listed" {
  tab = play("Mellifera", 6s)
  expect line(tab) == ["Pepin", "Lavinia", "Mabel", "Oswald", "Alaric", "Edmund", "Conrad", "Nesta"]
  expect tab.texts(css(".succession .tangled")) == ["son and second cousin once removed"]
  tab.click("Abdicate")
  expect line(tab) == ["Tabitha", "Lavinia", "Ludwig", "Mabel", "Oswald", "Alaric", "Edmund"]
}

test "the chronicle records every reign, down to one of less than a day" {
  tab = play("Mellifera", 6.5s)
  tab.click("Abdicate")
  wait(200ms)
  tab.click("Abdicate")
  tab.click("Abdicate")
  expect tab.texts(css(".chronicle b")) == [
    "King Ludwig the Beekeeper",
    "Queen Tabitha the Draught",
    "King Pepin the Half-Crowned",
    "King Quentin the Well-Rested",
  ]
  expect tab.texts(css(".chronicle small"))
    == ["ever after", "less than a day", "73 days", "6 years"]
}

// Horace dies in 1275, before Pepin's birth, and leaves the crown to his daughter.
test "the chronicle has a death in its place between two abdications" {
  tab = play("Mellifera", 1.5s)
  tab.click("Abdicate")
  tab.set_frame_rate(20)
  wait(750ms)
  tab.click("Abdicate")
  expect tab.texts(css(".chronicle b")).map(it => Text(it.cut_text(" the ").0))
    == ["King Oswald", "Queen Lavinia", "King Horace", "King Quentin"]
  expect tab.texts(css(".chronicle small")) == ["less than a day", "2 years", "3 years", "1 year"]
  expect tab.texts(css(".chronicle i")).map(it => Text(it.cut('.').0))
    == ["1277", "1275", "1271", "1270"]
  expect tab.texts(css(".chronicle i"))[2] == "1271. Died in office, aged 56."
}
