import test_tabs { BrowserTab, css, open_tab, wait }
import ./atlas { Land }
import ./measuring { expect_leads_named }
import ./player {
  has_descent, kingdom, line, numbers, open_kingdom, play, position_of, sized,
  wait_for_hurried_year,
}

with test_tabs

test "in each land, every monarch's name is legible, on a phone and on a tablet" {
  set_time_limit(120s)
  tab = play(Land.all[each(0..6)].title, 7s, window: sized(360, 640))
  for _ in 0..4 {
    for (width, height) in [(360, 640), (600, 900)] {
      tab.resize(width, height)
      expect_leads_named(tab)
    }

    tab.press("space")
  }
}

test "the arrows are drawn under every name" {
  tab = play("Mellifera", 6s)
  expect tab.count(css(".hop")) == 3
  expect tab.count(css("g:has(> .hop) ~ .relative .name")) == tab.count(css(".name"))
}

test "on a phone, zooming makes room for the other names" {
  set_time_limit(120s)
  tab = open_kingdom("Mellifera", window: sized(360, 640))
  expect tab.texts(css(".name")) == ["Quentin", "Ludwig"]
  for _ in 0..2 {
    tab.click("Zoom in")
    expect tab.texts(css(".name")).size == 21
    expect_leads_named(tab)
  }
}

test "the tree starts with those born so far, and marks the dead and the emigrants" {
  tab = open_tab("/")
  expect tab.count(css(".relative")) == 21 and tab.count(css(".descent")) == 20
  expect tab.texts(css(".relative.lead .name")) == ["Quentin", "Ludwig"]
  expect tab.texts(css(".relative.dead .name"))
    == ["Clovis", "Humphrey", "Sigmund", "Edith", "Otto", "Beatrix", "Emmeline"]
  expect tab.texts(css(".relative:has(.ship) .name")) == ["Fulk", "Cordelia"]
  expect tab.texts(css(".relative.in-line .name"))
    == ["Horace", "Ludmila", "Conrad", "Nesta", "Lavinia", "Mabel"]
  expect tab.texts(css(".relative .position")) == ["1", "4", "5", "6", "2", "3"]
}

test "cousins are joined when they marry, and their child has a line to each" {
  tab = play("Mellifera", 3s)
  expect tab.count(css(".marriage")) == 0
  wait(3s)
  expect tab.count(css(".marriage")) == 1 and tab.count(css(".descent.tangled")) == 2
}

test "a child's lines of descent start under its own parents" {
  tab = play("Mellifera", 6s)
  (parent, child) = each(("Quentin", "Pepin"), ("Tabitha", "Pepin"), ("Emmeline", "Ludwig"))
  expect has_descent(tab, parent, child)
}

test "the crown is drawn on the monarch, and dark glasses on whoever abdicated" {
  tab = play("Mellifera", 6s)
  tab.click("Abdicate")
  crown = (tab.attribute(css(".tree .crown"), "style") else "").replace("px", " ")
  expect numbers(crown) == position_of(tab, "Pepin")
  expect tab.texts(css(".relative:has(path.eye) .name")) == ["Quentin"]
}

fn touches(tab: BrowserTab, name: Str, point: [Int]) -> Bool {
  place = position_of(tab, name)
  (place[0] - point[0]).abs() < 30 and (place[1] - point[1]).abs() < 30
}

fn is_hop(tab: BrowserTab, number: Int, from: Str, to: Str) -> Bool {
  path = numbers(tab.attribute(css(".hop:nth-of-type({number})"), "d"))
  touches(tab, from, path[..2]) and touches(tab, to, path[4..])
}

test "in an opening, a path is drawn through each monarch to come" {
  tab = play("Mellifera", 5s)
  expect tab.count(css(".hop")) == 1 and is_hop(tab, 1, "Quentin", "Horace")
  wait(1s)
  expect tab.count(css(".hop")) == 3 and is_hop(tab, 1, "Quentin", "Pepin")
  expect is_hop(tab, 2, "Pepin", "Tabitha") and is_hop(tab, 3, "Tabitha", "Ludwig")
}

// The six lands have no such life. In this kingdom, Eudora marries in 1365 and dies in 1367.
test "someone who is soon to marry and to die has both omens, side by side" {
  set_time_limit(120s)
  tab = open_kingdom("Mellifera")
  for _ in 0..13 { tab.click("Invent one") }
  tab.click("Begin")
  wait(3.5s)
  wedding = tab.bounding_box(css(".omen:has(+ .omen) .wedding"))
  expect not wedding.overlaps(tab.bounding_box(css(".omen + .omen .death")))
}

test "moving from a large family to a small one leaves nobody behind" {
  tab = play("Proboscia", 24s)
  wait_for_hurried_year(tab, "1281")
  tab.click(kingdom("Mellifera"))
  expect tab.count(css(".relative")) == 21 and line(tab)[0] == "Horace"
}
