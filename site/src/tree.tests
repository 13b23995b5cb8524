import test_tabs { BrowserTab, css, open_tab, role, wait }
import ./atlas { Land }
import ./measuring { are_clear, boxes, expect_leads_named, is_inside }
import ./player {
  has_descent, kingdom, line, numbers, open_kingdom, play, portrait, position_of, relative, sized,
  tab_into_tree, wait_for_hurried_year,
}

with test_tabs

fn is_framed(tab: BrowserTab, target: Str) -> Bool {
  is_inside(tab.bounding_box(target), tab.bounding_box(css(".picture")))
}

fn zoom_of(tab: BrowserTab) -> Text {
  (tab.bounding_box(css(".tree")).width / tab.bounding_box(css(".picture")).width).to_fixed(2)
}

test "a zoomed tree moves to show whoever the keyboard reaches" {
  set_time_limit(120s)
  tab = open_kingdom("Mellifera", window: sized(1366, 768))
  for _ in 0..2 { tab.click("Zoom in") }
  tab_into_tree(tab)
  tab.press("right")
  wait(1s)
  expect tab.is_focused(relative("Tabitha"))
  expect is_framed(tab, portrait("Tabitha")) and zoom_of(tab) == "4.00"
  expect is_framed(tab, role(:tooltip))
  expect tab.texts(role(:tooltip))
    == ["Tabitha, age 16. Too distant, at 6 steps from the monarch. Child of Emmeline."]
}

// The pointer rests on the tree, so other faces pass under it.
test "at any zoom, the keyboard's relative is in the frame and described, and the page stays put" {
  set_time_limit(4m)
  (width, height, clicks) = each((1366, 768, 2), (360, 640, 2), (844, 390, 1))
  tab = play("Mellifera", 10s, window: sized(width, height))
  tab.press("p")
  for _ in 0..clicks { tab.click("Zoom in") }
  scale = zoom_of(tab)
  tab.hover(css(".picture"))
  tab_into_tree(tab)
  for _ in 0..tab.count(css(".relative")) {
    wait(250ms)
    expect is_framed(tab, css(".relative:focus .frame")) and zoom_of(tab) == scale
    expect tab.texts(role(:tooltip)) == [tab.name_of(css(".relative:focus"))]
    expect are_clear(boxes(tab, ".traced"), boxes(tab, "#tree-tooltip"))
    expect tab.bounding_box(css("header")).y >= 0.0
    tab.press("left")
  }
}

test "Tab comes back to a beekeeper who is far below the frame" {
  set_time_limit(120s)
  tab = open_kingdom("Mellifera", window: sized(844, 390))
  tab.set_reduced_motion(false)
  for _ in 0..2 { tab.click("Zoom in") }
  tab_into_tree(tab)
  tab.press("home")
  wait(1s)
  expect is_framed(tab, portrait("Clovis")) and not is_framed(tab, portrait("Ludwig"))
  tab_into_tree(tab)
  wait(1s)
  expect is_framed(tab, portrait("Ludwig")) and is_framed(tab, role(:tooltip))
  expect are_clear(boxes(tab, ".traced"), boxes(tab, "#tree-tooltip"))
  expect tab.bounding_box(css("header")).y >= 0.0
}

test "pointing at someone, clicking or tapping describes them and moves nothing" {
  set_time_limit(120s)
  tab = open_kingdom("Mellifera", window: sized(1366, 768))
  tab.click("Zoom in")
  tab_into_tree(tab)
  tab.press("left")
  before = tab.bounding_box(css(".tree"))
  match each("point", "click", "tap") {
    "point" => tab.hover(portrait("Fulk"))
    "click" => tab.click(portrait("Fulk"))
    else => tab.tap(portrait("Fulk"))
  }

  wait(1s)
  expect tab.texts(role(:tooltip)) == [tab.name_of(relative("Fulk"))]
  expect tab.bounding_box(css(".tree")) == before
}

test "in each land, every monarch's name is legible, on a phone and on a tablet" {
  set_time_limit(120s)
  tab = play(Land.all[each(0..6)].title, 7s, window: sized(360, 640))
  for _ in 0..4 {
    for (width, height) in [(360, 640), (600, 900)] {
      tab.resize(width, height)
      expect_leads_named(tab)
    }

    tab.press("space")
  }
}

test "the arrows are drawn under every name" {
  tab = play("Mellifera", 6s)
  expect tab.count(css(".hop")) == 3
  expect tab.count(css("g:has(> .hop) ~ .relative .name")) == tab.count(css(".name"))
}

test "on a phone, zooming makes room for the other names" {
  set_time_limit(120s)
  tab = open_kingdom("Mellifera", window: sized(360, 640))
  expect tab.texts(css(".name")) == ["Quentin", "Ludwig"]
  for _ in 0..2 {
    tab.click("Zoom in")
    expect tab.texts(css(".name")).size == 21
    expect_leads_named(tab)
  }
}

test "the tree starts with those born so far, and marks the dead and the emigrants" {
  tab = open_tab("/")
  expect tab.count(css(".relative")) == 21 and tab.count(css(".descent")) == 20
  expect tab.texts(css(".relative.lead .name")) == ["Quentin", "Ludwig"]
  expect tab.texts(css(".relative.dead .name"))
    == ["Clovis", "Humphrey", "Sigmund", "Edith", "Otto", "Beatrix", "Emmeline"]
  expect tab.texts(css(".relative:has(.ship) .name")) == ["Fulk", "Cordelia"]
  expect tab.texts(css(".relative.in-line .name"))
    == ["Horace", "Ludmila", "Conrad", "Nesta", "Lavinia", "Mabel"]
  expect tab.texts(css(".relative .position")) == ["1", "4", "5", "6", "2", "3"]
}

test "cousins are joined when they marry, and their child has a line to each" {
  tab = play("Mellifera", 3s)
  expect tab.count(css(".marriage")) == 0
  wait(3s)
  expect tab.count(css(".marriage")) == 1 and tab.count(css(".descent.tangled")) == 2
}

test "a child's lines of descent start under its own parents" {
  tab = play("Mellifera", 6s)
  (parent, child) = each(("Quentin", "Pepin"), ("Tabitha", "Pepin"), ("Emmeline", "Ludwig"))
  expect has_descent(tab, parent, child)
}

test "the crown is drawn on the monarch, and dark glasses on whoever abdicated" {
  tab = play("Mellifera", 6s)
  tab.click("Abdicate")
  crown = (tab.attribute(css(".tree .crown"), "style") else "").replace("px", " ")
  expect numbers(crown) == position_of(tab, "Pepin")
  expect tab.texts(css(".relative:has(path.eye) .name")) == ["Quentin"]
}

fn touches(tab: BrowserTab, name: Str, point: [Int]) -> Bool {
  place = position_of(tab, name)
  (place[0] - point[0]).abs() < 30 and (place[1] - point[1]).abs() < 30
}

fn is_hop(tab: BrowserTab, number: Int, from: Str, to: Str) -> Bool {
  path = numbers(tab.attribute(css(".hop:nth-of-type({number})"), "d"))
  touches(tab, from, path[..2]) and touches(tab, to, path[4..])
}

test "in an opening, a path is drawn through each monarch to come" {
  tab = play("Mellifera", 5s)
  expect tab.count(css(".hop")) == 1 and is_hop(tab, 1, "Quentin", "Horace")
  wait(1s)
  expect tab.count(css(".hop")) == 3 and is_hop(tab, 1, "Quentin", "Pepin")
  expect is_hop(tab, 2, "Pepin", "Tabitha") and is_hop(tab, 3, "Tabitha", "Ludwig")
}

// The six lands have no such life. In this kingdom, Eudora marries in 1365 and dies in 1367.
test "someone who is soon to marry and to die has both omens, side by side" {
  set_time_limit(120s)
  tab = open_kingdom("Mellifera")
  for _ in 0..13 { tab.click("Invent one") }
  tab.click("Begin")
  wait(3.5s)
  wedding = tab.bounding_box(css(".omen:has(+ .omen) .wedding"))
  expect not wedding.overlaps(tab.bounding_box(css(".omen + .omen .death")))
}

test "moving from a large family to a small one leaves nobody behind" {
  tab = play("Proboscia", 24s)
  wait_for_hurried_year(tab, "1281")
  tab.click(kingdom("Mellifera"))
  expect tab.count(css(".relative")) == 21 and line(tab)[0] == "Horace"
}

test "the keyboard reaches the words of everyone on the tree, including those born in play" {
  set_time_limit(120s)
  (land, time) = each(("Mellifera", 6s), ("Cradlemark", 0s))
  tab = play(land, time)
  tab.press("p")
  tab_into_tree(tab)
  var told = Set<Text>()
  everyone = tab.count(css(".tree [aria-label]"))
  for _ in 0..everyone {
    tab.press("right")
    for words in tab.texts(role(:tooltip)) {
      if tab.count(css(".tree [aria-label=\"{words}\"]")) == 1 { told.add(words) }
    }
  }

  expect told.size == everyone and everyone > 20
}

test "the arrow keys go along each row, on to the next and round, but not with Ctrl" {
  tab = open_kingdom("Mellifera")
  tab.focus(relative("Ludwig"))
  for (key, name) in [("ctrl+right", "Ludwig"), ("right", "Tabitha"), ("right", "Ida")] {
    tab.press(key)
    expect tab.is_focused(relative(name))
  }

  expect tab.texts(role(:tooltip))
    == ["Ida, age 3. Too distant, at 5 steps from the monarch. Child of Conrad."]
  for (key, name) in [("home", "Clovis"), ("left", "Jocasta")] {
    tab.press(key)
    expect tab.is_focused(relative(name))
  }
}
