import test_tabs { BrowserTab, css, role, wait }
import ./measuring { are_clear, boxes, is_inside }
import ./player { open_kingdom, play, portrait, relative, sized, tab_into_tree }

with test_tabs

test "the keyboard reaches the words of everyone on the tree, including those born in play" {
  set_time_limit(120s)
  (land, time) = each(("Mellifera", 6s), ("Cradlemark", 0s))
  tab = play(land, time)
  tab.press("p")
  tab_into_tree(tab)
  var told = Set<Text>()
  everyone = tab.count(css(".tree [aria-label]"))
  for _ in 0..everyone {
    tab.press("right")
    for words in tab.texts(role(:tooltip)) {
      if tab.count(css(".tree [aria-label=\"{words}\"]")) == 1 { told.add(words) }
    }
  }

  expect told.size == everyone and everyone > 20
}

test "the arrow keys go along each row, on to the next and round, but not with Ctrl" {
  tab = open_kingdom("Mellifera")
  tab.focus(relative("Ludwig"))
  for (key, name) in [("ctrl+right", "Ludwig"), ("right", "Tabitha"), ("right", "Ida")] {
    tab.press(key)
    expect tab.is_focused(relative(name))
  }

  expect tab.texts(role(:tooltip))
    == ["Ida, age 3. Too distant, at 5 steps from the monarch. Child of Conrad."]
  for (key, name) in [("home", "Clovis"), ("left", "Jocasta")] {
    tab.press(key)
    expect tab.is_focused(relative(name))
  }
}

fn is_framed(tab: BrowserTab, target: Str) -> Bool {
  is_inside(tab.bounding_box(target), tab.bounding_box(css(".picture")))
}

fn zoom_of(tab: BrowserTab) -> Text {
  (tab.bounding_box(css(".tree")).width / tab.bounding_box(css(".picture")).width).to_fixed(2)
}

test "a zoomed tree moves to show whoever the keyboard reaches" {
  set_time_limit(120s)
  tab = open_kingdom("Mellifera", window: sized(1366, 768))
  for _ in 0..2 { tab.click("Zoom in") }
  tab_into_tree(tab)
  tab.press("right")
  wait(1s)
  expect tab.is_focused(relative("Tabitha"))
  expect is_framed(tab, portrait("Tabitha")) and zoom_of(tab) == "4.00"
  expect is_framed(tab, role(:tooltip))
  expect tab.texts(role(:tooltip))
    == ["Tabitha, age 16. Too distant, at 6 steps from the monarch. Child of Emmeline."]
}

// The pointer rests on the tree, so other faces pass under it.
test "at any zoom, the keyboard's relative is in the frame and described, and the page stays put" {
  set_time_limit(4m)
  (width, height, clicks) = each((1366, 768, 2), (360, 640, 2), (844, 390, 1))
  tab = play("Mellifera", 10s, window: sized(width, height))
  tab.press("p")
  for _ in 0..clicks { tab.click("Zoom in") }
  scale = zoom_of(tab)
  tab.hover(css(".picture"))
  tab_into_tree(tab)
  for _ in 0..tab.count(css(".relative")) {
    wait(250ms)
    expect is_framed(tab, css(".relative:focus .frame")) and zoom_of(tab) == scale
    expect tab.texts(role(:tooltip)) == [tab.name_of(css(".relative:focus"))]
    expect are_clear(boxes(tab, ".traced"), boxes(tab, "#tree-tooltip"))
    expect tab.bounding_box(css("header")).y >= 0.0
    tab.press("left")
  }
}

test "Tab comes back to a beekeeper who is far below the frame" {
  set_time_limit(120s)
  tab = open_kingdom("Mellifera", window: sized(844, 390))
  tab.set_reduced_motion(false)
  for _ in 0..2 { tab.click("Zoom in") }
  tab_into_tree(tab)
  tab.press("home")
  wait(1s)
  expect is_framed(tab, portrait("Clovis")) and not is_framed(tab, portrait("Ludwig"))
  tab_into_tree(tab)
  wait(1s)
  expect is_framed(tab, portrait("Ludwig")) and is_framed(tab, role(:tooltip))
  expect are_clear(boxes(tab, ".traced"), boxes(tab, "#tree-tooltip"))
  expect tab.bounding_box(css("header")).y >= 0.0
}

test "pointing at someone, clicking or tapping describes them and moves nothing" {
  set_time_limit(120s)
  tab = open_kingdom("Mellifera", window: sized(1366, 768))
  tab.click("Zoom in")
  tab_into_tree(tab)
  tab.press("left")
  before = tab.bounding_box(css(".tree"))
  match each("point", "click", "tap") {
    "point" => tab.hover(portrait("Fulk"))
    "click" => tab.click(portrait("Fulk"))
    else => tab.tap(portrait("Fulk"))
  }

  wait(1s)
  expect tab.texts(role(:tooltip)) == [tab.name_of(relative("Fulk"))]
  expect tab.bounding_box(css(".tree")) == before
}
