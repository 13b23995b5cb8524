import random
import test_tabs { BrowserTab, css, open_tab, role, wait }
import ./measuring { are_clear, boxes }
import ./player {
  has_descent, open_kingdom, phone, play, portrait, relative, sized, tab_into_tree,
  wait_for_hurried_year,
}

with test_tabs

test "pointing at someone says why they aren't in line" {
  tab = open_tab("/")
  tab.hover(relative("Ludwig"))
  wait(1s)
  expect tab.texts(role(:tooltip))
    == ["Ludwig, age 18. Too distant, at 6 steps from the monarch. Child of Emmeline."]
}

test "a player with no mouse can find out why the beekeeper isn't in line" {
  tab = open_tab("/")
  if each("keys", "finger") == "keys" { tab_into_tree(tab) } else { tab.tap(relative("Ludwig")) }
  expect tab.texts(role(:tooltip))
    == ["Ludwig, age 18. Too distant, at 6 steps from the monarch. Child of Emmeline."]
}

test "an heir who dies under the pointer is no longer said to be in line" {
  set_time_limit(120s)
  tab = play("Mellifera", 1s)
  tab.hover(relative("Horace"))
  wait(6s)
  expect tab.texts(role(:tooltip)) == ["Horace, 1218–1275. Child of Sigmund."]
}

test "whoever is pointed at is described as they are now, through years, presses and a restart" {
  set_time_limit(120s)
  target = relative(each("Quentin", "Horace", "Mabel", "Tabitha", "Ludwig", "Fulk"))
  tab = play("Mellifera", 0s)
  tab.hover(target)
  for step in ["wait", "wait", "wait", "space", "space", "wait", "p", "r"] {
    if step == "wait" { wait(2s) } else { tab.press(step) }
    expect tab.texts(role(:tooltip)) == [tab.name_of(target)]
  }
}

test "a tooltip goes with the pointer, on Escape, or with the child whom it describes" {
  set_time_limit(120s)
  tab = play("Mellifera", 6s)
  tab.hover(relative("Pepin"))
  expect tab.texts(role(:tooltip))
    == ["Pepin, age 0. In line, at 1 step from the monarch. Child of Quentin and Tabitha."]
  way = each("pointer", "escape", "r")
  if way == "pointer" { tab.hover(css("h1")) } else { tab.press(way) }
  expect tab.texts(role(:tooltip)).is_empty()
}

fn are_traced(tab: BrowserTab, child: Str, parents: [Str]) -> Bool {
  tab.count(css(".traced")) == parents.size
    and parents.all(parent => has_descent(tab, parent, child, among: ".traced"))
}

test "a tooltip names the parents, and just the lines to them stand out while it shows" {
  set_time_limit(120s)
  tab = play("Mellifera", 6s)
  tab.hover(portrait("Pepin"))
  expect tab.texts(role(:tooltip))
    == ["Pepin, age 0. In line, at 1 step from the monarch. Child of Quentin and Tabitha."]
  expect are_traced(tab, "Pepin", ["Quentin", "Tabitha"])
  tab.hover(portrait("Clovis"))
  expect tab.texts(role(:tooltip)) == ["Clovis, 1157–1231."] and are_traced(tab, "Clovis", [])
  tab.hover(portrait("Horace"))
  expect tab.texts(role(:tooltip)) == ["Horace, 1218–1275. Child of Sigmund."]
  expect are_traced(tab, "Horace", ["Sigmund"])
  tab.press("escape")
  expect are_traced(tab, "Horace", [])
}

test "the youngest generation's tooltips don't cover the lines to their parents" {
  set_time_limit(120s)
  tab = play("Proboscia", 24s, window: sized(1366, 768))
  wait_for_hurried_year(tab, "1279")
  tab.press("p")
  for (width, height) in [(1366, 768), (360, 640), (640, 360), (844, 390), (1280, 560)] {
    tab.hover(css("h1"))
    tab.resize(width, height)
    tab.hover(portrait("Rowena"))
    wait(250ms)
    expect tab.has_text(role(:tooltip), "Child of Winifred and Ethelred.")
    expect are_traced(tab, "Rowena", ["Winifred", "Ethelred"])
    expect are_clear(boxes(tab, ".traced"), boxes(tab, "#tree-tooltip"))
  }
}

test "every tap on Ludwig leaves his tooltip showing, until a tap elsewhere" {
  set_time_limit(120s)
  tab = open_kingdom("Mellifera", window: phone(360, 640))
  for _ in 0..4 {
    tab.tap(portrait("Ludwig"))
    wait(1s)
    expect tab.texts(role(:tooltip))
      == ["Ludwig, age 18. Too distant, at 6 steps from the monarch. Child of Emmeline."]
  }

  tab.tap(portrait("Quentin"))
  expect tab.texts(role(:tooltip)) == ["Quentin, age 18. On the throne, for now. Child of Horace."]
  tab.tap(css(".year"))
  expect tab.texts(role(:tooltip)).is_empty()
}

type Pointing = tap | tap_beside_a_finger | click

fn point_out(tab: BrowserTab, target: Str, way: Pointing) {
  if way == :tap_beside_a_finger { tab.finger_down(css(".advice"), 5.0, 5.0, finger: 2) }
  if way == :click {
    tab.click(target)
  } else {
    box = tab.bounding_box(target)
    tab.finger_down(target, box.width / 2.0, box.height / 2.0)
    tab.finger_up()
  }

  if way == :tap_beside_a_finger { tab.finger_up(finger: 2) }
}

test "whatever came before, the tooltip is that of whoever was last tapped or clicked" {
  set_time_limit(4m)
  var rng = random.new(each(0..2))
  tab = open_kingdom("Mellifera", window: phone(360, 640))
  tab.tap("Begin")
  for _ in 0..30 {
    way = Pointing.all[rng.below(Pointing.all.size)]
    if rng.below(4) == 0 { tab.press("escape") }
    if [some("Ludwig"), "Ludwig", "Quentin", none][rng.below(4)] is some(name) {
      point_out(tab, portrait(name), way)
      wait(750ms)
      expect tab.texts(role(:tooltip)) == [tab.name_of(relative(name))]
    } else {
      point_out(tab, css(".year"), way)
      wait(750ms)
      expect tab.texts(role(:tooltip)).is_empty()
    }
  }
}

test "a swipe or a drag that starts on a relative leaves no tooltip" {
  set_time_limit(120s)
  tab = open_kingdom("Mellifera", window: phone(360, 640))
  if each(false, true) { tab.tap("Zoom in") }
  tab.finger_down(portrait("Ludmila"), 9.0, 9.0)
  tab.finger_move(portrait("Ludmila"), 9.0, -80.0)
  tab.finger_up()
  expect tab.texts(role(:tooltip)).is_empty()
}
