import test_tabs { BrowserTab, becomes_true, css, wait }
import ./app { kingdom, play_for, year }

with test_tabs

// Plays a land to its epilogue, with a press at each of these times after Begin.
fn finish(land: Str, presses: [Duration]) -> BrowserTab {
  tab = play_for(0s)
  tab.click(kingdom(land))
  tab.click("Begin")
  for i, time in presses {
    wait(time - if i == 0 { 0s } else { presses[i - 1] })
    tab.click("Abdicate")
  }

  await_epilogue(tab)
  tab
}

fn await_epilogue(tab: BrowserTab) {
  expect becomes_true(45s, () => tab.count(css(".epilogue")) == 1)
}

fn look_back_on(land: Str, presses: [Duration]) -> BrowserTab {
  tab = finish(land, presses)
  tab.click("Look back")
  tab
}

fn told_openings(tab: BrowserTab) -> List<Text> { tab.texts(css(".openings li, p.openings")) }

fn told_loss(tab: BrowserTab) -> List<Text> { tab.texts(css(".loss")) }

test "a player who waits in Proboscia is told of two openings, and when hope was lost" {
  tab = look_back_on("Proboscia", [])
  expect told_openings(tab) == [
    "Opened in 1251: Godfrey turns 50. Closed in 1254: Winifred is born to Rupert.",
    "Opened in 1263: Gertrude turns 50. Closed in 1266: Fergus is born to Cecily.",
  ]
  expect told_loss(tab) == ["Hope was lost in 1266: Fergus is born to Cecily."]
}

test "in High Muddle no opening comes, and a birthday or an abdication loses hope" {
  (presses, cause) =
    each<(List<Duration>, Text)>(([], "Ingrid turns 16"), ([8.5s, 10.5s], "Basil abdicates"))
  tab = look_back_on("High Muddle", presses)
  expect told_openings(tab) == ["No opening came."]
  expect told_loss(tab) == ["Hope was lost in 1413: {cause}."]
}

test "Spinstria's openings come and go with weddings" {
  tab = look_back_on("Spinstria", [])
  expect told_openings(tab).size == 3
  expect told_openings(tab)[1]
    == "Opened in 1515: Sigrid marries cousin Cuthbert. Closed in 1519: Olga marries cousin Casimir."
  expect told_loss(tab) == ["Hope was lost in 1523: Sigmund marries abroad, in San Siesta."]
}

test "looking back is the epilogue's main button only after a loss" {
  (presses, main) =
    each<(List<Duration>, Text)>(([2.5s], "Look back"), ([6.5s, 6.9s, 7.5s], "On to Proboscia"))
  tab = finish("Mellifera", presses)
  expect tab.texts(css("dialog .primary")) == [main] and tab.is_visible("Look back")
}

test "closing the look back returns to where it was opened, and the game's keys don't reach past it" {
  set_time_limit(120s)
  tab = finish("Mellifera", each<List<Duration>>([2.5s], [6.5s, 6.9s, 7.5s]))
  if each("epilogue", "tree") == "tree" { tab.click("See the tree") }
  before = tab.screen()
  for way in ["escape", "button"] {
    tab.click("Look back")
    for key in ["r", "p"] { tab.press(key) }
    expect tab.is_visible("Looking back on Mellifera")
    if way == "escape" { tab.press("escape") } else { tab.click("Close") }
    expect tab.screen() == before and tab.is_focused("Look back")
  }
}

fn ribbon() -> Text { css(".picker") }

fn pick(tab: BrowserTab) -> Text { tab.texts(css(".clasp")).join("") }

// The first year that the keys can pick, the one that's picked to start with, and the last.
fn picks(tab: BrowserTab) -> List<Text> {
  start = pick(tab)
  for key in ["home", "left"] { tab.press(key) }
  first = pick(tab)
  for key in ["end", "right"] { tab.press(key) }
  expect tab.attribute(ribbon(), "aria-valuemin") == first
  expect tab.attribute(ribbon(), "aria-valuemax") == pick(tab)
  [first, start, pick(tab)]
}

test "only a year that began with hope can be picked, and the pick starts two years early" {
  set_time_limit(120s)
  (land, presses, expected) = each<(Text, List<Duration>, List<Text>)>(
    ("Proboscia", [], ["1242", "1264", "1266"]),
    ("Mellifera", [2.5s], ["1270", "1270", "1272"]),
    ("Mellifera", [500ms], ["1270", "1270", "1270"]),
    ("Mellifera", [6.5s, 6.9s, 7.5s], ["1270", "1275", "1277"]),
  )
  expect picks(look_back_on(land, presses)) == expected
}

test "each arrow key moves the pick by a year" {
  tab = look_back_on("Mellifera", [6.5s, 6.9s, 7.5s])
  for (key, picked) in [("left", "1274"), ("down", "1273"), ("up", "1274"), ("right", "1275")] {
    tab.press(key)
    expect pick(tab) == picked and tab.attribute(ribbon(), "aria-valuenow") == picked
  }
}

// Mellifera's ribbon has the 41 years from 1270.
fn year_at(tab: BrowserTab, x: F64) -> F64 {
  band = tab.bounding_box(css(".band"))
  1270.0 + 41.0 * (x - band.x) / band.width
}

fn spans(tab: BrowserTab, selector: Str) -> List<Text> {
  tab.bounding_boxes(css(selector)).map(
    box => "{year_at(tab, box.x).to_fixed(1)} to {year_at(tab, box.x + box.width).to_fixed(1)}"
  )
}

// Hope goes at 9.2 seconds, so the years hurry on to the third press.
test "the ribbon is gold in an opening and dark without hope, and has a seal for each abdication" {
  set_time_limit(120s)
  tab = look_back_on("Mellifera", [6.5s, 6.9s, 9.5s])
  expect spans(tab, ".band .gold") == ["1275.6 to 1279.2"]
  expect spans(tab, ".band .dark") == ["1279.2 to 1311.0"]
  knots = [1, 2, 3].map(i => tab.attribute(css(".pendants path:nth-child({i})"), "d") else "")
  expect knots.map(d => ((d.words().list()[1].to_float() else 0.0) * 0.41).to_fixed(1))
    == ["6.5", "6.9", "11.6"]
  expect [1, 2, 3].map(i => tab.name_of(css(".pendants .wax:nth-of-type({i})")))
    == ["Quentin abdicates in 1276", "Pepin abdicates in 1276", "Tabitha abdicates in 1281"]
}

test "a pointer or a finger picks the year under it, and can't be dragged into the dark" {
  set_time_limit(120s)
  tab = look_back_on("Mellifera", [6.5s, 6.9s, 9.5s])
  a_year = tab.bounding_box(ribbon()).width / 41.0
  by_finger = each(false, true)
  for i, (along, picked) in [(3.9, "1273"), (5.1, "1275"), (30.0, "1279"), (-1.0, "1270")] {
    if not by_finger { tab.point_at(ribbon(), along * a_year, 45.0) }
    match (by_finger, i) {
      (false, 0) => tab.pointer_down()
      (true, 0) => tab.finger_down(ribbon(), along * a_year, 45.0)
      (true, _) => tab.finger_move(ribbon(), along * a_year, 45.0)
      else => {}
    }

    expect pick(tab) == picked
  }

  if by_finger { tab.finger_up() } else { tab.pointer_up() }
  tab.hover(ribbon())
  expect pick(tab) == "1270"
}
