import test_tabs { BrowserTab, css }
import ./player { look_back_on, pick, picks, play_to_epilogue, ribbon }

with test_tabs

test "only a year that began with hope can be picked, and the pick starts two years early" {
  set_time_limit(120s)
  (land, presses, expected) = each<(Text, List<Duration>, List<Text>)>(
    ("Proboscia", [], ["1242", "1264", "1266"]),
    ("Mellifera", [2.5s], ["1270", "1270", "1272"]),
    ("Mellifera", [500ms], ["1270", "1270", "1270"]),
    ("Mellifera", [6.5s, 6.9s, 7.5s], ["1270", "1275", "1277"]),
  )
  expect picks(look_back_on(land, presses)) == expected
}

test "each arrow key moves the pick by a year" {
  tab = look_back_on("Mellifera", [6.5s, 6.9s, 7.5s])
  for (key, picked) in [("left", "1274"), ("down", "1273"), ("up", "1274"), ("right", "1275")] {
    tab.press(key)
    expect pick(tab) == picked and tab.attribute(ribbon(), "aria-valuenow") == picked
  }
}

// Mellifera's ribbon has the 41 years from 1270.
fn year_at(tab: BrowserTab, x: F64) -> F64 {
  band = tab.bounding_box(css(".band"))
  1270.0 + 41.0 * (x - band.x) / band.width
}

fn spans(tab: BrowserTab, selector: Str) -> List<Text> {
  tab.bounding_boxes(css(selector)).map(
    box => "{year_at(tab, box.x).to_fixed(1)} to {year_at(tab, box.x + box.width).to_fixed(1)}"
  )
}

// Hope goes at 9.2 seconds, so the years hurry on to the third press.
test "the ribbon is gold in an opening and dark without hope, and has a seal for each abdication" {
  set_time_limit(120s)
  tab = look_back_on("Mellifera", [6.5s, 6.9s, 9.5s])
  expect spans(tab, ".band .gold") == ["1275.6 to 1279.2"]
  expect spans(tab, ".band .dark") == ["1279.2 to 1311.0"]
  knots = [1, 2, 3].map(i => tab.attribute(css(".pendants path:nth-child({i})"), "d") else "")
  expect knots.map(d => ((d.words().list()[1].to_float() else 0.0) * 0.41).to_fixed(1))
    == ["6.5", "6.9", "11.6"]
  expect [1, 2, 3].map(i => tab.name_of(css(".pendants .wax:nth-of-type({i})")))
    == ["Quentin abdicates in 1276", "Pepin abdicates in 1276", "Tabitha abdicates in 1281"]
}

test "a pointer or a finger picks the year under it, and can't be dragged into the dark" {
  set_time_limit(120s)
  tab = look_back_on("Mellifera", [6.5s, 6.9s, 9.5s])
  a_year = tab.bounding_box(ribbon()).width / 41.0
  by_finger = each(false, true)
  for i, (along, picked) in [(3.9, "1273"), (5.1, "1275"), (30.0, "1279"), (-1.0, "1270")] {
    if not by_finger { tab.point_at(ribbon(), along * a_year, 45.0) }
    match (by_finger, i) {
      (false, 0) => tab.pointer_down()
      (true, 0) => tab.finger_down(ribbon(), along * a_year, 45.0)
      (true, _) => tab.finger_move(ribbon(), along * a_year, 45.0)
      else => {}
    }

    expect pick(tab) == picked
  }

  if by_finger { tab.finger_up() } else { tab.pointer_up() }
  tab.hover(ribbon())
  expect pick(tab) == "1270"
}

test "after a win, the crowned beekeeper hangs after the seals, and only a plain arrow picks" {
  set_time_limit(120s)
  tab = play_to_epilogue("Mellifera", [6.5s, 6.9s, 7.5s])
  expect tab.texts(css(".chronicle li:first-child > *"))
    == ["King Ludwig the Beekeeper", "ever after", "1277. Wore the crown over the veil."]
  tab.click("Look back")
  expect tab.texts(css(".pendants .wax")) == ["Q", "P", "T"]
  expect tab.count(css(".victor .beekeeper")) == 1 and tab.count(css(".victor .ruby")) == 1
  hanging = tab.bounding_boxes(css(".pendants > :is(.wax, .victor)")).map(box => box.x)
  expect hanging.size == 4 and hanging == hanging.sorted()
  expect hanging[3] == tab.bounding_box(css(".victor")).x
  expect pick(tab) == "1275"
  for (key, picked) in [("ctrl+left", "1275"), ("alt+right", "1275"), ("left", "1274")] {
    tab.press(key)
    expect pick(tab) == picked
  }
}
