// What the page's tests share: opening the page, playing, and reading back what it shows.
//
// Most of them play Mellifera, where the answers were worked out by hand from this part of the
// family. King Quentin has a father, Horace (died 1275), sisters Lavinia and Mabel, an aunt,
// Ludmila (died 1273), and her children Conrad and Nesta. Lavinia has Oswald in 1271, Alaric in
// 1273 and Edmund in 1274. In 1273 Quentin marries his second cousin Tabitha, the sister of Ludwig
// the beekeeper. They have Pepin in the summer of 1275, Jasper early in 1279, and Dagmar in 1287.
import test_tabs { BrowserTab, becomes_true, css, open_blank_tab, wait }

// Opening the page and playing

// A test that gives its window a size runs in Chromium, which is much slower.
pub data TestWindow { width: Int, height: Int, has_touch_screen: Bool }

pub fn sized(width: Int, height: Int) -> TestWindow {
  TestWindow { width, height, has_touch_screen: false }
}

pub fn phone(width: Int, height: Int) -> TestWindow {
  TestWindow { width, height, has_touch_screen: true }
}

// A kingdom before Begin. The sound is off, since that would need Chromium too.
pub fn open_kingdom(land: Str, window: TestWindow? = none, browser: Str = "tab") -> BrowserTab {
  tab = open_blank_tab(browser: browser)
  if window?.has_touch_screen == true { tab.add_touch_screen() }
  tab.visit("/")
  tab.set_frame_rate(if window is none { 10 } else { 4 })
  if window is some(size) {
    tab.set_reduced_motion(true)
    tab.resize(size.width, size.height)
  }

  tab.click("Turn sound off")

  // The page opens on Mellifera.
  if land != "Mellifera" { tab.click(kingdom(land)) }
  tab
}

// A kingdom this long after Begin.
pub fn play(land: Str, time: Duration, window: TestWindow? = none) -> BrowserTab {
  tab = open_kingdom(land, window: window)
  tab.click("Begin")
  wait(time)
  tab
}

// A kingdom's epilogue, after a press at each of these times after Begin.
pub fn play_to_epilogue(land: Str, presses: [Duration]) -> BrowserTab {
  tab = play(land, 0s)
  for i, time in presses {
    wait(time - if i == 0 { 0s } else { presses[i - 1] })
    tab.click("Abdicate")
  }

  wait_for_epilogue(tab)
  tab
}

// The look back at such a game.
pub fn look_back_on(land: Str, presses: [Duration]) -> BrowserTab {
  tab = play_to_epilogue(land, presses)
  tab.click("Look back")
  tab
}

pub fn has_epilogue(tab: BrowserTab) -> Bool { tab.count(css(".epilogue")) == 1 }

// No game lasts 45 seconds.
pub fn wait_for_epilogue(tab: BrowserTab, within: Duration = 45s) {
  expect becomes_true(within, () => has_epilogue(tab))
}

// Once hope is gone, eight years pass each second, so fewer frames than this could skip one.
pub fn wait_for_hurried_year(tab: BrowserTab, awaited: Str) {
  tab.set_frame_rate(10)
  expect becomes_true(3s, () => year(tab) == awaited)
}

pub fn tab_into_tree(tab: BrowserTab) {
  tab.focus("How to play")
  for _ in 0..5 {
    if tab.count(css(".relative:focus")) == 0 { tab.press("tab") }
  }
}

// Things to point at

pub fn big_button() -> Text { css(".power button") }

pub fn kingdom(name: Str) -> Text { css("nav span", text: name) }

// One of the faces by the button.
pub fn face(name: Str) -> Text { css(".forecast b", text: name) }

// Someone on the tree, with their name and number.
pub fn relative(name: Str) -> Text { css(".relative[aria-label^='{name},']") }

// Just the round picture of someone on the tree.
pub fn portrait(name: Str) -> Text { css(".relative[aria-label^='{name},'] .frame") }

pub fn ribbon() -> Text { css(".picker") }

// What the page shows

pub fn year(tab: BrowserTab) -> Text { tab.texts(css(".year")).join("") }

pub fn advice(tab: BrowserTab) -> Text { tab.texts(css(".advice")).join("") }

pub fn forecast(tab: BrowserTab) -> List<Text> { tab.texts(css(".forecast b")) }

pub fn has_reign(tab: BrowserTab, monarch: Str, seals: Int) -> Bool {
  forecast(tab)[0] == monarch and tab.is_visible("{seals.with_noun("seal", "seals")} left")
}

pub fn line(tab: BrowserTab) -> List<Text> { tab.texts(css(".succession b")) }

pub fn places(tab: BrowserTab) -> List<Text> {
  (ranks, names) = (tab.texts(css(".succession .place")), line(tab))
  merits = tab.texts(css(".succession small"))
  List.filled_by(names.size, i => "{ranks[i]} {names[i]}, {merits[i]}")
}

// The year that's picked on the ribbon.
pub fn pick(tab: BrowserTab) -> Text { tab.texts(css(".clasp")).join("") }

// The first year that the keys can pick, the one that's picked to start with, and the last.
pub fn picks(tab: BrowserTab) -> List<Text> {
  start = pick(tab)
  for key in ["home", "left"] { tab.press(key) }
  first = pick(tab)
  for key in ["end", "right"] { tab.press(key) }
  expect tab.attribute(ribbon(), "aria-valuemin") == first
  expect tab.attribute(ribbon(), "aria-valuemax") == pick(tab)
  [first, start, pick(tab)]
}

// Such as "2 of 3 bees", in the epilogue or by a kingdom's name.
pub fn bees(tab: BrowserTab, place: Str) -> Text? {
  tab.attribute(css("{place} .bees"), "aria-label")
}

// Where someone stands on the tree, as x and y in its own units.
pub fn position_of(tab: BrowserTab, name: Str) -> List<Int> {
  numbers(tab.attribute(relative(name), "transform"))
}

// Whether just one of these lines runs from under the parent's name to the child's portrait.
pub fn has_descent(tab: BrowserTab, parent: Str, child: Str, among: Str = ".descent") -> Bool {
  (from, to) = (position_of(tab, parent), position_of(tab, child))
  tab.count(css("{among}[d^='M {from[0]} {from[1] + 41} '][d$=' {to[0]} {to[1] - 20}']")) == 1
}

pub fn numbers(text: Str?) -> List<Int> {
  (text else "")
    .replace("(", " ")
    .replace(")", " ")
    .words()
    .list()
    .filter_map(word => word.to_int())
}
