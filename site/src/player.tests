// What the page's tests share: opening the page, playing, and reading back what it shows.
import test_tabs { BrowserTab, becomes_true, css, open_blank_tab, open_tab, wait }

// Opening the page and playing

// Sound would move each test to Chromium, which is much slower.
pub fn play_for(time: Duration) -> BrowserTab {
  tab = open_tab("/")
  tab.set_frame_rate(10)
  tab.click("Turn sound off")
  tab.click("Begin")
  wait(time)
  tab
}

pub fn open_at(width: Int, height: Int, has_touch_screen: Bool = false) -> BrowserTab {
  tab = open_blank_tab()
  if has_touch_screen { tab.add_touch_screen() }
  tab.visit("/")
  tab.set_frame_rate(4)
  tab.set_reduced_motion(true)
  tab.resize(width, height)
  tab.click("Turn sound off")
  tab
}

pub fn open_phone(width: Int, height: Int) -> BrowserTab {
  open_at(width, height, has_touch_screen: true)
}

// For a player who waits, Proboscia's years hurry by from 1266.
pub fn watch_proboscia_until(tab: BrowserTab, until: Str) {
  tab.click(kingdom("Proboscia"))
  tab.click("Begin")
  wait(24s)
  tab.set_frame_rate(10)
  expect becomes_true(3s, () => year(tab) == until)
}

pub fn tab_into_tree(tab: BrowserTab) {
  tab.focus("How to play")
  for _ in 0..5 {
    if tab.count(css(".relative:focus")) == 0 { tab.press("tab") }
  }
}

pub fn await_epilogue(tab: BrowserTab) {
  expect becomes_true(45s, () => tab.count(css(".epilogue")) == 1)
}

// Things to point at

pub fn big_button() -> Text { css(".power button") }

pub fn kingdom(name: Str) -> Text { css("nav span", text: name) }

// One of the faces by the button.
pub fn face(name: Str) -> Text { css(".forecast b", text: name) }

// Someone on the tree, with their name and number.
pub fn relative(name: Str) -> Text { css(".relative[aria-label^='{name},']") }

// Just the round picture of someone on the tree.
pub fn portrait(name: Str) -> Text { css(".relative[aria-label^='{name},'] .frame") }

// What the page shows

pub fn year(tab: BrowserTab) -> Text { tab.texts(css(".year")).join("") }

pub fn advice(tab: BrowserTab) -> Text { tab.texts(css(".advice")).join("") }

pub fn forecast(tab: BrowserTab) -> List<Text> { tab.texts(css(".forecast b")) }

pub fn has_reign(tab: BrowserTab, monarch: Str, seals: Int) -> Bool {
  forecast(tab)[0] == monarch and tab.is_visible("{seals.with_noun("seal", "seals")} left")
}

pub fn line(tab: BrowserTab) -> List<Text> { tab.texts(css(".succession b")) }

pub fn places(tab: BrowserTab) -> List<Text> {
  (ranks, names) = (tab.texts(css(".succession .place")), line(tab))
  merits = tab.texts(css(".succession small"))
  List.filled_by(names.size, i => "{ranks[i]} {names[i]}, {merits[i]}")
}

pub fn numbers(text: Str?) -> List<Int> {
  (text else "")
    .replace("(", " ")
    .replace(")", " ")
    .words()
    .list()
    .filter_map(word => word.to_int())
}
