import test_tabs { BrowserTab, css, role, wait }
import ./app { kingdom, relative, tab_into_tree }
import ./window { is_inside, open_at }

with test_tabs

fn face(name: Str) -> Text { css(".relative[aria-label^='{name},'] .frame") }

fn is_framed(tab: BrowserTab, target: Str) -> Bool {
  is_inside(tab.bounding_box(target), tab.bounding_box(css(".picture")))
}

fn zoom_of(tab: BrowserTab) -> Text {
  (tab.bounding_box(css(".tree")).width / tab.bounding_box(css(".picture")).width).to_fixed(2)
}

test "a zoomed tree moves to show whoever the keyboard reaches" {
  set_time_limit(120s)
  tab = open_at(1366, 768)
  for _ in 0..2 { tab.click("Zoom in") }
  tab_into_tree(tab)
  tab.press("right")
  wait(1s)
  expect tab.is_focused(relative("Tabitha"))
  expect is_framed(tab, face("Tabitha")) and zoom_of(tab) == "4.00"
  expect is_framed(tab, role(:tooltip))
}
