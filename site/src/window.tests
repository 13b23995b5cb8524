// What's in view without scrolling, in windows of many sizes.
import test_tabs { BoundingBox, BrowserTab, css, open_tab, wait }
import ./app { kingdom, year }

with test_tabs

pub fn open_at(width: Int, height: Int) -> BrowserTab {
  tab = open_tab("/")
  tab.set_frame_rate(4)
  tab.set_reduced_motion(true)
  tab.resize(width, height)
  tab.click("Turn sound off")
  tab
}

pub fn boxes(tab: BrowserTab, selector: Str) -> List<BoundingBox> {
  if tab.is_visible(css(selector)) { tab.bounding_boxes(css(selector)) } else { [] }
}

pub fn is_inside(inner: BoundingBox, outer: BoundingBox) -> Bool {
  outer.x <= inner.x
    and inner.x + inner.width <= outer.x + outer.width
    and outer.y <= inner.y
    and inner.y + inner.height <= outer.y + outer.height
}

pub fn are_clear(these: [BoundingBox], those: [BoundingBox]) -> Bool {
  these.all(box => not those.any(other => box.overlaps(other)))
}

// These should be wholly in the window, and all but the panel's own parts clear of the panel.
fn expect_in_view(tab: BrowserTab, width: Int, height: Int, selector: Str) {
  window = BoundingBox { x: 0.0, y: 0.0, width: F64(width), height: F64(height) }
  expect tab.bounding_boxes(css("header, {selector}, .throne")).all(box => is_inside(box, window))
  expect are_clear(tab.bounding_boxes(css(selector)), boxes(tab, ".throne"))
}

test "in a small window, the goal shows before Begin, and the whole family after it" {
  set_time_limit(120s)
  (width, height) = each((360, 640), (390, 700), (640, 360), (844, 390), (1000, 650))
  tab = open_at(width, height)
  expect_in_view(tab, width, height, ".prologue")
  tab.click("Begin")
  wait(7.3s)
  expect year(tab) == "1277" and tab.count(css(".relative .frame")) == 26
  expect_in_view(tab, width, height, ".year, .relative .frame")
}

test "on a phone held sideways, all six generations of Proboscia are in view" {
  set_time_limit(120s)
  tab = open_at(844, 390)
  tab.click(kingdom("Proboscia"))
  tab.click("Begin")
  wait(37.5s)
  expect year(tab) == "1279" and tab.count(css(".relative[aria-label^='Fergus,']")) == 1
  expect_in_view(tab, 844, 390, ".relative .frame")
}
