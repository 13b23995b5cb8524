// What the page's tests share for finding where things are drawn. These need Chromium.
import test_tabs { BoundingBox, BrowserTab, css }

// How many pixels of the page are above the window.
pub fn scrolled(tab: BrowserTab) -> F64 { 0.0 - tab.bounding_box(css(".page")).y }

pub fn boxes(tab: BrowserTab, selector: Str) -> List<BoundingBox> {
  if tab.is_visible(css(selector)) { tab.bounding_boxes(css(selector)) } else { [] }
}

pub fn is_inside(inner: BoundingBox, outer: BoundingBox) -> Bool {
  outer.x <= inner.x
    and inner.x + inner.width <= outer.x + outer.width
    and outer.y <= inner.y
    and inner.y + inner.height <= outer.y + outer.height
}

pub fn are_clear(these: [BoundingBox], those: [BoundingBox]) -> Bool {
  these.all(box => not those.any(other => box.overlaps(other)))
}

pub fn expect_leads_named(tab: BrowserTab) {
  (leads, frame) = (boxes(tab, ".lead .name"), tab.bounding_box(css(".tree")))
  expect leads.size == tab.count(css(".lead"))
  expect leads.all(name => name.height >= 11.0 and is_inside(name, frame))
  expect are_clear(leads[..1], leads[1..])
  expect are_clear(leads, boxes(tab, ".relative:not(.lead) .name"))
}
