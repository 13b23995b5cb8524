// What's in view without scrolling, in windows of many sizes.
import test_tabs { BoundingBox, BrowserTab, css, open_tab, wait }
import ./measuring { are_clear, boxes, expect_leads_named, is_inside, scrolled }
import ./player {
  big_button, open_kingdom, phone, play, sized, wait_for_epilogue, wait_for_hurried_year, year,
}

with test_tabs

// These should be wholly in the window, and all but the panel's own parts clear of the panel.
fn expect_in_view(tab: BrowserTab, width: Int, height: Int, selector: Str) {
  window = BoundingBox { x: 0.0, y: 0.0, width: F64(width), height: F64(height) }
  expect tab.bounding_boxes(css("header, {selector}, .throne")).all(box => is_inside(box, window))
  expect are_clear(tab.bounding_boxes(css(selector)), boxes(tab, ".throne"))
}

test "in a small window, the goal shows before Begin, and the whole family after it" {
  set_time_limit(120s)
  (width, height) = each((360, 640), (390, 700), (640, 360), (844, 390), (1000, 650))
  tab = open_kingdom("Mellifera", window: sized(width, height))
  expect_in_view(tab, width, height, ".prologue")
  tab.click("Begin")
  wait(7.3s)
  expect year(tab) == "1277" and tab.count(css(".relative .frame")) == 26
  expect_in_view(tab, width, height, ".year, .relative .frame")
  expect tab.texts(css(".lead .name")) == ["Quentin", "Ludwig"]
  expect_leads_named(tab)
}

test "on a phone held sideways, all six generations of Proboscia are in view" {
  set_time_limit(120s)
  tab = play("Proboscia", 24s, window: sized(844, 390))
  wait_for_hurried_year(tab, "1279")
  expect tab.count(css(".relative[aria-label^='Fergus,']")) == 1
  expect_in_view(tab, 844, 390, ".relative .frame")
}

// Everything that's needed to play is in the window, and nothing covers anything else.
fn expect_playable(tab: BrowserTab, width: Int, height: Int) {
  faces = tab.bounding_boxes(css(".relative .frame"))
  expect_in_view(tab, width, height, ".year, .tree, .prologue, .plan")
  frame = tab.bounding_box(css(".picture"))
  expect faces.all(face => is_inside(face, frame) and face.height >= 10.0)
  expect are_clear(faces, boxes(tab, ".almanac, .gazette li, .picture button, .plan"))

  panel = tab.bounding_box(css(".throne"))
  expect boxes(tab, ".throne :is(.advice, li, b, small, button, .seals span)")
    .all(part => is_inside(part, panel))
  parts = boxes(tab, ".year, .prologue, .plan, .advice, .forecast :is(b, small), .power > *")
  expect every i, part in parts { are_clear([part], parts[..i]) }
  expect not tab.overflows_horizontally(css("html"))
}

// The smallest windows, and those on each side of where the layout changes.
fn try_every_window(tab: BrowserTab) {
  for width in [360, 500, 640, 735, 736, 1023, 1024, 1152, 1280, 1920] {
    for height in [360, 480, 607, 608, 640, 736, 1100] {
      if width < 640 and height < 640 { continue }
      tab.resize(width, height)
      expect_playable(tab, width, height)
      expect_leads_named(tab)
    }
  }
}

test "in any window, there's room for the goal and the astrologer's plan together" {
  set_time_limit(4m)
  tab = play(each("Mellifera", "High Muddle"), 42s, window: sized(1366, 768))
  tab.click("Ask the astrologer")
  expect tab.is_visible(css(".prologue")) and tab.is_visible(css(".plan"))
  try_every_window(tab)
}

test "in any window, there's room for a full tree" {
  set_time_limit(16m)
  tab = play("Proboscia", 24s, window: sized(1366, 768))
  wait_for_hurried_year(tab, "1280")
  try_every_window(tab)
}

// Some of these windows are smaller than any that's promised to fit.
test "however far the page is scrolled, the panel stays off the tree" {
  set_time_limit(120s)
  (width, height) = each((360, 640), (640, 360), (1000, 650), (1280, 400), (568, 320), (320, 256))
  tab = open_kingdom("Mellifera", window: sized(width, height))
  for _ in 0..4 {
    expect are_clear(boxes(tab, ".tree"), boxes(tab, ".throne"))
    if width >= 360 and height >= 360 {
      expect 0.0 <= tab.bounding_box(css(".power")).y < F64(height - 50)
    }

    tab.scroll_by(css(".page"), 0.0, 150.0)
    wait(250ms)
  }

  expect height == 400 or tab.bounding_box(css("header")).y < 0.0
}

fn scroll_down(tab: BrowserTab, pixels: F64) {
  tab.scroll_by(css(".power"), 0.0, pixels)
  wait(250ms)
  expect scrolled(tab) > 100.0
}

// The player abdicates too soon, and reads the parchments while the years hurry by.
fn lose_while_scrolled(tab: BrowserTab, pixels: F64) {
  tab.tap(big_button())
  wait(600ms)
  tab.tap("Abdicate")
  scroll_down(tab, pixels)
  wait_for_epilogue(tab, within: 10s)
}

fn expect_stage(tab: BrowserTab, width: Int, height: Int, shown_year: Str, label: Str) {
  wait(600ms)
  expect year(tab) == shown_year and tab.texts(big_button()) == [label]
  expect_in_view(tab, width, height, ".year, .tapestry, .tree, .prologue, .plan")
}

test "on a scrolled phone, asking the astrologer shows the tree, the goal and the plan" {
  set_time_limit(120s)
  (width, height) = each((360, 640), (640, 360))
  tab = open_kingdom("Mellifera", window: phone(width, height))
  lose_while_scrolled(tab, 480.0)
  tab.tap("Ask the astrologer")
  expect_stage(tab, width, height, "1270", "Begin")
  expect tab.is_visible("Crown Ludwig, King Quentin’s beekeeping second cousin.")
  expect tab.texts(css(".plan b")) == ["1276, 1277, 1278"]
}

test "on a scrolled phone, playing again, going back and seeing the tree all show the tree" {
  set_time_limit(120s)
  tab = open_kingdom("Mellifera", window: phone(360, 640))
  lose_while_scrolled(tab, 480.0)
  tab.tap("Play again")
  expect_stage(tab, 360, 640, "1270", "Begin")
  expect tab.is_visible(css(".prologue"))

  lose_while_scrolled(tab, 480.0)
  tab.tap("Look back")
  wait(600ms)
  tab.tap("Go back to 1270")
  expect_stage(tab, 360, 640, "1270", "Resume")

  lose_while_scrolled(tab, 480.0)
  tab.tap("See the tree")
  expect_stage(tab, 360, 640, "1310", "Try again")
}

// The focus is left in a parchment too, where a dialog that closes will put it back.
test "however a game is set up or gone back into, the stage comes into view, and only then" {
  set_time_limit(4m)
  (width, height, pixels) = each((360, 640, 9999.0), (640, 360, 9999.0), (1000, 650, 150.0))
  tab = open_kingdom("Mellifera", window: sized(width, height))
  kingdoms = ["Proboscia", "Invent one", "Mellifera"].map(name => css("nav button", showing: name))
  for control in kingdoms + ["Start over"] {
    tab.focus(control)
    scroll_down(tab, pixels)
    tab.press("enter")
    expect_stage(tab, width, height, year(tab), "Begin")
  }

  for way in ["r", "escape", "Play again", "Go back to 1270", "Try again", "Ask the astrologer"] {
    tab.focus(css(".chronicle ol"))
    scroll_down(tab, pixels)
    for key in ["space", "p", "space", "space"] {
      (place, parchments) = (scrolled(tab), tab.bounding_box(css("aside")).y)
      tab.press(key)
      wait(500ms)

      // Begin takes the goal off the page, so the tree and the parchments can't both stay put.
      // The browser keeps the parchments to the nearest pixel.
      expect scrolled(tab) == place or (tab.bounding_box(css("aside")).y - parchments).abs() < 1.0
    }

    if way != "r" { wait_for_epilogue(tab, within: 10s) }

    match way {
      "Go back to 1270" => tab.click("Look back")
      "Try again" => {
        tab.click("See the tree")
        scroll_down(tab, pixels)
      }
      else => {}
    }

    wait(600ms)
    if way is "r" | "escape" { tab.press(way) } else { tab.click(way) }
    (shown_year, label) = match way {
      "escape" => ("1310", "Try again")
      "Go back to 1270" => ("1270", "Resume")
      else => ("1270", "Begin")
    }

    expect_stage(tab, width, height, shown_year, label)
    tab.press("r")
  }
}

test "on a phone, the page fits and the button is on the screen" {
  tab = open_tab("/")
  tab.resize(390, 700)
  button = tab.bounding_box("Begin")
  expect not tab.overflows_horizontally(css("html")) and button.y + button.height <= 700.0
}
