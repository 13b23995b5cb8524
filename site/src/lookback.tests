import test_tabs { BoundingBox, BrowserTab, css, wait }
import ./measuring { are_clear, boxes, is_inside }
import ./player {
  advice, bees, forecast, has_reign, look_back_on, pick, picks, play_to_epilogue, relative, ribbon,
  wait_for_epilogue, year,
}

with test_tabs

fn told_openings(tab: BrowserTab) -> List<Text> { tab.texts(css(".openings li, p.openings")) }

fn told_loss(tab: BrowserTab) -> List<Text> { tab.texts(css(".loss")) }

test "a player who waits in Proboscia is told of two openings, and when hope was lost" {
  set_time_limit(120s)
  tab = look_back_on("Proboscia", [])
  expect told_openings(tab) == [
    "Opened in 1251: Godfrey turns 50. Closed in 1254: Winifred is born to Rupert.",
    "Opened in 1263: Gertrude turns 50. Closed in 1266: Fergus is born to Cecily.",
  ]
  expect told_loss(tab) == ["Hope was lost in 1266: Fergus is born to Cecily."]
}

test "in High Muddle no opening comes, and a birthday or an abdication loses hope" {
  set_time_limit(120s)
  (presses, cause) =
    each<(List<Duration>, Text)>(([], "Ingrid turns 16"), ([8.5s, 10.5s], "Basil abdicates"))
  tab = look_back_on("High Muddle", presses)
  expect told_openings(tab) == ["No opening came."]
  expect told_loss(tab) == ["Hope was lost in 1413: {cause}."]
}

test "Spinstria's openings come and go with weddings" {
  set_time_limit(120s)
  tab = look_back_on("Spinstria", [])
  expect told_openings(tab).size == 3
  expect told_openings(tab)[1]
    == "Opened in 1515: Sigrid marries cousin Cuthbert. Closed in 1519: Olga marries cousin Casimir."
  expect told_loss(tab) == ["Hope was lost in 1523: Sigmund marries abroad, in San Siesta."]
}

test "closing the look back returns to where it was opened, and the game's keys don't reach past it" {
  set_time_limit(120s)
  tab = play_to_epilogue("Mellifera", each<List<Duration>>([2.5s], [6.5s, 6.9s, 7.5s]))
  if each("epilogue", "tree") == "tree" { tab.click("See the tree") }
  before = tab.screen()
  for way in ["escape", "button"] {
    tab.click("Look back")
    for key in ["r", "p"] { tab.press(key) }
    expect tab.is_visible("Looking back on Mellifera")
    if way == "escape" { tab.press("escape") } else { tab.click("Close") }
    expect tab.screen() == before and tab.is_focused("Look back")
  }
}

fn go_back(tab: BrowserTab, to: Str) {
  tab.press("home")
  for _ in 0..40 {
    if pick(tab) != to { tab.press("right") }
  }

  tab.click("Go back to {to}")
  expect year(tab) == to and tab.is_visible("Resume") and tab.count(css("dialog")) == 0
}

test "going back to an opening that was missed, the player can take it" {
  set_time_limit(120s)
  tab = look_back_on("Proboscia", [])
  go_back(tab, "1264")
  wait(3s)
  expect year(tab) == "1264" and has_reign(tab, "Fulk", 5) and tab.count(relative("Fergus")) == 0
  expect forecast(tab) == ["Fulk", "Winifred", "Cecily", "Jocasta", "Aldith"]
  tab.click("Resume")
  wait(1.3s)
  for _ in 0..4 { tab.click("Abdicate") }
  wait_for_epilogue(tab)
  expect tab.is_visible("Long live Queen Aldith!") and bees(tab, "dialog") == "2 of 3 bees"
  tab.click("Look back")
  expect told_openings(tab)[1] == "Opened in 1263: Gertrude turns 50. Taken in 1265."
  expect told_loss(tab).is_empty() and tab.count(css(".band .dark")) == 0
}

// Fergus is born 70 days into 1266, which is sooner than the big button's wait ends.
test "the last year with hope can still be won, by resuming with P and pressing at once" {
  set_time_limit(120s)
  tab = look_back_on("Proboscia", [])
  go_back(tab, "1266")
  for key in ["p", "space", "space", "space", "space"] { tab.press(key) }
  expect advice(tab) == "Aldith is crowned."
}

test "Resume waits even in a year whose hope ends sooner" {
  set_time_limit(120s)
  tab = look_back_on("Proboscia", [])
  go_back(tab, "1266")
  for _ in 0..5 { tab.press("space") }
  wait(400ms)
  expect has_reign(tab, "Fulk", 5) and advice(tab) == "No path to Aldith remains."
}

test "going back to the year of a fatal press undoes it" {
  tab = look_back_on("Mellifera", [2.5s])
  expect told_openings(tab) == ["No opening came."]
  expect told_loss(tab) == ["Hope was lost in 1272: Quentin abdicates."]
  go_back(tab, "1272")
  expect has_reign(tab, "Quentin", 6) and tab.texts(css(".chronicle b")) == ["King Quentin"]
  expect advice(tab) == "If each abdicated today, the crown would miss Ludwig:"
}

test "earlier abdications stand, later ones aren't replayed, and saved bees stay" {
  set_time_limit(120s)
  tab = play_to_epilogue("Mellifera", [6.5s, 6.9s, 9.5s])
  chronicle = tab.texts(css(".chronicle li")).reversed()
  tab.click("Look back")
  expect told_loss(tab) == ["Hope was lost in 1279: Jasper is born to Quentin and Tabitha."]
  go_back(tab, "1277")
  expect has_reign(tab, "Tabitha", 4)
  expect tab.texts(css(".chronicle li")).reversed()[..2] == chronicle[..2]
  expect tab.texts(css(".relative[aria-label*='Abdicated, and is barred'] .name"))
    == ["Quentin", "Pepin"]
  tab.double_click("Resume")
  expect has_reign(tab, "Tabitha", 4)
  wait(500ms)
  tab.click("Abdicate")
  wait_for_epilogue(tab)
  expect tab.has_text(css("dialog"), "after 3 abdications") and bees(tab, "dialog") == "3 of 3 bees"
  tab.click("Look back")
  expect told_openings(tab)
    == ["Opened in 1275: Pepin is born to Quentin and Tabitha. Taken in 1277."]

  go_back(tab, "1276")
  expect has_reign(tab, "Quentin", 6) and tab.texts(css(".succession b"))[0] == "Pepin"
  tab.click("Resume")
  wait(500ms)
  for expected in 1276..1310 {
    expect year(tab) == "{expected}" and has_reign(tab, "Quentin", 6)
    expect not advice(tab).starts_with("No path")
    wait(1s)
  }

  wait_for_epilogue(tab)
  tab.click("Look back")
  expect told_openings(tab)[1]
    == "Opened in 1304: Pepin dies, aged 28. Closed in 1310: Ludwig dies, aged 58."
  expect told_loss(tab) == ["Hope was lost in 1310: Ludwig dies, aged 58."]
  expect picks(tab) == ["1270", "1308", "1309"] and tab.count(css(".pendants")) == 0
  expect bees(tab, "nav :first-child") == "3 of 3 bees"
}

test "in High Muddle, the year that's picked decides whether the first abdication stands" {
  (to, monarch, seals) = each(("1412", "Basil", 2), ("1411", "Osbert", 3))
  tab = look_back_on("High Muddle", [8.5s, 10.5s])
  go_back(tab, to)
  expect has_reign(tab, monarch, seals)
}

test "a game whose line ended in its first year can be gone back into" {
  tab = look_back_on("Vice-Versa", [500ms, 500ms])
  expect tab.texts(css(".forecast li")).is_empty() and picks(tab) == ["1496", "1496", "1496"]
  go_back(tab, "1496")
  expect tab.is_visible("6 seals left") and tab.count(css(".chronicle li")) == 1
}

test "a double click on Look back doesn't go back, even where the one button opens under the other" {
  set_time_limit(120s)
  tab = play_to_epilogue("Spinstria", [])
  tab.resize(640, 360)
  tab.click("See the tree")
  offer = tab.bounding_box("Look back")
  tab.click("Look back")
  wait(1s)
  way_back = tab.bounding_box("Go back to 1521")
  tab.press("escape")
  expect offer.overlaps(way_back)
  top = max(offer.y, way_back.y) - offer.y
  tab.point_at("Look back", offer.width / 2.0, top + 6.0)
  tab.double_click("Look back")
  expect tab.is_visible("Go back to 1521") and year(tab) == "1540"
}

fn tab_to(tab: BrowserTab, label: Str) {
  for _ in 0..20 {
    if not tab.is_focused(label) { tab.press("tab") }
  }

  expect tab.is_focused(label)
}

fn expect_look_back_fits(tab: BrowserTab, width: Int, height: Int) {
  window = BoundingBox { x: 0.0, y: 0.0, width: F64(width), height: F64(height) }
  frame = tab.bounding_box(css(".look-back"))
  parts = tab.bounding_boxes(css(".look-back :is(h2, .ribbon, .loss, button, .openings)"))
  expect is_inside(frame, window) and parts.all(part => is_inside(part, frame))
  expect every i, part in parts { are_clear([part], parts[..i]) }
  marks = boxes(tab, ".date, .clasp b, .pendants .wax")
  expect every i, mark in marks { is_inside(mark, frame) and are_clear([mark], marks[..i]) }
}

test "on a phone either way up, the keyboard alone can look back from the tree, and go back" {
  set_time_limit(120s)
  (width, height) = each((360, 640), (640, 360))
  tab = play_to_epilogue("Spinstria", [])
  tab.resize(width, height)
  tab_to(tab, "See the tree")
  tab.press("enter")
  tab_to(tab, "Look back")
  before = tab.screen()
  offer = boxes(tab, ".review")
  expect is_inside(offer[0], tab.bounding_box(css(".throne")))
  expect are_clear(offer, boxes(tab, ".advice, .forecast li, .power"))
  tab.press("enter")
  wait(500ms)
  expect_look_back_fits(tab, width, height)
  expect tab.is_visible("Go back to 1521") and tab.is_focused(ribbon())
  for _ in 0..3 { tab.press("right") }
  expect tab.is_visible("Go back to 1523")
  tab.press("left")
  expect tab.is_visible("Go back to 1522")
  tab.press("escape")
  expect tab.screen() == before and tab.is_focused("Look back")

  for key in ["enter", "tab", "space"] { tab.press(key) }
  expect year(tab) == "1521" and tab.is_visible("Resume")
  tab.press("space")
  wait(1.5s)
  expect year(tab) == "1522" and tab.is_visible("5 seals left")
}

test "in any window, the ribbon, the sentence on hope and the way back are in view" {
  set_time_limit(120s)
  tab = look_back_on(
    "Mellifera",
    each<List<Duration>>([6.5s, 6.9s, 9.5s, 9.5s, 9.5s, 9.6s], [6.5s, 6.9s, 7.5s]),
  )
  tab.set_reduced_motion(true)
  wait(500ms)
  for width in [360, 500, 640, 735, 736, 1280, 1920] {
    for height in [360, 479, 480, 640, 1100] {
      if width < 640 and height < 640 { continue }
      tab.resize(width, height)
      expect_look_back_fits(tab, width, height)
    }
  }
}
