import test_tabs { BrowserTab, becomes_true, css, wait }
import ./app { kingdom, play_for, year }

with test_tabs

// Plays a land to its epilogue, with a press at each of these times after Begin.
fn finish(land: Str, presses: [Duration]) -> BrowserTab {
  tab = play_for(0s)
  tab.click(kingdom(land))
  tab.click("Begin")
  for i, time in presses {
    wait(time - if i == 0 { 0s } else { presses[i - 1] })
    tab.click("Abdicate")
  }

  await_epilogue(tab)
  tab
}

fn await_epilogue(tab: BrowserTab) {
  expect becomes_true(45s, () => tab.count(css(".epilogue")) == 1)
}

fn look_back_on(land: Str, presses: [Duration]) -> BrowserTab {
  tab = finish(land, presses)
  tab.click("Look back")
  tab
}

fn told_openings(tab: BrowserTab) -> List<Text> { tab.texts(css(".openings li, p.openings")) }

fn told_loss(tab: BrowserTab) -> List<Text> { tab.texts(css(".loss")) }

test "a player who waits in Proboscia is told of two openings, and when hope was lost" {
  tab = look_back_on("Proboscia", [])
  expect told_openings(tab) == [
    "Opened in 1251: Godfrey turns 50. Closed in 1254: Winifred is born to Rupert.",
    "Opened in 1263: Gertrude turns 50. Closed in 1266: Fergus is born to Cecily.",
  ]
  expect told_loss(tab) == ["Hope was lost in 1266: Fergus is born to Cecily."]
}

test "in High Muddle no opening comes, and a birthday or an abdication loses hope" {
  (presses, cause) =
    each<(List<Duration>, Text)>(([], "Ingrid turns 16"), ([8.5s, 10.5s], "Basil abdicates"))
  tab = look_back_on("High Muddle", presses)
  expect told_openings(tab) == ["No opening came."]
  expect told_loss(tab) == ["Hope was lost in 1413: {cause}."]
}

test "Spinstria's openings come and go with weddings" {
  tab = look_back_on("Spinstria", [])
  expect told_openings(tab).size == 3
  expect told_openings(tab)[1]
    == "Opened in 1515: Sigrid marries cousin Cuthbert. Closed in 1519: Olga marries cousin Casimir."
  expect told_loss(tab) == ["Hope was lost in 1523: Sigmund marries abroad, in San Siesta."]
}

test "looking back is the epilogue's main button only after a loss" {
  (presses, main) =
    each<(List<Duration>, Text)>(([2.5s], "Look back"), ([6.5s, 6.9s, 7.5s], "On to Proboscia"))
  tab = finish("Mellifera", presses)
  expect tab.texts(css("dialog .primary")) == [main] and tab.is_visible("Look back")
}

test "closing the look back returns to where it was opened, and the game's keys don't reach past it" {
  set_time_limit(120s)
  tab = finish("Mellifera", each<List<Duration>>([2.5s], [6.5s, 6.9s, 7.5s]))
  if each("epilogue", "tree") == "tree" { tab.click("See the tree") }
  before = tab.screen()
  for way in ["escape", "button"] {
    tab.click("Look back")
    for key in ["r", "p"] { tab.press(key) }
    expect tab.is_visible("Looking back on Mellifera")
    if way == "escape" { tab.press("escape") } else { tab.click("Close") }
    expect tab.screen() == before and tab.is_focused("Look back")
  }
}
