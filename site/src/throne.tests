// The advice, and the faces by the button. chosen_face.tests has choosing one of those.
import test_tabs { BrowserTab, css, open_tab, wait }
import ./player { forecast, play, relative, wait_for_hurried_year, year }

with test_tabs

test "one birth makes an opening, and the next closes it" {
  tab = play("Mellifera", 5s)
  expect tab.is_visible("If each abdicated today, the crown would miss Ludwig:")
  wait(1s)
  expect tab.is_visible("An opening! Abdicate 3 times to crown Ludwig.")
  expect forecast(tab) == ["Quentin", "Pepin", "Tabitha", "Ludwig"]
  expect tab.texts(css(".forecast small"))
    == ["6 steps off", "3 steps off", "2 steps off", "beekeeper"]
  wait(4s)
  expect tab.is_visible("If each abdicated today, the crown would miss Ludwig:")
  expect forecast(tab) == ["Quentin", "Pepin", "Tabitha", "Jasper", "Lavinia", "Oswald", "Alaric"]
}

test "taking the opening crowns the beekeeper, and a press too many does no harm" {
  tab = play("Mellifera", 6.5s)
  tab.click("Abdicate")
  expect tab.is_visible("An opening! Abdicate twice to crown Ludwig.")
  for _ in 0..4 { tab.press("space") }
  expect tab.is_disabled("Abdicate")
  wait(5s)
  expect tab.is_visible("Ludwig is crowned.") and tab.is_visible("3 seals left")
  expect year(tab) == "1276"
}

test "in each land, an opening counts down the presses that are left, and the last one wins" {
  set_time_limit(120s)
  (land, beekeeper) = each(
    ("Proboscia", "Aldith"),
    ("Cradlemark", "Gustav"),
    ("Spinstria", "Ludmila"),
    ("Vice-Versa", "Odo"),
  )
  tab = play(land, 0s)
  for _ in 0..40 {
    if tab.count(css(".throne.opening")) == 1 { break }
    wait(1s)
  }

  faces = forecast(tab)
  for left in reverse 1..faces.size {
    times = ["once", "twice", "3 times", "4 times", "5 times", "6 times"][left - 1]
    expect tab.texts(css(".advice")) == ["An opening! Abdicate {times} to crown {beekeeper}."]
    tab.click("Abdicate")
    expect forecast(tab) == faces[faces.size - left..]
  }

  expect tab.texts(css(".advice")) == ["{beekeeper} is crowned."]
}

test "a press that loses hope is told at once, and the seals that are left can still be spent" {
  tab = play("Mellifera", 2.5s)
  for _ in 0..6 {
    tab.click("Abdicate")
    expect tab.is_visible("0 seals left") or player.advice(tab) == "No path to Ludwig remains."
  }

  expect player.advice(tab) == "The wax has run out. History takes its course…"
  wait(1s)
  expect year(tab) == "1280"
  tab.press("r")
  expect player.advice(tab) == "If each abdicated today, the crown would miss Ludwig:"
}

test "once the beekeeper has outlived the law's age limit, the advice is still that no path remains" {
  tab = play("Proboscia", 24s)
  wait_for_hurried_year(tab, "1272")
  expect player.advice(tab) == "No path to Aldith remains."
  expect tab.attribute(relative("Aldith"), "aria-label")
    == "Aldith, age 50. Too old to succeed. Child of Gudrun."
}

test "the player is warned before the line ends, and earns nothing by ending it" {
  (time, warning) = each(
    (5s, "There is no heir. To abdicate now would end the line."),
    (400ms, "No path to Ludmila remains."),
  )
  tab = play("Spinstria", time)
  expect forecast(tab).last() == "Nobody"
  while forecast(tab).size > 2 { tab.click("Abdicate") }
  expect player.advice(tab) == warning and tab.count(css(".throne.peril")) == 1
  expect tab.is_visible("Nobody at all.") and tab.count(css(".tree .crown")) == 1
  tab.click("Abdicate")
  wait(2s)
  expect tab.is_visible("The end of the line") and tab.count(css(".tree .crown")) == 0
  expect tab.count(css("nav .unearned")) == 18
}

// Whether there's a space between each of a row's labels and the next.
fn are_apart(tab: BrowserTab, labels: Str) -> Bool {
  boxes = tab.bounding_boxes(css(labels))
  List
    .filled_by(boxes.size - 1, i => boxes[i + 1].x - boxes[i].x - boxes[i].width)
    .all(gap => gap >= 2.0)
}

test "on a tablet, the forecast's steps don't run together" {
  tab = open_tab("/")
  tab.resize(1024, 768)
  wait(1s)
  expect are_apart(tab, ".forecast small")
}

// The widths include the narrowest of each layout.
test "at any width, the page fits and the longest forecast's labels stay apart" {
  set_time_limit(120s)
  tab = open_tab("/")
  tab.set_reduced_motion(true)
  expect forecast(tab).size == 7
  for width in 320..1400 by 32 {
    tab.resize(width, 768)
    expect are_apart(tab, ".forecast b") and are_apart(tab, ".forecast small")
    expect not tab.overflows_horizontally(css("html"))
  }
}
