// Choosing a face by the button, and the line that the parchment then shows.
import random
import test_tabs { BrowserTab, css, role, wait }
import ./atlas { Land }
import ./player {
  advice, big_button, face, forecast, has_epilogue, has_reign, kingdom, line, open_kingdom, places,
  play, relative, sized, year,
}

with test_tabs

const real_heading = "Line of Succession"
const spinstrias_line: List<Text> = ["Wystan", "Tancred", "Jasper", "Sigrid", "Cuthbert", "Olga"]
const wystans_line: List<Text> = ["1 Tancred, age 17", "2 Jasper, age 8", "3 Olga, age 4"]

const casimirs_line: List<Text> = [
  "Hubert", "Lettice", "Horace", "Gustav", "Rollo", "Egbert", "Hester", "Yolande", "Basil", "Odile",
  "Jasper",
]

fn heading(tab: BrowserTab) -> Text { tab.texts(css(".succession h2")).join("") }

fn marked(tab: BrowserTab) -> List<Text> { tab.texts(css(".forecast [aria-pressed='true'] b")) }

fn relations(tab: BrowserTab) -> List<Text> { tab.texts(css(".succession i")) }

fn is_chosen(tab: BrowserTab, name: Str) -> Bool {
  heading(tab) == "If {name} reigned" and marked(tab) == [name]
}

fn has_no_choice(tab: BrowserTab) -> Bool {
  heading(tab) == real_heading and marked(tab).is_empty()
}

test "a click on a face shows that person's line, and another brings back the real one" {
  tab = open_kingdom("Spinstria")
  (told, tooltip) = (advice(tab), tab.name_of(relative("Olga")))
  tab.click(face("Wystan"))
  expect is_chosen(tab, "Wystan") and places(tab) == wystans_line
  expect relations(tab) == ["first cousin", "first cousin", "sister"]
  expect tab.count(role(:list, "If Wystan reigned")) == 1
  expect tab.texts(big_button()) == ["Begin"] and has_reign(tab, "Albert", 5)
  expect tab.texts(css(".relative[aria-label^='Wystan,'] .position")) == ["1"]
  expect tab.texts(css(".relative[aria-label^='Olga,'] .position")) == ["6"]
  expect advice(tab) == told and tab.name_of(relative("Olga")) == tooltip
  tab.click(face("Wystan"))
  expect has_no_choice(tab) and line(tab) == spinstrias_line
}

test "choosing another face moves the choice, a line may be empty, and Nobody can't be chosen" {
  tab = open_kingdom("Spinstria")
  tab.click(face("Wystan"))
  tab.click(face("Olga"))
  expect is_chosen(tab, "Olga") and line(tab).is_empty() and tab.is_visible("Nobody at all.")
  tab.click(face("Nobody"))
  expect is_chosen(tab, "Olga")
}

test "steps are counted from the chosen face, which may be the beekeeper's" {
  tab = play("Mellifera", 6s)
  tab.click(face("Pepin"))
  expect places(tab)[..3] == ["1 Tabitha, 1 step", "2 Lavinia, 3 steps", "3 Ludwig, 3 steps"]
  tab.click(face("Ludwig"))
  expect is_chosen(tab, "Ludwig") and advice(tab) == "An opening! Abdicate 3 times to crown Ludwig."
  foreseen = tab.texts(css(".succession li"))
  for _ in 0..3 { tab.press("space") }
  expect has_no_choice(tab) and tab.texts(css(".succession li")) == foreseen
}

test "someone who marries abroad leaves the faces, and is no longer chosen" {
  tab = open_kingdom("Spinstria")
  tab.click(face("Wystan"))
  tab.click("Begin")
  wait(1s)
  expect is_chosen(tab, "Wystan")
  wait(1.5s)
  expect has_no_choice(tab)
  expect line(tab) == ["Tancred", "Jasper", "Sigrid", "Cuthbert", "Olga", "Sibyl"]
}

test "the chosen line keeps up with the years" {
  tab = play("Spinstria", 4.2s)
  tab.click(face("Jasper"))
  expect is_chosen(tab, "Jasper") and places(tab) == ["1 Olga, age 8"]
  expect relations(tab) == ["first cousin"]
  wait(1.3s)
  expect places(tab) == ["1 Olga, age 9", "2 Sigmund, age 0"]
  expect relations(tab) == ["first cousin", "brother"]
  wait(2s)
  expect is_chosen(tab, "Jasper") and line(tab) == ["Olga", "Sigmund", "Anselm"]
  expect year(tab) == "1507" and has_reign(tab, "Albert", 5)
}

fn choose_casimir_by_keyboard() -> BrowserTab {
  tab = play("Cradlemark", 8.3s)
  tab.press("p")
  tab.focus("How to play")
  for _ in 0..10 {
    if tab.texts(css(".face:focus b")) != ["Casimir"] { tab.press("tab") }
  }

  tab.press("enter")
  tab
}

test "Tab and Enter choose a face in a paused game, and the monarch's brings back the real line" {
  set_time_limit(120s)
  tab = choose_casimir_by_keyboard()
  expect is_chosen(tab, "Casimir") and line(tab) == casimirs_line
  expect tab.texts(css(".succession li.beekeeper :is(.place, b)")) == ["4", "Gustav"]
  paused_in = year(tab)
  wait(2s)
  expect tab.texts(big_button()) == ["Resume"] and year(tab) == paused_in
  tab.click(face("Boris"))
  expect has_no_choice(tab) and line(tab).size == 10
  expect line(tab)[..3] == ["Casimir", "Sigrid", "Bertha"]
}

test "Space on a face is the big button, and an abdication ends the choice" {
  set_time_limit(120s)
  tab = choose_casimir_by_keyboard()
  tab.press("space")
  expect tab.texts(big_button()) == ["Abdicate"] and is_chosen(tab, "Casimir")
  wait(500ms)
  tab.press("space")
  expect has_reign(tab, "Casimir", 4) and has_no_choice(tab) and line(tab) == casimirs_line
}

test "a held Space on a face chooses nothing, and a held Enter chooses once" {
  set_time_limit(120s)
  key = each("space", "enter")
  tab = open_kingdom("Spinstria", window: sized(1366, 768))
  tab.focus(css(".forecast li:nth-child(2) button"))
  tab.key_down(key)
  for _ in 0..3 { tab.key_repeat(key) }
  tab.key_up(key)
  expect if key == "space" { has_no_choice(tab) } else { is_chosen(tab, "Wystan") }
  expect tab.texts(big_button()) == [if key == "space" { "Abdicate" } else { "Begin" }]
}

test "starting over or choosing the kingdom again forgets the choice, even before Begin" {
  tab = if each(true, false) { play("Spinstria", 500ms) } else { open_kingdom("Spinstria") }
  tab.click(face("Wystan"))
  expect is_chosen(tab, "Wystan")
  if each(true, false) { tab.press("r") } else { tab.click(kingdom("Spinstria")) }
  expect forecast(tab).has("Wystan") and has_no_choice(tab) and line(tab) == spinstrias_line
}

// The press loses hope, so the years hurry by until Horace dies in 1275.
test "a choice ends with an abdication or a monarch's death, though the face stays" {
  tab = play("Mellifera", 500ms)
  tab.click(face("Mabel"))
  tab.press("space")
  expect forecast(tab).has("Mabel") and has_no_choice(tab)
  wait(400ms)
  tab.click(face("Mabel"))
  expect is_chosen(tab, "Mabel") and forecast(tab)[0] == "Horace"
  wait(300ms)
  expect forecast(tab)[0] == "Lavinia" and forecast(tab).has("Mabel") and has_no_choice(tab)
}

// Lavinia is off the faces during the opening, from Pepin's birth to Jasper's.
test "someone who comes back to the faces isn't chosen again" {
  tab = play("Mellifera", 5s)
  tab.click(face("Lavinia"))
  expect is_chosen(tab, "Lavinia")
  wait(5s)
  expect forecast(tab)[0] == "Quentin" and forecast(tab).has("Lavinia") and has_no_choice(tab)
}

test "the end of the game forgets the choice, and going back doesn't recall it" {
  set_time_limit(120s)
  tab = play("Mellifera", 39s)
  (monarch, heir) = (forecast(tab)[0], forecast(tab)[1])
  tab.click(face(heir))
  expect is_chosen(tab, heir)
  wait(3s)
  expect forecast(tab) == [monarch] and has_no_choice(tab)
  tab.click("Look back")
  tab.click(css(".verdict button"))
  expect forecast(tab)[..2] == [monarch, heir] and has_no_choice(tab)
}

// All that's told of the game, apart from the parchment.
fn told_of_game(tab: BrowserTab) -> List<Text> {
  tab.texts(css(".year, .relative .position, .advice, .forecast b, .power, .chronicle li"))
}

// Both tabs get the same keys at the same times, and faces are chosen in only one.
test "choosing never changes the game, and a choice lasts just as long as the rules say" {
  set_time_limit(120s)
  seed = each(0..6)
  var rng = random.new(seed), chosen: Text? = none
  land = Land.all[seed].title
  (tab, untouched) = (open_kingdom(land), open_kingdom(land, browser: "another"))
  for player in [tab, untouched] { player.set_frame_rate(4) }

  for _ in 0..80 {
    faces = forecast(tab)
    roll = rng.below(24)
    if has_epilogue(tab) {
      for player in [tab, untouched] { player.click("Play again") }
    } else if roll < 5 {
      key = ["r", "p", "space", "space", "space"][roll]
      for player in [tab, untouched] { player.press(key) }
      if key == "r" { chosen = none }
    } else if roll < 11 and rng.choice(faces) is some(name) {
      tab.click(face(name))
      if name != "Nobody" {
        chosen = if chosen == name or name == faces[0] { none } else { name }
      }
    } else {
      wait(250ms)
    }

    if chosen is some(name) and (forecast(tab).first() != faces[0] or not forecast(tab).has(name)) {
      chosen = none
    }

    expect told_of_game(tab) == told_of_game(untouched)
    if chosen is some(name) {
      expect is_chosen(tab, name) and line(tab) != line(untouched)
    } else {
      expect has_no_choice(tab) and places(tab) == places(untouched)
    }
  }
}

test "on a phone, a tap marks a face, and moves and scrolls nothing" {
  set_time_limit(120s)
  (width, height) = each((360, 640), (640, 360))
  tab = open_kingdom("Spinstria", window: sized(width, height))
  scrolled = each(0.0, 420.0)
  tab.scroll_by(css(".page"), 0.0, scrolled)
  wait(250ms)
  parts = css("header, .tree, .forecast :is(li, svg, b, small), .power > *, aside section")
  before = tab.bounding_boxes(parts)
  expect (before[0].y < 0.0) == (scrolled > 0.0)
  tab.tap(face("Wystan"))
  wait(250ms)
  expect is_chosen(tab, "Wystan") and places(tab) == wystans_line
  expect tab.bounding_boxes(parts) == before
}

// A browser scrolls to follow a row that it has anchored on, and these two lines share some rows.
test "choosing doesn't scroll a parchment that's being read, or the page round it" {
  set_time_limit(120s)
  (width, height, down) = each((1366, 768, 0.0), (360, 640, 640.0), (640, 360, 560.0))
  tab = play("Cradlemark", 8.3s, window: sized(width, height))
  tab.press("p")
  tab.scroll_by(css(".page"), 0.0, down)
  tab.scroll_by(css(".succession ol"), 0.0, 60.0)
  wait(250ms)
  parts = css("header, .succession ol, .succession li:first-child")
  tops = tab.bounding_boxes(parts).map(box => box.y)
  expect tops[2] < tops[1]
  for name in ["Casimir", "Boris"] {
    tab.tap(face(name))
    wait(250ms)
    expect (name == "Casimir") == is_chosen(tab, "Casimir")
    expect tab.bounding_boxes(parts).map(box => box.y) == tops
  }
}

test "when the focused face leaves, the page stays put, and Tab goes on from the faces" {
  set_time_limit(120s)
  tab = open_kingdom("Spinstria", window: sized(360, 640))
  tab.scroll_by(css(".page"), 0.0, 420.0)
  wait(250ms)
  tab.tap(face("Wystan"))
  top = tab.bounding_box(css("header")).y
  tab.press("space")
  wait(2.5s)
  expect has_no_choice(tab) and tab.bounding_box(css("header")).y == top
  tab.press("tab")
  expect tab.count(css(".face:focus")) == 1
}
