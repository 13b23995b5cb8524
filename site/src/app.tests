import test_tabs { BrowserTab, becomes_true, css, open_tab, role, wait }
import ./player {
  has_reign, kingdom, line, numbers, open_kingdom, play, relative, tab_into_tree,
  wait_for_hurried_year, year,
}

with test_tabs

fn win_mellifera() -> BrowserTab {
  tab = play("Mellifera", 6.5s)
  for _ in 0..3 {
    tab.click("Abdicate")
    wait(400ms)
  }

  wait(2s)
  tab
}

fn touches(tab: BrowserTab, name: Str, point: [Int]) -> Bool {
  place = numbers(tab.attribute(relative(name), "transform"))
  (place[0] - point[0]).abs() < 30 and (place[1] - point[1]).abs() < 30
}

fn is_hop(tab: BrowserTab, number: Int, from: Str, to: Str) -> Bool {
  path = numbers(tab.attribute(css(".hop:nth-of-type({number})"), "d"))
  touches(tab, from, path[..2]) and touches(tab, to, path[4..])
}

test "the tree starts with those born so far, and marks the dead and the emigrants" {
  tab = open_tab("/")
  expect tab.count(css(".relative")) == 21 and tab.count(css(".descent")) == 20
  expect tab.texts(css(".relative.lead .name")) == ["Quentin", "Ludwig"]
  expect tab.texts(css(".relative.dead .name"))
    == ["Clovis", "Humphrey", "Sigmund", "Edith", "Otto", "Beatrix", "Emmeline"]
  expect tab.texts(css(".relative:has(.ship) .name")) == ["Fulk", "Cordelia"]
  expect tab.texts(css(".relative.in-line .name"))
    == ["Horace", "Ludmila", "Conrad", "Nesta", "Lavinia", "Mabel"]
  expect tab.texts(css(".relative .position")) == ["1", "4", "5", "6", "2", "3"]
}

test "cousins are joined when they marry, and their child has a line to each" {
  tab = play("Mellifera", 3s)
  expect tab.count(css(".marriage")) == 0
  wait(3s)
  expect tab.count(css(".marriage")) == 1 and tab.count(css(".descent.tangled")) == 2
}

test "pointing at someone says why they aren't in line" {
  tab = open_tab("/")
  tab.hover(relative("Ludwig"))
  wait(1s)
  expect tab.texts(role(:tooltip))
    == ["Ludwig, age 18. Too distant, at 6 steps from the monarch. Child of Emmeline."]
}

test "an heir who dies under the pointer is no longer said to be in line" {
  set_time_limit(120s)
  tab = play("Mellifera", 1s)
  tab.hover(relative("Horace"))
  wait(6s)
  expect tab.texts(role(:tooltip)) == ["Horace, 1218–1275. Child of Sigmund."]
}

test "whoever is pointed at is described as they are now, through years, presses and a restart" {
  set_time_limit(120s)
  target = relative(each("Quentin", "Horace", "Mabel", "Tabitha", "Ludwig", "Fulk"))
  tab = play("Mellifera", 0s)
  tab.hover(target)
  for step in ["wait", "wait", "wait", "space", "space", "wait", "p", "r"] {
    if step == "wait" { wait(2s) } else { tab.press(step) }
    expect tab.texts(role(:tooltip)) == [tab.name_of(target)]
  }
}

test "a tooltip goes with the pointer, on Escape, or with the child whom it describes" {
  set_time_limit(120s)
  tab = play("Mellifera", 6s)
  tab.hover(relative("Pepin"))
  expect tab.texts(role(:tooltip))
    == ["Pepin, age 0. In line, at 1 step from the monarch. Child of Quentin and Tabitha."]
  way = each("pointer", "escape", "r")
  if way == "pointer" { tab.hover(css("h1")) } else { tab.press(way) }
  expect tab.texts(role(:tooltip)).is_empty()
}

test "a player with no mouse can find out why the beekeeper isn't in line" {
  tab = open_tab("/")
  if each("keys", "finger") == "keys" { tab_into_tree(tab) } else { tab.tap(relative("Ludwig")) }
  expect tab.texts(role(:tooltip))
    == ["Ludwig, age 18. Too distant, at 6 steps from the monarch. Child of Emmeline."]
}

test "the keyboard reaches the words of everyone on the tree, including those born in play" {
  set_time_limit(120s)
  (land, time) = each(("Mellifera", 6s), ("Cradlemark", 0s))
  tab = play(land, time)
  tab.press("p")
  tab_into_tree(tab)
  var told = Set<Text>()
  everyone = tab.count(css(".tree [aria-label]"))
  for _ in 0..everyone {
    tab.press("right")
    for words in tab.texts(role(:tooltip)) {
      if tab.count(css(".tree [aria-label=\"{words}\"]")) == 1 { told.add(words) }
    }
  }

  expect told.size == everyone and everyone > 20
}

test "in an opening, a path is drawn through each monarch to come" {
  tab = play("Mellifera", 5s)
  expect tab.count(css(".hop")) == 1 and is_hop(tab, 1, "Quentin", "Horace")
  wait(1s)
  expect tab.count(css(".hop")) == 3 and is_hop(tab, 1, "Quentin", "Pepin")
  expect is_hop(tab, 2, "Pepin", "Tabitha") and is_hop(tab, 3, "Tabitha", "Ludwig")
}

test "a birth and a death are foretold, and then reported" {
  tab = play("Mellifera", 5.1s)
  expect tab.count(css(".omen")) == 2 and tab.count(css(".omen .birth")) == 1
  expect tab.count(css(".omen .death")) == 1 and tab.is_visible("Ludwig has 35 years to live")
  wait(1s)
  expect tab.count(css(".omen .birth, .omen .death")) == 0
  expect tab.texts(css(".gazette li")) == [
    "Pepin is born to Quentin and Tabitha",
    "Horace dies, aged 56",
    "Edmund is born to Lavinia",
    "Alaric is born to Lavinia",
  ]
}

// The six lands have no such life. In this kingdom, Eudora marries in 1365 and dies in 1367.
test "someone who is soon to marry and to die has both omens, side by side" {
  set_time_limit(120s)
  tab = open_kingdom("Mellifera")
  for _ in 0..13 { tab.click("Invent one") }
  tab.click("Begin")
  wait(3.5s)
  wedding = tab.bounding_box(css(".omen:has(+ .omen) .wedding"))
  expect not wedding.overlaps(tab.bounding_box(css(".omen + .omen .death")))
}

test "the epilogue lists every reign, and outlasts a late press" {
  tab = win_mellifera()
  tab.press("space")
  expect tab.is_visible("Long live King Ludwig!")
  expect tab.is_visible(
    "In 1277, after 3 abdications, Ludwig is fetched from the hives to rule Mellifera."
  )
  expect tab.texts(css("dialog tbody tr > :nth-child(1)")) == ["1270", "1276", "1276", "1277"]
  expect tab.texts(css("dialog tbody tr > :nth-child(3)"))
    == ["6 years", "146 days", "146 days", "ever after"]
}

fn sort_reigns(tab: BrowserTab, column: Str) -> List<Text> {
  tab.click(css("th button", showing: column))
  tab.texts(css("dialog tbody b")).map(it => Text(it.words().list()[1]))
}

test "a reign that lasts ever after is sorted as the longest" {
  expect sort_reigns(win_mellifera(), "Reigned") == ["Pepin", "Tabitha", "Quentin", "Ludwig"]
}

test "with the newest reign first, two of the same year are in that order too" {
  tab = win_mellifera()
  expect sort_reigns(tab, "Year") == ["Quentin", "Pepin", "Tabitha", "Ludwig"]
  expect sort_reigns(tab, "Year") == ["Ludwig", "Tabitha", "Pepin", "Quentin"]
}

fn days_shown(length: Text) -> Int {
  match length.words().list() {
    ["less", "than", "a", "day"] => 0
    [_, "day" | "days"] => numbers(length)[0]
    [_, "year" | "years"] => numbers(length)[0] * 365
    ["ever", "after"] => Int.max_value()
    else => panic("that isn't the length of a reign")
  }
}

test "in won and lost games, each column sorts by what it shows, both ways" {
  set_time_limit(120s)
  tab = play("Mellifera", each(1.5s, 6.5s))
  pause = each(0s, 200ms)
  for turn in 0..6 {
    tab.press("space")
    wait(pause * (turn % 3))
  }

  wait(7s)
  newest_first = tab.texts(css(".chronicle b")).map(it => Text(it.words().list()[1]))
  expect sort_reigns(tab, "Year") == newest_first.reversed()
  expect sort_reigns(tab, "Year") == newest_first
  for direction in [1, -1] {
    expect sort_reigns(tab, "Reigned").sorted() == newest_first.sorted()
    days = tab.texts(css("dialog tbody tr > :nth-child(3)")).map(it => direction * days_shown(it))
    expect days == days.sorted()
  }
}

test "a lost game's epilogue has each reign once, from the first to the one that's going on" {
  tab = play("Mellifera", 1.5s)
  tab.click("Abdicate")
  wait(41s)
  expect tab.texts(css("dialog tbody b")).map(it => Text(it.cut_text(" the ").0))
    == ["King Quentin", "King Horace", "Queen Lavinia"]
  expect tab.texts(css("dialog tbody tr > :nth-child(3)")) == ["1 year", "3 years", "34 years"]
}

test "a player who only watches loses, and can see the tree before trying again" {
  tab = play("Mellifera", 42s)
  expect tab.is_visible("Someone must tell the bees")
  tab.press("escape")
  expect not tab.is_visible("Someone must tell the bees") and year(tab) == "1310"
  tab.click("Try again")
  expect year(tab) == "1270" and tab.is_visible("Begin")
}

test "a win is remembered, and leads on to the next kingdom" {
  tab = win_mellifera()
  tab.click("On to Proboscia")
  expect tab.is_visible("The Law of Proboscia") and tab.is_visible("Begin")
  tab.reload()
  expect tab.count(css("nav :first-child .unearned")) == 0 and tab.count(css("nav .unearned")) == 15
}

test "a wasteful win earns fewer bees, and doesn't replace a better one" {
  earlier = each(0, 2)
  tab = open_kingdom("Proboscia")
  tab.store(:local, "honours", "\{\"bees_by_land\":\{\"proboscia\":{earlier}}}")
  tab.press("space")
  wait(11s)
  for _ in 0..5 { tab.press("space") }
  wait(2s)
  expect tab.attribute(css("dialog .bees"), "aria-label") == "1 of 3 bees"
  expect tab.attribute(css("nav :nth-child(2) .bees"), "aria-label")
    == "{max(earlier, 1)} of 3 bees"
}

test "a kingdom can be invented in the middle of a game, and starting over keeps it" {
  tab = play("Mellifera", 35s)
  tab.click("Invent one")
  invented = tab.screen()
  expect not tab.is_visible("The Law of Mellifera") and tab.is_visible("5 seals left")
  tab.click("Begin")
  wait(3s)
  tab.press("r")
  expect tab.screen() == invented
}

test "a kingdom that's chosen in the middle of a game waits for Begin, and then plays from its start" {
  tab = play("Mellifera", 2s)
  tab.click(kingdom("Proboscia"))
  wait(2s)
  expect year(tab) == "1242" and has_reign(tab, "Fulk", 5)
  tab.click("Begin")
  wait(1.5s)
  expect year(tab) == "1243" and has_reign(tab, "Fulk", 5)
}

test "moving from a large family to a small one leaves nobody behind" {
  tab = play("Proboscia", 24s)
  wait_for_hurried_year(tab, "1281")
  tab.click(kingdom("Mellifera"))
  expect tab.count(css(".relative")) == 21 and line(tab)[0] == "Horace"
}

test "the goal is given until the game begins" {
  tab = open_tab("/")
  goal = "Crown Ludwig, King Quentin’s beekeeping second cousin."
  expect tab.is_visible(goal)
  tab.click("Begin")
  expect not tab.is_visible(goal)
}

test "a shared child is no route between cousins, and the help says which routes count" {
  tab = play("Mellifera", 6s)
  expect tab.name_of(relative("Tabitha"))
    .ends_with("Too distant, at 6 steps from the monarch. Child of Emmeline.")
  tab.click("How to play")
  expect tab.has_text(css("dialog"), "by the shortest route through a shared ancestor")
}

test "the help warns that an opening may not last" {
  tab = open_tab("/")
  tab.click("How to play")
  expect tab.has_text(css("dialog"), "it can close between two presses")
}

test "the help explains choosing a face" {
  tab = open_tab("/")
  tab.click("How to play")
  expect tab.has_text(css("dialog"), "Choose a face to see the line of succession")
}

test "the help explains hope, looking back and going back" {
  tab = open_tab("/")
  tab.click("How to play")
  expect tab.has_text(css("dialog"), each("no path remains", "Look back", "go back to play on"))
}

test "reading the help pauses the game, and its keys don't reach the throne" {
  tab = play("Mellifera", 1.5s)
  tab.click("How to play")
  tab.press("space")
  wait(1m)
  tab.click("Very well")
  expect year(tab) == "1271" and tab.is_visible("Resume") and tab.is_visible("6 seals left")
  tab.press("p")
  wait(1s)
  expect year(tab) == "1272"
}

test "after a loss, doing as the astrologer says wins" {
  set_time_limit(120s)
  tab = play("Mellifera", 42s)
  tab.click("Ask the astrologer")
  expect tab.texts(css(".prophecy b")) == ["1276, 1277, 1278"]
  tab.click("Begin")
  for foretold in ["1276", "1277", "1278"] {
    expect becomes_true(10s, () => year(tab) == foretold)
    tab.click("Abdicate")
  }

  wait(2s)
  tab.click("On to Proboscia")
  expect tab.count(css(".prophecy")) == 0
}

// The astrologer's years are 1276, 1277 and 1278.
test "the advice wins with a press at the end of one year and another at the start of the next" {
  tab = play("Mellifera", 6.9s)
  for (foretold, pause) in [("1276", 100ms), ("1277", 1.9s), ("1278", 0s)] {
    expect year(tab) == foretold
    tab.click("Abdicate")
    wait(pause)
  }

  expect tab.is_visible("Ludwig is crowned.")
}

test "on a phone, the page fits and the button is on the screen" {
  tab = open_tab("/")
  tab.resize(390, 700)
  button = tab.bounding_box("Begin")
  expect not tab.overflows_horizontally(css("html")) and button.y + button.height <= 700.0
}

test "sound stays off after a reload" {
  tab = open_tab("/")
  tab.click("Turn sound off")
  tab.reload()
  expect tab.is_visible("Turn sound on")
}

test "a game can be won with the sound turned on part way through" {
  set_time_limit(120s)
  tab = play("Mellifera", 5s)
  tab.click("Turn sound on")
  wait(1s)
  for _ in 0..3 { tab.press("space") }
  wait(2s)
  expect tab.is_visible("Long live King Ludwig!")
}

test "the page survives random use" {
  set_time_limit(120s)
  play("Mellifera", 0s).run_random_steps(60)
}

test "the crown is drawn on the monarch, and dark glasses on whoever abdicated" {
  tab = play("Mellifera", 6s)
  tab.click("Abdicate")
  crown = (tab.attribute(css(".tree .crown"), "style") else "").replace("px", " ")
  expect numbers(crown) == numbers(tab.attribute(relative("Pepin"), "transform"))
  expect tab.texts(css(".relative:has(path.eye) .name")) == ["Quentin"]
}

test "a child's lines of descent start under its own parents" {
  tab = play("Mellifera", 6s)
  (parent, child) = each(("Quentin", "Pepin"), ("Tabitha", "Pepin"), ("Emmeline", "Ludwig"))
  from = numbers(tab.attribute(relative(parent), "transform"))
  to = numbers(tab.attribute(relative(child), "transform"))
  ends = "[d^='M {from[0]} {from[1] + 41} '][d$=' {to[0]} {to[1] - 20}']"
  expect tab.count(css(".descent{ends}")) == 1
}
