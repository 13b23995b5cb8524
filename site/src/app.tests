import test_tabs { BrowserTab, becomes_true, css, open_tab, wait }
import ./player { has_reign, kingdom, numbers, open_kingdom, play, relative, year }

with test_tabs

fn win_mellifera() -> BrowserTab {
  tab = play("Mellifera", 6.5s)
  for _ in 0..3 {
    tab.click("Abdicate")
    wait(400ms)
  }

  wait(2s)
  tab
}

test "the epilogue lists every reign, and outlasts a late press" {
  tab = win_mellifera()
  tab.press("space")
  expect tab.is_visible("Long live King Ludwig!")
  expect tab.is_visible(
    "In 1277, after 3 abdications, Ludwig is fetched from the hives to rule Mellifera."
  )
  expect tab.texts(css("dialog tbody tr > :nth-child(1)")) == ["1270", "1276", "1276", "1277"]
  expect tab.texts(css("dialog tbody tr > :nth-child(3)"))
    == ["6 years", "146 days", "146 days", "ever after"]
}

fn sort_reigns(tab: BrowserTab, column: Str) -> List<Text> {
  tab.click(css("th button", showing: column))
  tab.texts(css("dialog tbody b")).map(it => Text(it.words().list()[1]))
}

test "a reign that lasts ever after is sorted as the longest" {
  expect sort_reigns(win_mellifera(), "Reigned") == ["Pepin", "Tabitha", "Quentin", "Ludwig"]
}

test "with the newest reign first, two of the same year are in that order too" {
  tab = win_mellifera()
  expect sort_reigns(tab, "Year") == ["Quentin", "Pepin", "Tabitha", "Ludwig"]
  expect sort_reigns(tab, "Year") == ["Ludwig", "Tabitha", "Pepin", "Quentin"]
}

fn days_shown(length: Text) -> Int {
  match length.words().list() {
    ["less", "than", "a", "day"] => 0
    [_, "day" | "days"] => numbers(length)[0]
    [_, "year" | "years"] => numbers(length)[0] * 365
    ["ever", "after"] => Int.max_value()
    else => panic("that isn't the length of a reign")
  }
}

test "in won and lost games, each column sorts by what it shows, both ways" {
  set_time_limit(120s)
  tab = play("Mellifera", each(1.5s, 6.5s))
  pause = each(0s, 200ms)
  for turn in 0..6 {
    tab.press("space")
    wait(pause * (turn % 3))
  }

  wait(7s)
  newest_first = tab.texts(css(".chronicle b")).map(it => Text(it.words().list()[1]))
  expect sort_reigns(tab, "Year") == newest_first.reversed()
  expect sort_reigns(tab, "Year") == newest_first
  for direction in [1, -1] {
    expect sort_reigns(tab, "Reigned").sorted() == newest_first.sorted()
    days = tab.texts(css("dialog tbody tr > :nth-child(3)")).map(it => direction * days_shown(it))
    expect days == days.sorted()
  }
}

test "a lost game's epilogue has each reign once, from the first to the one that's going on" {
  tab = play("Mellifera", 1.5s)
  tab.click("Abdicate")
  wait(41s)
  expect tab.texts(css("dialog tbody b")).map(it => Text(it.cut_text(" the ").0))
    == ["King Quentin", "King Horace", "Queen Lavinia"]
  expect tab.texts(css("dialog tbody tr > :nth-child(3)")) == ["1 year", "3 years", "34 years"]
}

test "a player who only watches loses, and can see the tree before trying again" {
  tab = play("Mellifera", 42s)
  expect tab.is_visible("Someone must tell the bees")
  tab.press("escape")
  expect not tab.is_visible("Someone must tell the bees") and year(tab) == "1310"
  tab.click("Try again")
  expect year(tab) == "1270" and tab.is_visible("Begin")
}

test "a win is remembered, and leads on to the next kingdom" {
  tab = win_mellifera()
  tab.click("On to Proboscia")
  expect tab.is_visible("The Law of Proboscia") and tab.is_visible("Begin")
  tab.reload()
  expect tab.count(css("nav :first-child .unearned")) == 0 and tab.count(css("nav .unearned")) == 15
}

test "a wasteful win earns fewer bees, and doesn't replace a better one" {
  earlier = each(0, 2)
  tab = open_kingdom("Proboscia")
  tab.store(:local, "honours", "\{\"bees_by_land\":\{\"proboscia\":{earlier}}}")
  tab.press("space")
  wait(11s)
  for _ in 0..5 { tab.press("space") }
  wait(2s)
  expect tab.attribute(css("dialog .bees"), "aria-label") == "1 of 3 bees"
  expect tab.attribute(css("nav :nth-child(2) .bees"), "aria-label")
    == "{max(earlier, 1)} of 3 bees"
}

test "a kingdom can be invented in the middle of a game, and starting over keeps it" {
  tab = play("Mellifera", 35s)
  tab.click("Invent one")
  invented = tab.screen()
  expect not tab.is_visible("The Law of Mellifera") and tab.is_visible("5 seals left")
  tab.click("Begin")
  wait(3s)
  tab.press("r")
  expect tab.screen() == invented
}

test "a kingdom that's chosen in the middle of a game waits for Begin, and then plays from its start" {
  tab = play("Mellifera", 2s)
  tab.click(kingdom("Proboscia"))
  wait(2s)
  expect year(tab) == "1242" and has_reign(tab, "Fulk", 5)
  tab.click("Begin")
  wait(1.5s)
  expect year(tab) == "1243" and has_reign(tab, "Fulk", 5)
}

test "the goal is given until the game begins" {
  tab = open_tab("/")
  goal = "Crown Ludwig, King Quentin’s beekeeping second cousin."
  expect tab.is_visible(goal)
  tab.click("Begin")
  expect not tab.is_visible(goal)
}

test "a shared child is no route between cousins, and the help says which routes count" {
  tab = play("Mellifera", 6s)
  expect tab.name_of(relative("Tabitha"))
    .ends_with("Too distant, at 6 steps from the monarch. Child of Emmeline.")
  tab.click("How to play")
  expect tab.has_text(css("dialog"), "by the shortest route through a shared ancestor")
}

test "the help warns that an opening may not last" {
  tab = open_tab("/")
  tab.click("How to play")
  expect tab.has_text(css("dialog"), "it can close between two presses")
}

test "the help explains choosing a face" {
  tab = open_tab("/")
  tab.click("How to play")
  expect tab.has_text(css("dialog"), "Choose a face to see the line of succession")
}

test "the help explains hope, looking back and going back" {
  tab = open_tab("/")
  tab.click("How to play")
  expect tab.has_text(css("dialog"), each("no path remains", "Look back", "go back to play on"))
}

test "reading the help pauses the game, and its keys don't reach the throne" {
  tab = play("Mellifera", 1.5s)
  tab.click("How to play")
  tab.press("space")
  wait(1m)
  tab.click("Very well")
  expect year(tab) == "1271" and tab.is_visible("Resume") and tab.is_visible("6 seals left")
  tab.press("p")
  wait(1s)
  expect year(tab) == "1272"
}

test "after a loss, doing as the astrologer says wins" {
  set_time_limit(120s)
  tab = play("Mellifera", 42s)
  tab.click("Ask the astrologer")
  expect tab.texts(css(".prophecy b")) == ["1276, 1277, 1278"]
  tab.click("Begin")
  for foretold in ["1276", "1277", "1278"] {
    expect becomes_true(10s, () => year(tab) == foretold)
    tab.click("Abdicate")
  }

  wait(2s)
  tab.click("On to Proboscia")
  expect tab.count(css(".prophecy")) == 0
}

// The astrologer's years are 1276, 1277 and 1278.
test "the advice wins with a press at the end of one year and another at the start of the next" {
  tab = play("Mellifera", 6.9s)
  for (foretold, pause) in [("1276", 100ms), ("1277", 1.9s), ("1278", 0s)] {
    expect year(tab) == foretold
    tab.click("Abdicate")
    wait(pause)
  }

  expect tab.is_visible("Ludwig is crowned.")
}

test "on a phone, the page fits and the button is on the screen" {
  tab = open_tab("/")
  tab.resize(390, 700)
  button = tab.bounding_box("Begin")
  expect not tab.overflows_horizontally(css("html")) and button.y + button.height <= 700.0
}

test "sound stays off after a reload" {
  tab = open_tab("/")
  tab.click("Turn sound off")
  tab.reload()
  expect tab.is_visible("Turn sound on")
}

test "a game can be won with the sound turned on part way through" {
  set_time_limit(120s)
  tab = play("Mellifera", 5s)
  tab.click("Turn sound on")
  wait(1s)
  for _ in 0..3 { tab.press("space") }
  wait(2s)
  expect tab.is_visible("Long live King Ludwig!")
}

test "the page survives random use" {
  set_time_limit(120s)
  play("Mellifera", 0s).run_random_steps(60)
}
