import test_tabs { BrowserTab, css, wait }
import ./player { advice, bees, big_button, numbers, open_kingdom, play, play_to_epilogue, year }

with test_tabs

fn win_mellifera() -> BrowserTab { play_to_epilogue("Mellifera", [6.5s, 6.9s, 7.3s]) }

test "the epilogue lists every reign, and outlasts a late press" {
  tab = win_mellifera()
  tab.press("space")
  expect tab.is_visible("Long live King Ludwig!")
  expect tab.is_visible(
    "In 1277, after 3 abdications, Ludwig is fetched from the hives to rule Mellifera."
  )
  expect tab.texts(css("dialog tbody tr > :nth-child(1)")) == ["1270", "1276", "1276", "1277"]
  expect tab.texts(css("dialog tbody tr > :nth-child(3)"))
    == ["6 years", "146 days", "146 days", "ever after"]
}

fn sort_reigns(tab: BrowserTab, column: Str) -> List<Text> {
  tab.click(css("th button", showing: column))
  tab.texts(css("dialog tbody b")).map(it => Text(it.words().list()[1]))
}

test "a reign that lasts ever after is sorted as the longest" {
  expect sort_reigns(win_mellifera(), "Reigned") == ["Pepin", "Tabitha", "Quentin", "Ludwig"]
}

test "with the newest reign first, two of the same year are in that order too" {
  tab = win_mellifera()
  expect sort_reigns(tab, "Year") == ["Quentin", "Pepin", "Tabitha", "Ludwig"]
  expect sort_reigns(tab, "Year") == ["Ludwig", "Tabitha", "Pepin", "Quentin"]
}

fn days_shown(length: Text) -> Int {
  match length.words().list() {
    ["less", "than", "a", "day"] => 0
    [_, "day" | "days"] => numbers(length)[0]
    [_, "year" | "years"] => numbers(length)[0] * 365
    ["ever", "after"] => Int.max_value()
    else => panic("that isn't the length of a reign")
  }
}

test "in won and lost games, each column sorts by what it shows, both ways" {
  set_time_limit(120s)
  tab = play("Mellifera", each(1.5s, 6.5s))
  pause = each(0s, 200ms)
  for turn in 0..6 {
    tab.press("space")
    wait(pause * (turn % 3))
  }

  wait(7s)
  newest_first = tab.texts(css(".chronicle b")).map(it => Text(it.words().list()[1]))
  expect sort_reigns(tab, "Year") == newest_first.reversed()
  expect sort_reigns(tab, "Year") == newest_first
  for direction in [1, -1] {
    expect sort_reigns(tab, "Reigned").sorted() == newest_first.sorted()
    days = tab.texts(css("dialog tbody tr > :nth-child(3)")).map(it => direction * days_shown(it))
    expect days == days.sorted()
  }
}

test "a lost game's epilogue has each reign once, from the first to the one that's going on" {
  tab = play("Mellifera", 1.5s)
  tab.click("Abdicate")
  wait(41s)
  expect tab.texts(css("dialog tbody b")).map(it => Text(it.cut_text(" the ").0))
    == ["King Quentin", "King Horace", "Queen Lavinia"]
  expect tab.texts(css("dialog tbody tr > :nth-child(3)")) == ["1 year", "3 years", "34 years"]
}

test "a player who only watches loses, and can see the tree before trying again" {
  tab = play("Mellifera", 42s)
  expect tab.is_visible("Someone must tell the bees")
  tab.press("escape")
  expect not tab.is_visible("Someone must tell the bees") and year(tab) == "1310"
  tab.click("Try again")
  expect year(tab) == "1270" and tab.is_visible("Begin")
}

test "looking back is the epilogue's main button only after a loss" {
  (presses, main) =
    each<(List<Duration>, Text)>(([2.5s], "Look back"), ([6.5s, 6.9s, 7.5s], "On to Proboscia"))
  tab = play_to_epilogue("Mellifera", presses)
  expect tab.texts(css("dialog .primary")) == [main] and tab.is_visible("Look back")
}

fn goal(tab: BrowserTab) -> Text { tab.texts(css(".prologue p")).join("") }

fn told_in_epilogue(tab: BrowserTab) -> List<Text> {
  tab.texts(css(".epilogue header :is(p, small)"))
}

test "High Muddle's opening has to be made, and winning it leads on to an invented kingdom" {
  set_time_limit(120s)
  expect goal(open_kingdom("High Muddle", browser: "another")).ends_with(
    "there’s wax to seal only 3 abdications. Here no opening comes by itself. You’ll have to make one."
  )

  tab = play_to_epilogue("High Muddle", [8.5s, 12.5s, 13.5s])
  expect told_in_epilogue(tab) == [
    "In 1416, after 3 abdications, Crispin is fetched from the hives to rule High Muddle.",
    "The court astrologer needed 3.",
  ]
  expect bees(tab, "dialog") == "3 of 3 bees"
  expect tab.texts(css("dialog .primary")) == ["Invent a kingdom"]
  tab.click("Invent a kingdom")
  expect tab.texts(css("nav [aria-pressed='true'] span")) == ["Invent one"]
  expect tab.texts(big_button()) == ["Begin"] and tab.is_visible("5 seals left")
  expect bees(tab, "nav :nth-child(6)") == "3 of 3 bees"
}

test "a win in Proboscia with one abdication too many is told how to earn the third bee" {
  set_time_limit(120s)
  expect goal(open_kingdom("Proboscia", browser: "another")).ends_with(
    "there’s wax to seal only 5 abdications. Watch for the golden opening, and be quick."
  )

  tab = play_to_epilogue("Proboscia", [23.3s, 23.3s, 23.3s, 23.3s])
  expect bees(tab, "dialog") == "2 of 3 bees"
  expect told_in_epilogue(tab)[1] == "The court astrologer needed 3. Match that for all three bees."
  expect tab.texts(css("dialog .primary")) == ["On to Cradlemark"]
}

test "when the line ends in Vice-Versa, the epilogue has both reigns" {
  tab = play_to_epilogue("Vice-Versa", [500ms, 500ms])
  expect advice(tab) == "The line has ended."
  expect told_in_epilogue(tab) == [
    "In 1496 the law runs out of heirs. Vice-Versa passes to a committee, and Odo never hears of it.",
  ]
  expect tab.texts(css("dialog tbody b")).map(it => Text(it.cut_text(" the ").0))
    == ["King Leopold", "Queen Olga"]
  expect tab.texts(css("dialog tbody tr > :nth-child(3)")) == ["182 days", "less than a day"]
}
