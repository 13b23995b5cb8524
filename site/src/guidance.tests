import test_tabs { becomes_true, css, open_tab, wait }
import ./player { big_button, kingdom, play, play_to_epilogue, relative, wait_for_epilogue, year }

with test_tabs

test "the goal is given until the game begins" {
  tab = open_tab("/")
  goal = "Crown Ludwig, King Quentin’s beekeeping second cousin."
  expect tab.is_visible(goal)
  tab.click("Begin")
  expect not tab.is_visible(goal)
}

test "a shared child is no route between cousins, and the help says which routes count" {
  tab = play("Mellifera", 6s)
  expect tab.name_of(relative("Tabitha"))
    .ends_with("Too distant, at 6 steps from the monarch. Child of Emmeline.")
  tab.click("How to play")
  expect tab.has_text(css("dialog"), "by the shortest route through a shared ancestor")
}

test "the help warns that an opening may not last" {
  tab = open_tab("/")
  tab.click("How to play")
  expect tab.has_text(css("dialog"), "it can close between two presses")
}

test "the help explains choosing a face" {
  tab = open_tab("/")
  tab.click("How to play")
  expect tab.has_text(css("dialog"), "Choose a face to see the line of succession")
}

test "the help explains hope, looking back and going back" {
  tab = open_tab("/")
  tab.click("How to play")
  expect tab.has_text(css("dialog"), each("no path remains", "Look back", "go back to play on"))
}

test "reading the help pauses the game, and its keys don't reach the throne" {
  tab = play("Mellifera", 1.5s)
  tab.click("How to play")
  tab.press("space")
  wait(1m)
  tab.click("Very well")
  expect year(tab) == "1271" and tab.is_visible("Resume") and tab.is_visible("6 seals left")
  tab.press("p")
  wait(1s)
  expect year(tab) == "1272"
}

test "after a loss, doing as the astrologer says wins" {
  set_time_limit(120s)
  tab = play("Mellifera", 42s)
  tab.click("Ask the astrologer")
  expect tab.texts(css(".plan b")) == ["1276, 1277, 1278"]
  tab.click("Begin")
  for foretold in ["1276", "1277", "1278"] {
    expect becomes_true(10s, () => year(tab) == foretold)
    tab.click("Abdicate")
  }

  wait(2s)
  tab.click("On to Proboscia")
  expect tab.count(css(".plan")) == 0
}

// The astrologer's plan is 1276, 1277 and 1278.
test "the plan wins with a press at the end of one year and another at the start of the next" {
  tab = play("Mellifera", 6.9s)
  for (foretold, pause) in [("1276", 100ms), ("1277", 1.9s), ("1278", 0s)] {
    expect year(tab) == foretold
    tab.click("Abdicate")
    wait(pause)
  }

  expect tab.is_visible("Ludwig is crowned.")
}

test "the astrologer's plan outlasts going back and starting over, but not choosing the kingdom" {
  set_time_limit(120s)
  tab = play_to_epilogue("Mellifera", [2.5s])
  tab.click("Ask the astrologer")
  tab.click("Begin")
  wait(2.5s)
  tab.click("Abdicate")
  wait_for_epilogue(tab)
  tab.click("Look back")
  tab.click("Go back to 1270")
  expect tab.texts(css(".plan b")) == ["1276, 1277, 1278"]
  expect tab.texts(big_button()) == ["Resume"]
  tab.press("r")
  expect tab.texts(css(".plan b")) == ["1276, 1277, 1278"]
  expect tab.texts(big_button()) == ["Begin"]
  tab.click(kingdom("Mellifera"))
  expect tab.count(css(".plan")) == 0
}
