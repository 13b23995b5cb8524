import test_tabs { css, open_tab, wait }
import ./player { advice, bees, forecast, has_reign, play, wait_for_epilogue, year }

with test_tabs

// The page is as a newcomer finds it, with the sound on and nothing clicked.
test "README.md's example wins as it says" {
  set_time_limit(120s)
  tab = open_tab("/")
  tab.set_frame_rate(10)
  expect year(tab) == "1270" and has_reign(tab, "Quentin", 6)
  tab.press("space")
  wait(5.9s)
  expect year(tab) == "1275" and tab.count(css(".throne.opening")) == 1
  expect advice(tab) == "An opening! Abdicate 3 times to crown Ludwig."
  wait(each(0s, 3s))
  for heir in ["Pepin", "Tabitha", "Ludwig"] {
    tab.press("space")
    expect forecast(tab)[0] == heir
  }

  wait_for_epilogue(tab, within: 2s)
  expect tab.is_visible("Long live King Ludwig!") and bees(tab, "dialog") == "3 of 3 bees"
}

test "the page survives random use" {
  set_time_limit(120s)
  play("Mellifera", 0s).run_random_steps(60)
}
