import test_tabs { css, wait }
import ./measuring { are_clear, boxes }
import ./player { open_kingdom, play, sized, wait_for_epilogue, year }

with test_tabs

test "a birth and a death are foretold, and then reported" {
  tab = play("Mellifera", 5.1s)
  expect tab.count(css(".omen")) == 2 and tab.count(css(".omen .birth")) == 1
  expect tab.count(css(".omen .death")) == 1 and tab.is_visible("Ludwig has 35 years to live")
  wait(1s)
  expect tab.count(css(".omen .birth, .omen .death")) == 0
  expect tab.texts(css(".gazette li")) == [
    "Pepin is born to Quentin and Tabitha",
    "Horace dies, aged 56",
    "Edmund is born to Lavinia",
    "Alaric is born to Lavinia",
  ]
}

test "the year and the news are either off a zoomed tree or on a ground of their own" {
  set_time_limit(120s)
  tab = open_kingdom("Mellifera", window: sized(1280, 640))
  expect tab.count(css(".tapestry.zoomed")) == 0
  tab.click("Zoom in")
  expect tab.count(css(".tapestry.zoomed > :is(.almanac, .gazette)")) == 2
  for (width, height) in [(1279, 800), (1280, 639), (844, 390), (360, 640)] {
    tab.resize(width, height)
    expect are_clear(boxes(tab, ".year, .gazette li"), boxes(tab, ".picture"))
  }
}

test "the words by the year count down the beekeeper's last years, and then mourn" {
  set_time_limit(120s)
  tab = play("Mellifera", 38.5s)
  words = css(".almanac p:not(.year)")
  expect tab.texts(words) == ["Ludwig has 2 years to live"]
  wait(1s)
  expect tab.texts(words) == ["Ludwig has 1 year to live"]
  wait_for_epilogue(tab)
  expect year(tab) == "1310" and tab.texts(words) == ["The bees are in mourning"]
  expect tab.is_visible("Ludwig dies in 1310, having ruled nothing but forty thousand insects.")
}
