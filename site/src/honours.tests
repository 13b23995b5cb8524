import test_tabs { css, wait }
import ./player { bees, open_kingdom, play_to_epilogue }

with test_tabs

test "a win is remembered, and leads on to the next kingdom" {
  tab = play_to_epilogue("Mellifera", [6.5s, 6.9s, 7.3s])
  tab.click("On to Proboscia")
  expect tab.is_visible("The Law of Proboscia") and tab.is_visible("Begin")
  tab.reload()
  expect tab.count(css("nav :first-child .unearned")) == 0 and tab.count(css("nav .unearned")) == 15
}

test "a wasteful win earns fewer bees, and doesn't replace a better one" {
  earlier = each(0, 2)
  tab = open_kingdom("Proboscia")
  tab.store(:local, "honours", "\{\"bees_by_land\":\{\"proboscia\":{earlier}}}")
  tab.press("space")
  wait(11s)
  for _ in 0..5 { tab.press("space") }
  wait(2s)
  expect bees(tab, "dialog") == "1 of 3 bees"
  expect bees(tab, "nav :nth-child(2)") == "{max(earlier, 1)} of 3 bees"
}
