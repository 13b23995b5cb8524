import test_tabs { css }
import ./player { forecast, play }

with test_tabs

test "a held key abdicates only once" {
  key = each("space", "enter")
  tab = play("Mellifera", 1s)
  tab.key_down(key)
  for _ in 0..3 { tab.key_repeat(key) }
  tab.key_up(key)
  expect tab.is_visible("5 seals left")
}

// The button has the focus, so Space could reach it both as a shortcut and as a click.
test "a click, Space and Enter each end exactly one reign" {
  tab = play("Mellifera", 500ms)
  tab.click("Abdicate")
  expect forecast(tab)[0] == "Horace" and tab.count(css(".chronicle li")) == 2
  tab.press("space")
  expect forecast(tab)[0] == "Lavinia" and tab.count(css(".chronicle li")) == 3
  tab.press("enter")
  expect forecast(tab)[0] == "Mabel" and tab.count(css(".chronicle li")) == 4
}
