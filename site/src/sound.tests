import test_tabs { open_tab, wait }
import ./player

with test_tabs

test "sound stays off after a reload" {
  tab = open_tab("/")
  tab.click("Turn sound off")
  tab.reload()
  expect tab.is_visible("Turn sound on")
}

test "a game can be won with the sound turned on part way through" {
  set_time_limit(120s)
  tab = player.play("Mellifera", 5s)
  tab.click("Turn sound on")
  wait(1s)
  for _ in 0..3 { tab.press("space") }
  wait(2s)
  expect tab.is_visible("Long live King Ludwig!")
}
