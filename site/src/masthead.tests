import test_tabs { wait }
import ./player { has_reign, kingdom, play, year }

with test_tabs

test "a kingdom can be invented in the middle of a game, and starting over keeps it" {
  tab = play("Mellifera", 35s)
  tab.click("Invent one")
  invented = tab.screen()
  expect not tab.is_visible("The Law of Mellifera") and tab.is_visible("5 seals left")
  tab.click("Begin")
  wait(3s)
  tab.press("r")
  expect tab.screen() == invented
}

test "a kingdom that's chosen in the middle of a game waits for Begin, and then plays from its start" {
  tab = play("Mellifera", 2s)
  tab.click(kingdom("Proboscia"))
  wait(2s)
  expect year(tab) == "1242" and has_reign(tab, "Fulk", 5)
  tab.click("Begin")
  wait(1.5s)
  expect year(tab) == "1243" and has_reign(tab, "Fulk", 5)
}
