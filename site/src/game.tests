// The clock, and the big button's wait.
import random
import test_tabs { css, open_tab, wait }
import ./player {
  advice, bees, big_button, forecast, has_reign, numbers, open_kingdom, play, relative, year,
}

with test_tabs

test "time waits for the player, and then passes at a year a second" {
  tab = open_tab("/")
  tab.click("Turn sound off")
  wait(5s)
  expect year(tab) == "1270"
  tab.click("Begin")
  wait(9.9s)
  expect year(tab) == "1279" and tab.is_visible("6 seals left")
  wait(200ms)
  expect year(tab) == "1280"
}

test "no years go by in a hidden tab" {
  tab = play("Mellifera", 2.2s)
  tab.hide()
  wait(1m)
  tab.show()
  wait(200ms)
  expect year(tab) == "1272"
}

test "once the seals are spent, the years hurry by until the beekeeper dies" {
  tab = play("Mellifera", 400ms)
  for _ in 0..6 { tab.click("Abdicate") }
  expect tab.is_disabled("Abdicate") and tab.count(css(".seal.spent")) == 6
  wait(6s)
  expect tab.is_visible("Ludwig has died uncrowned.") and year(tab) == "1310"
}

test "from the birth that ends all hope, the player is told, and the years hurry by" {
  tab = play("Proboscia", 23.9s)
  expect year(tab) == "1265" and advice(tab) == "An opening! Abdicate 4 times to crown Aldith."
  while tab.count(relative("Fergus")) == 0 {
    expect advice(tab).starts_with("An opening!")
    wait(100ms)
  }

  expect year(tab) == "1266" and advice(tab) == "No path to Aldith remains."
  wait(1s)
  expect year(tab) == "1274" and advice(tab) == "No path to Aldith remains."
  wait(1s)
  expect advice(tab) == "Aldith has died uncrowned."
}

test "a pause stops the clock, and the next press resumes without abdicating" {
  tab = play("Mellifera", 2.5s)
  tab.click("Pause")
  wait(1m)
  expect year(tab) == "1272" and tab.is_visible("Resume")
  tab.press("space")
  wait(1s)
  expect year(tab) == "1273" and tab.is_visible("6 seals left")
}

test "starting over in the middle restores the year, the monarch and the seals" {
  tab = play("Mellifera", 4s)
  tab.click("Abdicate")
  tab.press("r")
  wait(2s)
  expect year(tab) == "1270" and forecast(tab)[0] == "Quentin" and tab.is_visible("6 seals left")
  tab.click("Begin")
  wait(1.5s)
  expect year(tab) == "1271"
}

test "starting over just after the end cancels the epilogue" {
  tab = play("Mellifera", 40.5s)
  tab.press("r")
  wait(3s)
  expect tab.is_visible("Begin") and tab.count(css("dialog")) == 0
}

test "a double click, two taps or two presses of Space on Begin only start the clock" {
  tab = open_kingdom("High Muddle")
  first_year = year(tab)
  way = each("mouse", "finger", "space")
  if way == "mouse" {
    tab.double_click("Begin")
  } else {
    for _ in 0..2 {
      if way == "finger" { tab.tap(big_button()) } else { tab.press("space") }
      wait(200ms)
    }
  }

  wait(1.2s)
  expect year(tab) != first_year and has_reign(tab, "Osbert", 3)
}

test "a press that's ignored after Begin doesn't lengthen the wait" {
  tab = play("Mellifera", 300ms)
  tab.click("Abdicate")
  expect has_reign(tab, "Quentin", 6)
  wait(300ms)
  tab.click("Abdicate")
  expect has_reign(tab, "Horace", 5)
}

test "a double click on Resume is free, and quick presses after it all count" {
  tab = play("Mellifera", 6.2s)
  tab.click("Pause")
  tab.double_click("Resume")
  expect has_reign(tab, "Quentin", 6)
  wait(500ms)
  for i, heir in ["Pepin", "Tabitha", "Ludwig"] {
    tab.click("Abdicate")
    expect has_reign(tab, heir, 5 - i)
    wait(100ms)
  }

  wait(2s)
  expect bees(tab, "dialog") == "3 of 3 bees"
}

test "there's no wait after resuming with P" {
  tab = play("Mellifera", 2s)
  for key in ["p", "p", "space"] { tab.press(key) }
  expect has_reign(tab, "Horace", 5)
}

type Gesture = click | space | enter | p | r | wait_100 | wait_299 | wait_400

// Mellifera has no opening in its first five years, so a game starts over before it can end.
fn check_seals(gestures: [Gesture], by_finger: Bool = false) {
  tab = play("Mellifera", 0s)
  var clock_runs = true, seals = 6, now = 0s, played = 0s, started: Duration? = 0s
  for drawn in gestures {
    gesture: Gesture = if seals == 0 or played > 4.5s { :r } else { drawn }
    match gesture {
      :click => if by_finger { tab.tap(big_button()) } else { tab.click(big_button()) }
      :enter => tab.press_in(big_button(), "enter")
      :space | :p | :r => tab.press(gesture.name)
      else => {}
    }

    match gesture {
      :click | :space | :enter => if not clock_runs {
        (clock_runs, started) = (true, now)
      } else if started is not some(start) or now - start >= 400ms {
        seals -= 1
      }
      :p => if not tab.is_visible("Begin") { (clock_runs, started) = (not clock_runs, none) }
      :r => (clock_runs, seals, played) = (false, 6, 0s)
      else => {
        time = Duration.from_ms(numbers(gesture.name.replace("_", " "))[0])
        wait(time)
        now += time
        if clock_runs { played += time }
      }
    }

    expect tab.count(css(".seal.spent")) == 6 - seals
    expect (tab.texts(big_button()) == ["Abdicate"]) == clock_runs
  }
}

test "however the controls are used, only a press that's meant to abdicate takes a seal" {
  set_time_limit(120s)
  var rng = random.new(each(0..6))
  check_seals(List.filled_by(80, _ => Gesture.all[rng.below(Gesture.all.size)]))
}

// A finger needs Chromium, which is too slow for generated gestures.
test "by mouse or finger, the wait is exactly 0.4 seconds, and ends if the clock stops" {
  set_time_limit(120s)
  gestures: List<Gesture> = [
    :click, :wait_100, :wait_299, :click, :r, :click, :wait_400, :click, :click, :p, :click, :click,
    :p, :click, :click, :p, :p, :click,
  ]
  check_seals(gestures, by_finger: each(false, true))
}
