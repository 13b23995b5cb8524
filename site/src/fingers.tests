// The big button on a touch screen, in Mellifera.
import test_tabs { BrowserTab, becomes_true, css, wait }
import ./app { advice, big_button, has_reign, year }
import ./window { open_phone, scrolled }

with test_tabs

// Each finger has its own place on the button.
fn land(tab: BrowserTab, finger: Int) {
  tab.finger_down(big_button(), 10.0 + 35.0 * F64(finger), 25.0, finger: finger)
}

fn rest_on_edge(tab: BrowserTab, finger: Int) {
  tab.finger_down(css(".page"), 3.0, scrolled(tab) + 400.0, finger: finger)
}

fn await_opening() -> BrowserTab {
  tab = open_phone(360, 640)
  tab.tap("Begin")
  expect becomes_true(7s, () => advice(tab) == "An opening! Abdicate 3 times to crown Ludwig.")
  expect year(tab) == "1275"
  tab
}

test "three taps with alternate thumbs, each landing before the other lifts, crown Ludwig" {
  set_time_limit(120s)
  tab = await_opening()
  land(tab, 1)
  for (landing, lifting) in [(2, 1), (1, 2)] {
    wait(100ms)
    land(tab, landing)
    wait(10ms)
    tab.finger_up(finger: lifting)
  }

  wait(100ms)
  tab.finger_up(finger: 1)
  expect advice(tab) == "Ludwig is crowned." and tab.is_visible("3 seals left")
}

test "three taps crown Ludwig while another finger rests on the page's edge" {
  set_time_limit(120s)
  tab = await_opening()
  rest_on_edge(tab, 2)
  for _ in 0..3 {
    land(tab, 1)
    wait(50ms)
    tab.finger_up(finger: 1)
    wait(50ms)
  }

  expect advice(tab) == "Ludwig is crowned." and tab.is_visible("3 seals left")
}

test "a second thumb on Begin and a swipe from the button are free, and a tap then isn't" {
  set_time_limit(120s)
  tab = open_phone(360, 640)
  for finger in [1, 2] { land(tab, finger) }
  tab.finger_up(finger: 1)
  expect tab.texts(big_button()) == ["Abdicate"]
  wait(each(50ms, 1s))
  tab.finger_up(finger: 2)
  expect has_reign(tab, "Quentin", 6)

  wait(500ms)
  land(tab, 1)
  tab.finger_move(big_button(), 45.0, -175.0)
  tab.finger_up()
  place = scrolled(tab)
  expect place > 100.0 and has_reign(tab, "Quentin", 6)

  tab.tap(big_button())
  wait(250ms)
  expect has_reign(tab, "Horace", 5) and scrolled(tab) == place
}
