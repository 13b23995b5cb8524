// The big button on a touch screen, in Mellifera.
import random
import test_tabs { BrowserTab, becomes_true, css, wait }
import ./measuring { scrolled }
import ./player { advice, big_button, has_reign, open_kingdom, phone, year }

with test_tabs

// Each finger has its own place on the button.
fn land(tab: BrowserTab, finger: Int) {
  tab.finger_down(big_button(), 10.0 + 35.0 * F64(finger), 25.0, finger: finger)
}

fn rest_on_edge(tab: BrowserTab, finger: Int) {
  tab.finger_down(css(".page"), 3.0, scrolled(tab) + 400.0, finger: finger)
}

fn await_opening() -> BrowserTab {
  tab = open_kingdom("Mellifera", window: phone(360, 640))
  tab.tap("Begin")
  expect becomes_true(7s, () => advice(tab) == "An opening! Abdicate 3 times to crown Ludwig.")
  expect year(tab) == "1275"
  tab
}

test "three taps with alternate thumbs, each landing before the other lifts, crown Ludwig" {
  set_time_limit(120s)
  tab = await_opening()
  land(tab, 1)
  for (landing, lifting) in [(2, 1), (1, 2)] {
    wait(100ms)
    land(tab, landing)
    wait(10ms)
    tab.finger_up(finger: lifting)
  }

  wait(100ms)
  tab.finger_up(finger: 1)
  expect advice(tab) == "Ludwig is crowned." and tab.is_visible("3 seals left")
}

test "three taps crown Ludwig while another finger rests on the page's edge" {
  set_time_limit(120s)
  tab = await_opening()
  rest_on_edge(tab, 2)
  for _ in 0..3 {
    land(tab, 1)
    wait(50ms)
    tab.finger_up(finger: 1)
    wait(50ms)
  }

  expect advice(tab) == "Ludwig is crowned." and tab.is_visible("3 seals left")
}

test "a second thumb on Begin and a swipe from the button are free, and a tap then isn't" {
  set_time_limit(120s)
  tab = open_kingdom("Mellifera", window: phone(360, 640))
  for finger in [1, 2] { land(tab, finger) }
  tab.finger_up(finger: 1)
  expect tab.texts(big_button()) == ["Abdicate"]
  wait(each(50ms, 1s))
  tab.finger_up(finger: 2)
  expect has_reign(tab, "Quentin", 6)

  wait(500ms)
  land(tab, 1)
  tab.finger_move(big_button(), 45.0, -175.0)
  tab.finger_up()
  place = scrolled(tab)
  expect place > 100.0 and has_reign(tab, "Quentin", 6)

  tab.tap(big_button())
  wait(250ms)
  expect has_reign(tab, "Horace", 5) and scrolled(tab) == place
}

// Three fingers play on the button, and a fourth on the page's edge.
type Step = thumb | other_thumb | forefinger | wobble | swipe | edge | edge_scroll | p | r | wait

// A spent finger is on the screen, but its lifting mustn't count.
type Pose = up | tapping | spent

fn check_presses(steps: [Step]) {
  tab = open_kingdom("Mellifera", window: phone(360, 640))
  var poses: List<Pose> = [:up, :up, :up], is_on_edge = false, is_scrolling = false
  var label = "Begin", seals = 6, wait_left = 0s, played = 0s
  for drawn in steps {
    // Mellifera has no opening in its first five years, so a game starts over before it can end.
    step: Step = if seals == 0 or played > 4s { :r } else { drawn }
    was_running = label == "Abdicate"
    match step {
      :thumb | :other_thumb | :forefinger => if poses[Int(step)] == :up {
        land(tab, Int(step) + 1)
        poses[Int(step)] = :tapping
      } else {
        tab.finger_up(finger: Int(step) + 1)
        if poses[Int(step)] == :tapping {
          if not was_running {
            (label, wait_left) = ("Abdicate", 400ms)
          } else if wait_left <= 0s {
            seals -= 1
          }
        }

        poses[Int(step)] = :up
      }
      :wobble => if poses[0] != :up and not is_scrolling {
        tab.finger_move(big_button(), 48.0, 22.0)
      }
      // With another finger down, this is a pinch.
      :swipe => if poses[0] != :up and not is_scrolling {
        tab.finger_move(big_button(), 45.0, -60.0)
        for i, pose in poses {
          if pose != :up { tab.finger_up(finger: i + 1) }
        }

        if is_on_edge { tab.finger_up(finger: 4) }
        (poses, is_on_edge) = ([:up, :up, :up], false)
      }
      :edge => {
        if is_on_edge { tab.finger_up(finger: 4) } else { rest_on_edge(tab, 4) }
        is_on_edge = not is_on_edge
      }
      :edge_scroll => if is_on_edge and poses.all(pose => pose == :up) {
        tab.finger_move(css(".page"), 3.0, scrolled(tab) + 360.0, finger: 4)
        is_scrolling = true
      }
      :p => {
        tab.press("p")
        if label != "Begin" {
          label = if was_running { "Resume" } else { "Abdicate" }
        }

        wait_left = 0s
      }
      :r => {
        tab.press("r")
        (label, seals, played) = ("Begin", 6, 0s)
      }
      :wait => {
        wait(250ms)
        wait_left -= 250ms
        if was_running { played += 250ms }
      }
    }

    if not is_on_edge and poses.all(pose => pose == :up) { is_scrolling = false }
    if label == "Abdicate" and not was_running {
      poses = poses.map(pose => if pose == :up { Pose.up } else { :spent })
    }

    expect tab.count(css(".seal.spent")) == 6 - seals and tab.texts(big_button()) == [label]
  }
}

test "however many fingers are down, each tap is one press, and nothing else is" {
  set_time_limit(4m)
  var rng = random.new(each(0..4))
  likely: List<Step> = [:thumb, :thumb, :other_thumb, :wait, :wait]
  steps = Step.all.list() + likely
  check_presses(List.filled_by(120, _ => steps[rng.below(steps.size)]))
}

test "a tap counts while another finger is still down from scrolling the page" {
  set_time_limit(120s)
  check_presses([:thumb, :thumb, :wait, :wait, :edge, :edge_scroll, :thumb, :thumb, :thumb, :thumb])
}

test "a tap that wobbles counts with two more fingers down" {
  set_time_limit(120s)
  check_presses([:thumb, :thumb, :wait, :wait, :edge, :forefinger, :thumb, :wobble, :thumb])
}

test "a finger that slips off the button's edge, or holds still in a pinch, is no press" {
  set_time_limit(120s)
  tab = open_kingdom("Mellifera", window: phone(360, 640))
  tab.tap("Begin")
  wait(500ms)
  way = each("slip", "pinch", "scroll, then pinch")
  if way == "slip" {
    tab.finger_down(big_button(), 80.0, 4.0)
    tab.finger_move(big_button(), 80.0, -8.0)
  } else {
    rest_on_edge(tab, 2)
    if way != "pinch" { tab.finger_move(css(".page"), 3.0, 360.0, finger: 2) }
    land(tab, 1)
    tab.finger_move(css(".page"), 3.0, 150.0, finger: 2)
  }

  tab.finger_up(finger: 1)
  expect has_reign(tab, "Quentin", 6)
}

test "Begin works though another finger came and went while it was held" {
  set_time_limit(120s)
  tab = open_kingdom("Mellifera", window: phone(360, 640))
  land(tab, 1)
  rest_on_edge(tab, 2)
  for finger in [2, 1] { tab.finger_up(finger: finger) }
  expect tab.texts(big_button()) == ["Abdicate"] and has_reign(tab, "Quentin", 6)
}

test "a tap leaves the focus on the button, for Enter" {
  set_time_limit(120s)
  tab = open_kingdom("Mellifera", window: phone(360, 640))
  tab.press("space")
  wait(500ms)
  tab.tap(big_button())
  tab.press("enter")
  expect has_reign(tab, "Lavinia", 4)
}

test "fingers that are held until the epilogue opens don't start the game over" {
  set_time_limit(120s)
  tab = await_opening()
  for finger in [1, 2] { land(tab, finger) }
  for _ in 0..3 { tab.press("space") }
  wait(2s)
  for finger in [1, 2] { tab.finger_up(finger: finger) }
  expect tab.is_visible("Long live King Ludwig!")
}

test "a double tap on a dialog's button doesn't press the big button under it" {
  set_time_limit(120s)
  tab = open_kingdom("Mellifera", window: phone(360, 640))
  tab.tap("Begin")
  wait(600ms)
  tab.tap(big_button())
  wait(8s)
  (over, under) = (tab.bounding_box("Ask the astrologer"), tab.bounding_box(big_button()))
  expect over.overlaps(under)
  tab.finger_down("Ask the astrologer", 20.0, under.y + 4.0 - over.y)
  tab.finger_up()
  wait(100ms)
  tab.finger_down(big_button(), over.x + 20.0 - under.x, 4.0)
  tab.finger_up()
  expect tab.is_visible(css(".plan")) and tab.texts(big_button()) == ["Begin"]
}
