// The fingers on the big button. A browser makes no click while two are down, and sends no pointer
// events while one is scrolling, so this goes by touch events.
import browser
import page { Rect }
import ./game
import ./tap { is_only_a_wobble }

// How things stood when it landed. `button` is none if it landed just outside, and the browser gave
// it to the button anyway.
data Finger { x: F64, y: F64, button: Rect?, zoom: F64? }

// Those that will press the button if they lift now.
var tapping = Map<Int, Finger>()

// The most that have been anywhere on the screen at once, since it was last untouched.
var crowd = 0

// Only a finger that has had the screen to itself gets a click from the browser.
live is_lone_finger = @crowd == 1

// With three fingers down, the browser takes them over at the least wobble, though they're tapping.
live is_browser_jumpy = @crowd >= 3

task count_the_crowd {
  document.on_touchstart(event => {
    count = event.touches.size
    @crowd = if count == event.changed_touches.size { count } else { max(@crowd, count) }
  }, passive: true)

  await until false
}

// A finger that landed before the clock started wasn't meant as an abdication.
task forget_early_fingers {
  run while game.is_running

  forget()
}

pub fn forget() { @tapping.clear() }

// The browser has taken the fingers to scroll or pinch.
pub fn note_takeover() {
  if not @is_browser_jumpy { forget() }
}

pub fn note_landing(handle: EventHandle) {
  button = page.rect(".power button") else panic("the big button is always drawn")
  for touch in touch_event(handle).changed_touches {
    @tapping[touch.identifier] = Finger {
      x: touch.screen_x,
      y: touch.screen_y,
      button: if is_within(touch, button) { button } else { none },
      zoom: window.visual_viewport?.scale,
    }
  }
}

pub fn note_move(handle: EventHandle) {
  for touch in touch_event(handle).changed_touches {
    finger = @tapping.get(touch.identifier) else continue
    if finger.is_gesturing(touch) {
      forget()
    } else if finger.button is some(button) and not is_within(touch, button) {
      _ = @tapping.swap_remove(touch.identifier)
    }
  }
}

// What it means that some fingers have lifted.
pub type Lift = no_press | left_to_the_click | presses(count: Int)

// Stops following the fingers that have lifted, and says what they meant.
pub fn release(handle: EventHandle) -> Lift {
  note_move(handle)
  var taps = 0
  for touch in touch_event(handle).changed_touches {
    if @tapping.swap_remove(touch.identifier) is not none { taps += 1 }
  }

  // While the clock is stopped, a lone tap may be the rest of a double tap on a dialog's button.
  // The page knows to drop the click that follows one of those.
  may_end_a_double_tap = @is_lone_finger and not game.is_running
  meaning(taps, may_end_a_double_tap, page.exists("dialog"))
}

table meaning(taps: Int, may_end_a_double_tap: Bool, is_behind_dialog: Bool) -> Lift {
  0 | _     | _     => :no_press
  _ | true  | _     => :left_to_the_click
  _ | false | true  => :no_press
  _ | false | false => :presses(taps)
}

// Without this, the browser may follow a lift with a click, which would be one more press.
pub fn cancel_click(handle: EventHandle) {
  event = touch_event(handle)
  if event.cancelable { event.prevent_default() }
}

// A click would have done this, and it lets Enter press next.
pub fn focus_button(handle: EventHandle) {
  if touch_event(handle).target?.as<HTMLElement>() is some(button) {
    button.focus(focus_visible: false, prevent_scroll: true)
  }
}

// Whether it's scrolling or pinching, which the others on the button are then part of. One end of a
// pinch may stay still.
fn Finger.is_gesturing(self, touch: Touch) -> Bool {
  not is_only_a_wobble(touch.screen_x - @x, touch.screen_y - @y)
    or window.visual_viewport?.scale != @zoom
}

fn is_within(touch: Touch, box: Rect) -> Bool {
  box.x <= touch.client_x <= box.x + box.width and box.y <= touch.client_y <= box.y + box.height
}

fn touch_event(handle: EventHandle) -> TouchEvent {
  event_of(handle)?.as<TouchEvent>() else panic("only a touch's handlers call this")
}
