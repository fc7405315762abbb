// Has each finger click the button that it lifts from. A browser does that only for a finger that's
// alone on the screen, so this stands in for it, for all of the page's buttons.
import browser

// Silence has already acted by the time that its finger lifts.
const acts_at_once = ".silence"

// A finger that moves less than this many pixels has stayed where it was.
pub const slack = 10.0

// `x` and `y` are where the finger landed on the screen, and the others are the same in the window.
// A finger that's been called off presses nothing.
data Landing {
  button: HTMLElement,
  x: F64,
  y: F64,
  client_x: F64,
  client_y: F64,
  is_called_off: Bool = false,
}

// These are by the finger's identifier.
var landings = Map<Int, Landing>()

// The browser has scrolled or zoomed since the screen was last free of fingers.
var has_scrolled = false

pub fn begin(handle: EventHandle) {
  event = touch_event(handle)
  if event.touches.size == event.changed_touches.size {
    @landings.clear()
    @has_scrolled = false
  }

  // Only the browser can tell whether it did, so it decides.
  if may_stop_coasting(event) { return }

  for finger in event.changed_touches {
    button = button_under(finger) else continue
    @landings[finger.identifier] = Landing {
      button,
      x: finger.screen_x,
      y: finger.screen_y,
      client_x: finger.client_x,
      client_y: finger.client_y,
    }
  }
}

// This finger may have landed on a page that was still coasting from a scroll.
pub fn may_stop_coasting(start: TouchEvent) -> Bool {
  start.touches.size == 1 and not start.cancelable
}

// The browser has taken the fingers that are down, to scroll or zoom.
pub fn give_up() {
  @landings.clear()
  @has_scrolled = true
}

// The finger that landed at this point of the window is strumming. A pointer's id isn't a touch's,
// so that's all there is to know it by.
pub fn call_off(x: F64, y: F64) {
  for _, edit landing in @landings {
    if (landing.client_x - x).hypot(landing.client_y - y) < slack { landing.is_called_off = true }
  }
}

pub fn end(handle: EventHandle) {
  event = touch_event(handle)
  for finger in event.changed_touches {
    landing = @landings.swap_remove(finger.identifier) else continue

    // This stops the browser from adding a click of its own.
    if event.cancelable { event.prevent_default() }
    if is_press(landing, finger) and not landing.button.matches(acts_at_once) {
      click(landing.button)
    }
  }
}

fn is_press(landing: Landing, lifted: Touch) -> Bool {
  if landing.is_called_off { return false }

  // A finger that joins a scroll stays on its button, since the page moves along with it.
  has_moved = (lifted.screen_x - landing.x).hypot(lifted.screen_y - landing.y) >= slack
  landing.button.is_same_node(button_under(lifted)) and not (@has_scrolled and has_moved)
}

// A disabled button ignores this.
action click(button: HTMLElement) {
  overlap if running

  await button.click()
}

pub fn touch_event(handle: EventHandle) -> TouchEvent {
  event_of(handle)?.as<TouchEvent>() else panic("only a touch's handler calls this")
}

fn button_under(finger: Touch) -> HTMLElement? {
  element = try document.element_from_point(finger.client_x, finger.client_y)
  (try element.closest("button, summary, input[type=radio]")).as<HTMLElement>()
}
