// Has each finger click the button that it lifts from. A browser does that only for a finger that's
// alone on the screen, so this stands in for it, for all of the page's buttons.
import browser
import ./pointers { Point, finger_slack, may_stop_coasting, touch_event }

// Silence has already acted by the time that its finger lifts.
const acts_at_once = ".silence"

// A finger that's down on a button. One that's been called off presses nothing.
data Press {
  button: HTMLElement,
  landed: Point,
  landed_on_screen: Point,
  is_called_off: Bool = false,
}

// These are by the finger's identifier.
var presses = Map<Int, Press>()

// The browser has scrolled or zoomed since the screen was last free of fingers.
var has_scrolled = false

pub fn begin(handle: EventHandle) {
  event = touch_event(handle)
  if event.touches.size == event.changed_touches.size {
    @presses.clear()
    @has_scrolled = false
  }

  // Only the browser knows whether this finger stopped the page, so the click is left to it.
  if may_stop_coasting(event) { return }

  for finger in event.changed_touches {
    button = button_under(finger) else continue
    @presses[finger.identifier] = Press {
      button,
      landed: Point.of_finger(finger),
      landed_on_screen: on_screen(finger),
    }
  }
}

// The browser has taken the fingers that are down, to scroll or zoom.
pub fn give_up() {
  @presses.clear()
  @has_scrolled = true
}

// The finger that landed at this point of the window is strumming. A pointer's id isn't a touch's,
// so that's all there is to know it by.
pub fn call_off(landed: Point) {
  for _, edit press in @presses {
    if press.landed.distance_to(landed) < finger_slack { press.is_called_off = true }
  }
}

pub fn end(handle: EventHandle) {
  event = touch_event(handle)
  for finger in event.changed_touches {
    press = @presses.swap_remove(finger.identifier) else continue

    // This stops the browser from adding a click of its own.
    if event.cancelable { event.prevent_default() }
    if counts(press, finger) and not press.button.matches(acts_at_once) { click(press.button) }
  }
}

fn counts(press: Press, lifted: Touch) -> Bool {
  if press.is_called_off { return false }

  // A finger that joins a scroll stays on its button, since the page moves along with it.
  has_moved = press.landed_on_screen.distance_to(on_screen(lifted)) >= finger_slack
  press.button.is_same_node(button_under(lifted)) and not (@has_scrolled and has_moved)
}

// A disabled button ignores this.
action click(button: HTMLElement) {
  overlap if running

  await button.click()
}

fn on_screen(finger: Touch) -> Point { Point { x: finger.screen_x, y: finger.screen_y } }

fn button_under(finger: Touch) -> HTMLElement? {
  element = try document.element_from_point(finger.client_x, finger.client_y)
  (try element.closest("button, summary, input[type=radio]")).as<HTMLElement>()
}
