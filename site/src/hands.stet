// Dragging and tapping in the picture.
import ./fingers
import ./intent { Intent }
import ./scene
import ./session

pub type Handle = body | hook | ring

// A press is a tap until it has moved this many pixels.
const tap_slack = 5.0
const degrees_per_unit = 1.2

// `anchor` is the handle's position when the press became a drag, and `pulled` is how far across
// and down the pointer was when it last moved the handle.
data Grip {
  handle: Handle,
  pointer: Int,
  start_x: F64,
  start_y: F64,
  intent: Intent = :tap,
  anchor: F64? = none,
  pulled: (F64, F64) = (0.0, 0.0),
}

var grip: Grip? = none
pub live is_dragging = @grip?.anchor is not none

// The picture follows one pointer at a time.
pub fn press(handle: Handle, event: PointerEvent) {
  if event.button != 0 or @grip is not none { return }
  @grip = Grip { handle, pointer: event.id, start_x: event.client_x, start_y: event.client_y }
}

// The event has to be the whole picture's, since its width gives the scale.
pub fn drag(event: PointerEvent) {
  held = grip_of(event) else return
  (across, down) = (event.client_x - held.start_x, event.client_y - held.start_y)
  intent = held.intent.after(across, down, tap_slack)
  if intent == :tap or (intent == :swipe and (event.touch or event.pen)) {
    @grip = Grip { ..held, intent }
    return
  }

  // A hand is never quite still, and that mustn't call off what the other one has asked for.
  is_tremble = (across - held.pulled.0).hypot(down - held.pulled.1) < tap_slack
  if is_tremble and session.hanging.is_held_back() { return }

  anchor = held.anchor else position_of(held.handle)
  @grip = Grip { ..held, intent, anchor, pulled: (across, down) }

  units = across * scene.width / event.width
  match held.handle {
    :body => session.hold(anchor + units / scene.units_per_meter)
    :hook => session.slide_to(anchor + units / scene.units_per_meter)
    :ring => session.turn_to(anchor + units * degrees_per_unit)
  }
}

// A finger that stops the page coasting takes hold of nothing.
pub fn land(handle: EventHandle) {
  if fingers.may_stop_coasting(fingers.touch_event(handle)) { let_go() }
}

fn position_of(handle: Handle) -> F64 {
  match handle {
    :body => session.pose.distance
    :hook => session.hanging.hook
    :ring => session.hanging.turn
  }
}

pub fn release(event: PointerEvent) {
  held = grip_of(event) else return
  if held.handle == :body and held.intent == :tap { session.strike(:tap) }
  let_go()
}

pub fn cancel(event: PointerEvent) {
  if grip_of(event) is not none { let_go() }
}

fn grip_of(event: PointerEvent) -> Grip? {
  held = try @grip
  if held.pointer == event.id { held } else { none }
}

fn let_go() {
  @grip = none
  session.let_go()
}

// A button that's let go in another window is never reported.
task let_go_on_blur {
  loop {
    await Window.wait_for(["blur"])
    let_go()
  }
}
