// Dragging and tapping in the picture.
import ./pointers { Intent, Point, may_stop_coasting, touch_event }
import ./scene
import ./strap
import ./striking

pub type Handle = body | hook | ring

// A press is a tap until it has moved this many pixels.
const tap_slack = 5.0
const degrees_per_unit = 1.2

// A pointer that's down on a handle. It has no pull until it has become a drag.
data Grip { handle: Handle, pointer: Int, landed: Point, intent: Intent = :tap, pull: Pull? = none }

// `anchor` is the handle's position when the drag began, and `travel` is how far the pointer was
// from where it landed when it last moved the handle.
data Pull { anchor: F64, travel: Point }

var grip: Grip? = none
pub live is_dragging = @grip?.pull is not none

// The picture follows one pointer at a time.
pub fn press(handle: Handle, event: PointerEvent) {
  if event.button != 0 or @grip is not none { return }
  @grip = Grip { handle, pointer: event.id, landed: Point.of_pointer(event) }
}

// The event has to be the whole picture's, since its width gives the scale.
pub fn drag(event: PointerEvent) {
  var held = grip_of(event) else return
  travel = Point.of_pointer(event) - held.landed
  held.intent = held.intent.after(travel, tap_slack)
  if is_pulling(held.intent, event) and not is_tremble(held, travel) {
    anchor = held.pull?.anchor else position_of(held.handle)
    held.pull = Pull { anchor, travel }
    move(held.handle, anchor, travel.x * scene.width / event.width)
  }

  @grip = held
}

// A finger or a pen that swipes may be scrolling, which a mouse can't be.
fn is_pulling(intent: Intent, event: PointerEvent) -> Bool {
  intent == :drag or (intent == :swipe and not event.touch and not event.pen)
}

// A hand is never quite still, and that mustn't call off what the other one has asked for.
fn is_tremble(held: Grip, travel: Point) -> Bool {
  pull = held.pull else return false
  pull.travel.distance_to(travel) < tap_slack and strap.hanging.is_held_back()
}

// Puts a handle this many of the picture's units to the right of its anchor.
fn move(handle: Handle, anchor: F64, units: F64) {
  match handle {
    :body => strap.hold(anchor + units / scene.units_per_meter)
    :hook => strap.slide_to(anchor + units / scene.units_per_meter)
    :ring => strap.turn_to(anchor + units * degrees_per_unit)
  }
}

fn position_of(handle: Handle) -> F64 {
  match handle {
    :body => strap.pose.distance
    :hook => strap.hanging.hook
    :ring => strap.hanging.turn
  }
}

pub fn release(event: PointerEvent) {
  held = grip_of(event) else return
  if held.handle == :body and held.intent == :tap { striking.strike(:tap) }
  let_go()
}

pub fn cancel(event: PointerEvent) {
  if grip_of(event) is not none { let_go() }
}

// A finger that stops the page coasting takes hold of nothing. Only its touch shows that, and by
// then its pointer has pressed.
pub fn let_go_if_coasting(handle: EventHandle) {
  if may_stop_coasting(touch_event(handle)) { let_go() }
}

fn grip_of(event: PointerEvent) -> Grip? {
  held = try @grip
  if held.pointer == event.id { held } else { none }
}

fn let_go() {
  @grip = none
  strap.let_go()
}

// A button that's let go in another window is never reported.
task let_go_on_blur {
  loop {
    await Window.wait_for(["blur"])
    let_go()
  }
}
