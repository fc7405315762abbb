// Where a pointer is, and what it's doing. The buttons, the sliders, the strings and the picture
// each follow their own pointers, and all go by this.
import browser

// A place in pixels, or the way from one place to another.
pub data Point { x: F64 = 0.0, y: F64 = 0.0 }
pub Point is vector

pub fn Point.distance_to(self, other: Point) -> F64 { (other.x - @x).hypot(other.y - @y) }

// These two are in the window.
pub fn Point.of_pointer(event: PointerEvent) -> Point {
  Point { x: event.client_x, y: event.client_y }
}

pub fn Point.of_finger(finger: Touch) -> Point { Point { x: finger.client_x, y: finger.client_y } }

// A finger that moves less than this many pixels has stayed where it was.
pub const finger_slack = 10.0

// What a pointer is doing to something that's dragged sideways, in a page that scrolls up and down.
// A swipe has gone too far for a tap, but up or down, so it may turn out to be a scroll.
pub type Intent = tap | swipe | drag

// `travel` is the way from where the pointer landed to where it is now. Whoever takes a finger for
// a drag has to keep the browser from scrolling with it.
pub fn Intent.after(self, travel: Point, slack: F64) -> Intent {
  if self == :drag or travel.x.hypot(travel.y) < slack { return self }
  if travel.x.abs() > travel.y.abs() { :drag } else { :swipe }
}

pub fn touch_event(handle: EventHandle) -> TouchEvent {
  event_of(handle)?.as<TouchEvent>() else panic("only a touch's handler calls this")
}

// This finger may have landed on a page that was still coasting from a scroll.
pub fn may_stop_coasting(start: TouchEvent) -> Bool {
  start.touches.size == 1 and not start.cancelable
}
