// The browser's own slider, for the mouse and the keys. The browser would also set it as a finger
// lands, even to scroll, so that's undone, and a finger sets it here once it has tapped or dragged.
import browser
import ./pointers { Intent, Point, finger_slack, may_stop_coasting, touch_event }

// In pixels, as Stet's look draws it.
const thumb_width = 16.0

// A finger that's down on a slider. `scroll_y` is how far down the page was when it landed.
data Press { landed: Point, scroll_y: F64, intent: Intent, is_scrolling: Bool = false }

fn Press.follow(edit self, finger: Touch) {
  @intent = @intent.after(Point.of_finger(finger) - @landed, finger_slack)
  if window.scroll_y != @scroll_y { @is_scrolling = true }
}

pub view Slider(label: Str, shown: Str, range: (F64, F64), step: F64, amount: F64, on.slide: F64) {
  // These are by the finger's identifier.
  var presses = Map<Int, Press>()

  fn land(event: TouchEvent) {
    for finger in event.changed_touches {
      if not input_of(event).is_same_node(finger.target.as<Node>()) { continue }
      @presses[finger.identifier] = Press {
        landed: Point.of_finger(finger),
        scroll_y: window.scroll_y,
        intent: if may_stop_coasting(event) { :swipe } else { :tap },
      }
    }
  }

  fn move(event: TouchEvent) {
    for finger in event.changed_touches {
      edit press = @presses.get(finger.identifier) else continue
      press.follow(finger)

      // A move that can't be cancelled may yet scroll.
      if press.intent != :drag or press.is_scrolling or not event.cancelable { continue }
      event.prevent_default()
      set_at(input_of(event), finger)
    }
  }

  fn lift(event: TouchEvent) {
    for finger in event.changed_touches {
      var press = @presses.swap_remove(finger.identifier) else continue
      press.follow(finger)
      if press.intent == :tap and not press.is_scrolling { set_at(input_of(event), finger) }
    }
  }

  // The browser rounds the amount to a step, and keeps it in range.
  fn set_at(input: HTMLInputElement, finger: Touch) {
    box = input.get_bounding_client_rect()
    share = (finger.client_x - box.x - thumb_width / 2.0) / (box.width - thumb_width)
    input.value_as_number = range.0 + share * (range.1 - range.0)
    on.slide(input.value_as_number)
  }

  <div class="slider">
    <span aria-hidden="true">{label}</span>
    <span class="shown" aria-hidden="true">{shown}</span>
    <input
      type="range"
      aria-label={label}
      aria-valuetext={shown}
      min={range.0}
      max={range.1}
      step={step}
      value={amount}
      on.input={if @presses.is_empty() { on.slide(value) } else { put_back(event.handle, amount) }}
      on.touchstart={land(touch_event(event.handle))}
      on.touchmove={move(touch_event(event.handle))}
      on.touchend={lift(touch_event(event.handle))}
      on.touchcancel={@presses.clear()}
      on.pointercancel={for _, edit press in @presses { press.is_scrolling = true }}
    />
  </div>
}

fn put_back(handle: EventHandle, amount: F64) {
  input_of(event_of(handle) else panic("a handler has an event")).value_as_number = amount
}

fn input_of(event: Event) -> HTMLInputElement {
  event.target?.as<HTMLInputElement>() else panic("only the slider's handlers call this")
}
