// Strumming the strings, from the button or by hand.
import ./fingers
import ./pitch { StringIndex, string_count }
import ./pointers { Point }
import ./power { Spell }
import ./striking
import ./stroke { Row, Stroke }

const gap = 60ms

pub action strum() {
  restart if running

  claim never uses striking.strike except [striking.pluck]
  claim before striking.pluck(string) { string == 5 - striking.pluck.calls.size }

  if not power.is_playing { return }
  (spell, start) = (power.this_spell(), Clock.monotonic())
  for turn in 0..string_count {
    // Each turn is timed from the start, so that a busy page's delays don't add up.
    if turn > 0 { await sleep(start + gap * turn - Clock.monotonic()) }
    if spell.is_over() { return }
    striking.pluck(string_count - 1 - turn)
  }
}

// A pointer that's down on the strings.
data Pick { stroke: Stroke, landed: Point, spell: Spell }

// These are by the pointer's id.
var picks = Map<Int, Pick>()

// A string follows the mouse, so it's clicked however the drag ended. This is set if that click
// isn't a plain press.
var is_click_spent = false

// In these, the event has to be that string's own, since its box gives the rows.
fn row_of(string: StringIndex, event: PointerEvent) -> Row {
  (F64(string) + event.y / event.height).floor().to_int_clamped(-1, string_count)
}

pub fn press(string: StringIndex, event: PointerEvent) {
  if event.button != 0 or not power.is_playing { return }

  // A browser may give a string a press that's just over its edge.
  stroke = Stroke(row_of(string, event).clamp(0, string_count - 1))
  @picks[event.id] = Pick { stroke, landed: Point.of_pointer(event), spell: power.this_spell() }
}

pub fn drag(string: StringIndex, event: PointerEvent) {
  // It plucks just the strings that the stroke passed, in that order.
  claim before striking.pluck(plucked) {
    last Stroke.move_to returned passed and passed.get(striking.pluck.calls.size) == plucked
  }

  claim every Stroke.move_to(_, _) returned passed { striking.pluck.calls.size == passed.size }

  edit pick = @picks.get(event.id) else return
  if pick.spell.is_over() { return }
  was_strum = pick.stroke.is_strum
  for passed in pick.stroke.move_to(row_of(string, event)) { striking.pluck(passed) }
  if event.touch and pick.stroke.is_strum and not was_strum { fingers.call_off(pick.landed) }
}

pub fn release(event: PointerEvent) {
  is_on_string = -1.0 <= event.x <= event.width + 1.0 and -1.0 <= event.y <= event.height + 1.0
  is_press = @picks.swap_remove(event.id)?.stroke.is_strum == false and is_on_string
  @is_click_spent = not is_press and not event.touch
}

pub fn cancel(event: PointerEvent) { _ = @picks.swap_remove(event.id) }

// A key's click has no count, and nor has the one that fingers.stet makes.
pub fn click(string: StringIndex, event: PointerEvent) {
  if event.click_count == 0 or not @is_click_spent { striking.pluck(string) }
}

// A button that's let go in another window is never reported.
task let_go_on_blur {
  loop {
    await Window.wait_for(["blur"])
    @picks.clear()
  }
}
