// The whammy bar's control. It's a slider that springs back, which the browser's own can't do.
import ./bar { Way }
import ./keys
import ./pitch { Bend, highest_bend, lowest_bend }
import ./power
import ./session
import ./striking

// The scale has a cell for each whole semitone, whose middle is that bend.
const cells = highest_bend - lowest_bend + 1.0

// Half of the handle's width, in pixels.
const handle_reach = 18.0

fn share_of(bend: Bend) -> F64 { (bend - lowest_bend + 0.5) / cells }
fn semitones_at(event: PointerEvent) -> F64 { event.x / event.width * cells - 0.5 + lowest_bend }

fn grab(event: PointerEvent) {
  if event.button != 0 { return }
  is_on_handle = (event.x - share_of(session.bend) * event.width).abs() <= handle_reach
  session.grab_bar(event.id, semitones_at(event), is_on_handle)
}

// While it has the focus, the arrows do as Z and X do.
fn press(event: KeyEvent) {
  if event.alt or event.ctrl or event.meta { return }
  way: Way = match event.key {
    "ArrowLeft" | "ArrowDown" => :down
    "ArrowRight" | "ArrowUp" => :up
    else => return
  }

  event.prevent_default()
  if not event.repeat { session.press_bar_key(keys.name_of(event), way) }
}

fn signed(semitones: F64, places: Int) -> Text {
  rounded = semitones.round_to(places)
  sign = if rounded < 0.0 { "−" } else if rounded > 0.0 { "+" } else { "" }
  "{sign}{rounded.abs().to_fixed(places)}"
}

pub view Whammy() {
  // Nothing that's done to the bar taps the guitar or plucks a string.
  claim never uses striking.strike

  live shown = "{signed(session.bend, 1)} semitones"

  <div class="whammy" class.is-dead={not power.is_on}>
    <span aria-hidden="true">"Bar"</span>
    <div
      class="scale"
      role="slider"
      tabindex="0"
      aria-label="Whammy bar"
      aria-keyshortcuts="Z X"
      aria-disabled={not power.is_on}
      aria-valuemin={lowest_bend}
      aria-valuemax={highest_bend}
      aria-valuenow={session.bend.round_to(1)}
      aria-valuetext={@shown}
      on.pointerdown={grab(event)}
      on.pointermove={session.drag_bar(event.id, semitones_at(event))}
      on.pointerup={session.release_bar(event.id)}
      on.pointercancel={session.drop_bar(event.id)}
      on.lostpointercapture={session.release_bar(event.id)}
      // No menu opens here, though asking for one lets go of the bar's keys, as it does anywhere.
      on.contextmenu={event.prevent_default()}
      on.keydown={press(event)}
    >
      for cell in 0..cells.to_int_clamped() {
        <small>{signed(lowest_bend + F64(cell), 0)}</small>
      }
      <div class="handle" style.--across={share_of(session.bend)}></div>
    </div>
    <span class="bend" aria-hidden="true">{@shown}</span>
  </div>
}
