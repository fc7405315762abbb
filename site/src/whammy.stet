// The whammy bar's control. It's a slider that springs back, which the browser's own can't do.
import ./bar { Way }
import ./bending { cells, share_of }
import ./pitch { highest_bend, lowest_bend }
import ./power
import ./striking

// While it has the focus, the arrows do as Z and X do.
fn press(event: KeyEvent) {
  if event.alt or event.ctrl or event.meta { return }
  way: Way = match event.key {
    "ArrowLeft" | "ArrowDown" => :down
    "ArrowRight" | "ArrowUp" => :up
    else => return
  }

  event.prevent_default()
  bending.press_key(event, way)
}

fn signed(semitones: F64, places: Int) -> Text {
  rounded = semitones.round_to(places)
  sign = if rounded < 0.0 { "−" } else if rounded > 0.0 { "+" } else { "" }
  "{sign}{rounded.abs().to_fixed(places)}"
}

pub view Whammy() {
  // Nothing that's done to the bar taps the guitar or plucks a string.
  claim never uses striking.strike

  live shown = "{signed(bending.bend, 1)} semitones"

  <div class="whammy" class.is-dead={not power.is_on}>
    <span aria-hidden="true">"Bar"</span>
    <div
      class="scale"
      role="slider"
      tabindex="0"
      aria-label="Whammy bar"
      aria-keyshortcuts="Z X"
      aria-disabled={not power.is_on}
      aria-valuemin={lowest_bend}
      aria-valuemax={highest_bend}
      aria-valuenow={bending.bend.round_to(1)}
      aria-valuetext={@shown}
      on.pointerdown={bending.grab(event)}
      on.pointermove={bending.drag(event)}
      on.pointerup={bending.release(event)}
      on.pointercancel={bending.cancel(event)}
      on.lostpointercapture={bending.release(event)}
      // No menu opens here, though asking for one lets go of the bar's keys, as it does anywhere.
      on.contextmenu={event.prevent_default()}
      on.keydown={press(event)}
    >
      for cell in 0..cells.to_int_clamped() {
        <small>{signed(lowest_bend + F64(cell), 0)}</small>
      }
      <div class="handle" style.--across={share_of(bending.bend)}></div>
    </div>
    <span class="bend" aria-hidden="true">{@shown}</span>
  </div>
}
