// Strumming the strings from the button.
import ./pitch { string_count }
import ./session

const gap = 60ms

pub action strum() {
  restart if running

  if not session.is_on { return }
  (silences, start) = (session.silences, Clock.monotonic())
  for turn in 0..string_count {
    // Each turn is timed from the start, so that a busy page's delays don't add up.
    if turn > 0 { await sleep(start + gap * turn - Clock.monotonic()) }
    if session.silences != silences { return }
    session.pluck(string_count - 1 - turn)
  }
}
