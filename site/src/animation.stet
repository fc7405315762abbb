// In each frame, moves the guitar, the bar and the picture's clock on by the same time.
import ./bending
import ./power
import ./strap

// How long the amplifier has been on, for the things that are drawn in motion.
pub var seconds = 0.0

task animate {
  var last_frame = await Window.next_frame()
  loop {
    now = await Window.next_frame()
    elapsed = (now - last_frame).clamp(1.0, 100.0) / 1000.0
    last_frame = now
    strap.advance(elapsed)
    bending.advance(elapsed)
    if power.is_on { @seconds += elapsed }
  }
}
