const rate = 16000

// The left ear's peak, in the second half of a second of tone.
fn peak(edit speakers: Speakers, size: F64) -> F64 {
  var highest = 0.0
  for i in 0..rate {
    (left, _) = speakers.play(size * (tau * 440.0 * F64(i) / F64(rate)).sin())
    if i > rate / 2 { highest = max(highest, F64(left).abs()) }
  }

  highest
}

test "the limiter bends a loud sample, keeps its sign, and drops one that isn't a number" {
  expect limited(0.25) == 0.25
  expect limited(0.5) == 0.4 and limited(-0.5) == -0.4
  expect limited(1e300) == 0.5
  expect limited(F64.nan()) == 0.0 and limited(F64.infinity()) == 0.0
}

test "half the volume is a quarter of the size, and no volume is silence" {
  var speakers = Speakers(60, rate)
  loud = peak(edit speakers, 0.5)
  speakers.set_volume(30)
  expect 0.08 < loud < 0.2 and peak(edit speakers, 0.5).is_near(loud / 4.0, 0.002)
  speakers.set_volume(0)
  expect peak(edit speakers, 0.5) < 1e-9
}

test "the room rings on after a note, and then dies away" {
  var speakers = Speakers(100, rate)
  _ = peak(edit speakers, 0.5)
  expect 0.0001 < peak(edit speakers, 0.0) < 0.02
  _ = peak(edit speakers, 0.0)
  expect peak(edit speakers, 0.0) < 0.0001
}
