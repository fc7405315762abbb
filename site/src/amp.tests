import math { tau }

const rate = 16000

// The peak of what comes out for a tone of this size.
fn peak(gain: Gain, size: F64) -> F64 {
  var amp = Amp(gain, rate), highest = 0.0
  for i in 0..rate / 2 {
    sample = amp.amplify(size * (tau * F64(i) / 40.0).sin())
    if i > rate / 4 { highest = max(highest, sample.abs()) }
  }

  highest
}

test "a faint signal is multiplied, and a loud one is squeezed" {
  expect peak(10.0, 0.1).is_near(0.15, 0.005)
  expect peak(10.0, 20.0) < peak(10.0, 2.0) * 1.06
}

test "it hisses faintly, unless the gain is all the way down" {
  expect 0.0 < peak(11.0, 0.0) < 0.01
  expect peak(0.0, 1.0) == 0.0
}

test "a sudden bang stays within the loudspeaker's reach" (signals: List<i16>) {
  var amp = Amp(11.0, rate)
  for signal in signals { expect amp.amplify(F64(signal)).abs() < 1.0 }
}

test "a new gain has its full effect within a tenth of a second, however often it's repeated" (
  first: Gain,
  second: Gain,
) {
  var turned = Amp(first, rate), steady = Amp(second, rate)
  for _ in 0..rate / 10 {
    turned.set_gain(second, rate)
    _ = (turned.amplify(0.5), steady.amplify(0.5))
  }

  expect turned.amplify(0.5) == steady.amplify(0.5)
}
