const rate = 16000
const voice = Voice { hertz: 400.0, damping: 3.0, sensitivity: 6.0, pickup: 1.0 }

fn ringing_at(level: F64) -> Overtone {
  var overtone = Overtone(voice, rate)
  overtone.displace(level)
  overtone
}

// Sends back the overtone's own motion, multiplied by `gain`, for a second.
fn fed_back(gain: F64) -> Overtone {
  var overtone = ringing_at(0.01)
  for _ in 0..rate { overtone.advance(overtone.signal() * gain) }
  overtone
}

test "left alone, it rings at its pitch and fades at its rate" {
  var overtone = ringing_at(1.0), cycles = 0
  for _ in 0..rate {
    was_falling = overtone.signal() < 0.0
    overtone.advance(0.0)
    if not was_falling and overtone.signal() < 0.0 { cycles += 1 }
  }

  expect 400 <= cycles <= 401
  expect overtone.level().is_near(0.0498, 0.0001)  // That's e to the power of -3.
  expect overtone.payback() == 0.0
}

// It loses 3 nepers a second and is given 6 for each unit of gain, so it breaks even at 0.5.
test "it grows if it's given more than it loses, and fades if it's given less" {
  expect fed_back(0.55).level() > 0.012
  expect fed_back(0.5).level().is_near(0.01, 0.0005)
  expect fed_back(0.45).level() < 0.008
}

test "sound that comes back out of step stops it sooner than silence does" {
  expect fed_back(-0.5).level() < fed_back(0.0).level() / 10.0
}

test "the payback is the share of its losses that came back" {
  gain = each(-0.5, 0.25, 0.5, 1.0)
  expect fed_back(gain).payback().is_near(gain / 0.5, 0.03)
}

// Sends back very nearly what it loses, which keeps its level steady.
fn sustain(edit overtone: Overtone, samples: Int) {
  for _ in 0..samples { overtone.advance(overtone.signal() * 0.5) }
}

test "it isn't judged for a twentieth of a second after a strike, and then it is" {
  sample_rate = each(12000, 48000)
  var overtone = Overtone(voice, sample_rate)
  for strength in [0.01, 0.5] {
    overtone.displace(strength)
    sustain(edit overtone, sample_rate * 49 / 1000)
    expect overtone.payback() == 0.0
    sustain(edit overtone, sample_rate * 2 / 1000)
    expect overtone.payback().is_near(1.0, 0.03)
  }
}

// In a tenth of a second the old accounts fall to 1/e of their weight. The new losses, which fade
// at 6 nepers a second, come to (e^-0.6 - e^-1) / 0.4. That leaves 0.449 of the payback.
test "the payback is averaged over a tenth of a second" {
  sample_rate = each(12000, 48000)
  var overtone = Overtone(voice, sample_rate)
  overtone.displace(0.5)
  sustain(edit overtone, sample_rate)
  steady = overtone.payback()
  for _ in 0..sample_rate / 10 { overtone.advance(0.0) }
  expect (overtone.payback() / steady).is_near(0.449, 0.005)
  expect (joint_payback([overtone, overtone]) / steady).is_near(0.449, 0.005)
}

test "loud sound at another pitch hardly moves it" {
  var overtone = Overtone(voice, rate)
  for i in 0..rate { overtone.advance((tau * 500.0 * F64(i) / F64(rate)).sin()) }
  expect overtone.level() < 0.02
}

test "it comes to a complete rest in the end" {
  var overtone = ringing_at(1.0)
  for _ in 0..9 * rate { overtone.advance(0.0) }
  expect overtone.is_still()
}

// The claims allow for the worst that rounding could do, and this is ten times as strict.
test "it gains all that it was given, less what it lost" (sounds: List<i8>) {
  var overtone = ringing_at(0.5)
  for sound in sounds {
    returning = F64(sound) / 64.0
    expected = overtone.energy() + overtone.reinforcement(returning) - overtone.loss()
    overtone.advance(returning)
    expect overtone.energy().is_near(expected, 1e-12)
  }
}

test "retuning changes its pitch and keeps it ringing" {
  var overtone = ringing_at(1.0)
  overtone.retune(Voice { ..voice, hertz: 800.0 }, rate)

  // A quarter of a cycle at the new pitch takes five samples, and then it's moving fastest.
  for _ in 0..5 { overtone.advance(0.0) }
  expect overtone.signal().is_near(-1.0, 0.002)
}
