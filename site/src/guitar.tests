import math { tau }

const rate = 8000

fn ringing(guitar: Guitar) -> List<Bool> {
  guitar.strings.map(string => string.overtones.any(overtone => not overtone.is_still()))
}

// What the pickup hears while a loud chirp plays at the guitar.
fn heard(edit guitar: Guitar) -> List<F64> {
  var signal = List<F64>()
  for i in 0..200 { signal.push(guitar.advance((F64(i * i) / 900.0).sin())) }
  signal
}

test "a tap sets every string ringing, a pluck only one, and a palm stops them" {
  var tapped = Guitar(Setup {}, rate), plucked = Guitar(Setup {}, rate)
  tapped.strike(:tap)
  plucked.strike(:pluck(4))
  expect ringing(tapped) == [true, true, true, true, true, true]
  expect ringing(plucked) == [false, false, false, false, true, false]
  tapped.strike(:palm)
  expect not ringing(tapped).has(true)
}

test "a muted string stops, can't be struck, and is still at rest when it's let go" {
  var guitar = Guitar(Setup {}, rate)
  guitar.strike(:tap)
  guitar.set_muted(2, true)
  guitar.strike(:pluck(2))
  _ = heard(edit guitar)
  guitar.set_muted(2, false)
  expect ringing(guitar) == [true, true, false, true, true, true]
}

test "the pickup hears the open strings, and nothing of the muted ones" (muted: [Bool; 6]) {
  var guitar = Guitar(Setup {}, rate), expected = List.filled(200, 0.0)
  guitar.strike(:tap)
  for string in 0..string_count {
    guitar.set_muted(string, muted[string])
    if muted[string] { continue }
    var alone = copy guitar.strings[string]
    for i in 0..200 { expected[i] += alone.advance((F64(i * i) / 900.0).sin()) }
  }

  expect heard(edit guitar) == expected
}

test "a tone wakes just the overtones that share its pitch" {
  var guitar = Guitar(Setup {}, rate), woken = List<Text>()
  for i in 0..rate { _ = guitar.advance((tau * 440.1 * F64(i) / F64(rate)).sin()) }
  for i, string in guitar.strings {
    for k, overtone in string.overtones {
      if overtone.level() > 0.3 { woken.push("string {i + 1} in {k + 1} lobes") }
    }
  }

  expect woken == ["string 4 in 3 lobes", "string 5 in 4 lobes"]
}
