import ./reading { Reading }
import ./setup { Setup }

test "a string in its third overtone swings in three lobes, with still points between them" {
  var string = copy Reading.at_rest(Setup {}, [false; 6]).strings[0]
  string.overtones[2].level = 100.0
  path = blur(string, 48.0, 10.0)
  for x in [8, 24, 40] {
    expect path.contains("L{x}.0 -10.0") and path.contains("L{x}.0 10.0")
  }

  for x in [16, 32, 48] { expect path.contains("L{x}.0 0.0") }
}

test "a ripple has a crest for each wavelength, and they move away from the loudspeaker" {
  // At 0.75 of a cycle, a crest is at x = 0 and at each wavelength after that.
  expect ripple(96.0, 48.0, 10.0, 0.75).contains("L48.0 10.0")
  expect ripple(96.0, 48.0, 10.0, 1.0).contains("L60.0 9.6")
}
