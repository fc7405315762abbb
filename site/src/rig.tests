import ./air { Distance, Pose }
import ./amp { Gain }
import ./rig_helpers { at, peak, play, rate, strongest_hertz, tapped }
import ./seams { Seams }
import ./speakers { Volume }

// What's heard three seconds after a tap, by when the tap itself has died away.
fn settled(controls: Controls) -> List<F64> {
  var rig = tapped(controls)
  _ = play(edit rig, 3s)
  play(edit rig, 100ms)
}

const howling = 0.05
const hushed = 0.002

// Sound comes back in step after a whole number of wavelengths. D5's is 0.58 m, A4's is 0.78 m,
// and B5's is 0.35 m.
test "the howl is an overtone whose wavelength fits the distance" {
  expect strongest_hertz(settled(at(0.58))) is 585..=590
  expect strongest_hertz(settled(at(0.78))) == 440
  expect strongest_hertz(settled(at(0.7))) == 990
}

test "with its back turned, the guitar howls where half a wavelength is left over" {
  expect strongest_hertz(settled(at(0.39, degrees: 180.0))) == 440
  expect strongest_hertz(settled(at(0.29, degrees: 180.0))) is 585..=590
}

test "a tap dies away if too little comes back" {
  expect peak(settled(at(1.04))) > howling
  expect peak(settled(Controls { ..at(1.04), gain: 1.0 })) < hushed
  expect peak(settled(at(1.04, degrees: 90.0))) < hushed
}

test "a howl grows out of the hiss, with no tap" {
  var rig = Rig(rate)
  rig.follow(at(1.04), [])
  expect peak(play(edit rig, 50ms)) < hushed
  expect peak(play(edit rig, 2s)) > howling
}

test "muting the strings that howl lets another take over, and muting them all ends it" {
  // The G string alone has no E. Its fifth overtone, at 980 Hz, fits three times into 1.04 m.
  only_g = Controls { ..at(1.04), gain: 11.0, muted: [true, true, false, true, true, true] }
  expect strongest_hertz(settled(only_g)) == 980
  expect peak(settled(Controls { ..at(1.04), gain: 11.0, muted: [true; 6] })) < hushed
}

test "retuning changes a howl that has already begun" {
  // Open G lowers the top string from E to D, and 0.55 m suits the octave of either.
  top_string = Controls { ..at(0.55), muted: [false, true, true, true, true, true] }
  var rig = tapped(top_string)
  _ = play(edit rig, 2s)
  expect strongest_hertz(play(edit rig, 100ms)) == 660
  rig.follow(Controls { ..top_string, setup: Setup { tuning: :open_g } }, [])
  _ = play(edit rig, 2s)
  expect strongest_hertz(play(edit rig, 100ms)) is 585..=590
}

fn moving_after(strikes: [Strike]) -> List<Bool> {
  var rig = Rig(rate)
  rig.follow(at(1.0), strikes)
  reading = rig.reading() else panic("the rig is on")
  reading.strings.map(string => string.lead().level > 0.0)
}

// The claims only limit what a strike may do, so a rig that ignored them would keep those.
test "every strike lands, in the order that it was made" {
  expect moving_after([]) == [false; 6]
  expect moving_after([:pluck(0), :pluck(4)]) == [true, false, false, false, true, false]
  expect moving_after([:palm, :tap]) == [true; 6]
  expect moving_after([:tap, :palm, :pluck(1)]) == [false, true, false, false, false, false]
}

test "the volume doesn't change what the strings do" {
  var loud = tapped(at(0.8)), quiet = tapped(Controls { ..at(0.8), volume: 10 })
  expect peak(play(edit loud, 500ms)) > 20.0 * peak(play(edit quiet, 500ms))
  expect loud.reading() == quiet.reading()
}

test "silence is complete at once, and nothing of the howl comes back afterward" {
  var rig = tapped(at(1.04))
  expect peak(play(edit rig, 2s)) > howling
  rig.follow(Controls {}, [:tap])
  expect peak(play(edit rig, 100ms)) == 0.0
  rig.follow(at(1.04), [])
  expect peak(play(edit rig, 50ms)) < hushed
}

test "six mutes soon give the amplifier nothing, leave only the hiss, and let the howl grow back" {
  all_muted = Controls { ..at(0.8), muted: [true; 6] }
  var rig = tapped(at(0.8)), never_played = tapped(all_muted)
  expect peak(play(edit rig, 3s)) > howling
  rig.follow(all_muted, [])
  _ = play(edit rig, 100ms)
  var guitar = copy rig.circuit?.guitar else panic("the rig is on")
  expect guitar.advance(1.0) == 0.0

  _ = play(edit rig, 4900ms)
  _ = play(edit never_played, 8s)
  (left, hiss) = (play(edit rig, 100ms), play(edit never_played, 100ms))
  expect 0.0 < peak(hiss) < hushed
  expect peak(List.filled_by(hiss.size, i => left[i] - hiss[i])) < 1e-6

  rig.follow(at(0.8), [])
  _ = play(edit rig, 3s)
  regrown = play(edit rig, 100ms)
  expect peak(regrown) > howling and strongest_hertz(regrown) == 440
}

test "the old sound is gone within a tenth of a second, though the controls are sent over and over" {
  changed = each(
    Controls { ..at(0.8), muted: [false, false, false, true, false, false] },
    Controls { ..at(0.8), setup: Setup { pickup: :bridge } },
  )
  var rig = tapped(at(0.8)), is_gone = List<Bool>()
  _ = play(edit rig, 1s)
  for _ in 0..8 {
    rig.follow(changed, [])
    _ = play(edit rig, 12ms)
    is_gone.push(rig.circuit?.seams == Seams())
  }

  expect is_gone == [false, false, false, true, true, true, true, true]
}

test "a silence just after a mute and a turn of the gain leaves nothing of either under way" {
  changed = Controls { ..at(0.8), gain: 11.0, muted: [false, false, false, true, false, false] }
  var rig = tapped(at(0.8)), fresh = tapped(changed)
  _ = play(edit rig, 3s)
  rig.follow(changed, [])
  _ = play(edit rig, each(0ms, 12ms))
  rig.follow(Controls {}, [])
  expect peak(play(edit rig, 100ms)) == 0.0
  rig.follow(changed, [:tap])
  expect play(edit rig, 200ms) == play(edit fresh, 200ms)
}

test "the worst that a player can do, at any rate, is loud but under the ceiling" {
  var rig = Rig(each(8000, 44100, 96000)), block = List.filled(2048, F32(0.0)), highest = 0.0
  for i in 0..40 {
    controls = Controls { ..at(if i % 2 == 0 { 0.25 } else { 2.25 }), gain: 11.0, volume: 100 }
    rig.follow(controls, List.filled(20, Strike.pluck(i % 6)))
    rig.fill(edit block)
    highest = max(highest, peak(block.map(sample => F64(sample))))
  }

  expect 0.4 < highest <= 0.5
}

type Move =
  | place(Distance, degrees: i16)
  | turn_up(Gain, Volume)
  | set_up(Setup)
  | bend(Bend)
  | mute(StringIndex)
  | strike(Strike)
  | flip_switch

// The claims are about calls that return, and the guards on the way round the loop aren't all
// proved.
test "no playing makes it panic, and plucking a muted string changes no sample" (
  moves: List<Move>,
  sample_rate: Rate,
) {
  var plain = Rig(sample_rate), meddled = Rig(sample_rate), controls = at(0.25)
  for move in moves {
    var strikes = List<Strike>()
    match move {
      :place(distance, degrees) => controls.pose = Pose { distance, degrees: F64(degrees) }
      :turn_up(gain, volume) => controls = Controls { ..controls, gain, volume }
      :set_up(setup) => controls.setup = setup
      :bend(bend) => controls.bend = bend
      :mute(string) => controls.muted[string] = not controls.muted[string]
      :strike(strike) => strikes.push(strike)
      :flip_switch => controls.is_on = not controls.is_on
    }

    plain.follow(controls, strikes)
    for string in 0..string_count {
      if controls.muted[string] { strikes.push(:pluck(string)) }
    }

    meddled.follow(controls, strikes)
    var expected = List.filled(256, F32(9.0)), heard = List.filled(256, F32(0.0))
    plain.fill(edit expected)
    meddled.fill(edit heard)
    expect heard == expected and meddled.reading() == plain.reading()
  }
}
