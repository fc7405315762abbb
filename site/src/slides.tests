import ./controls { Controls }
import ./pitch { Fret, StringIndex }
import ./reading { Reading }
import ./rig { Rig }
import ./rig_helpers { at, howl_after, play, rate, read_after, strongest_hertz, tapped }

test "a howl slides to a new fret with no new strike, and a muted string that's fretted stays still" {
  var controls = Controls { ..at(0.8), muted: [false, true, true, true, true, true] }
  controls.setup.frets[0] = 5
  var rig = tapped(controls)
  expect howl_after(edit rig, 2s, orders: controls) == "A5 880"
  controls.setup.frets[0] = 4
  expect howl_after(edit rig, 100ms, orders: controls) == "G♯5 831"
  expect strongest_hertz(play(edit rig, 100ms)) == 830
  for fret in 0..=12 {
    controls.setup.frets[1] = fret
    second = read_after(edit rig, 200ms, orders: controls).strings[1].lead()
    expect second.activity == :muted and second.level == 0.0
    expect howl_after(edit rig, 0s, orders: controls) == "G♯5 831"
  }
}

// What's named is the loudest overtone, and strings 4 and 5 are a hertz apart.
test "a howl follows the bar, and gives way to another when it falls out of step" {
  var rig = tapped(at(0.8))
  expect howl_after(edit rig, 2s, orders: at(0.8)) == "A4 440"
  for (bend, time, howl, hertz) in [
    (-1.0, 100ms, "G♯4 416", 415),
    (-1.0, 3s, "G♯4 416", 415),
    (-2.0, 100ms, "G4 393", 395),
    (-2.0, 3s, "G4 393", 395),
    (-3.0, 3900ms, "G♯5 832", 830),
    (0.0, 2700ms, "A4 440", 440),
    (1.0, 100ms, "A♯4 467", 465),
    (1.0, 3s, "A♯4 467", 465),
  ] {
    expect howl_after(edit rig, time, orders: Controls { ..at(0.8), bend }) == howl
    expect strongest_hertz(play(edit rig, 100ms)) == hertz
  }
}

test "a pitch glides all the way in small steps, and has arrived in a twenty-fifth of a second" {
  (setup, bend, goal) = each((Setup { capo: 12 }, 0.0, 76.0), (Setup {}, -12.0, 52.0))
  var slides = Slides(Setup {}), pitch = 64.0
  for _ in 0..1920 {
    slides.aim(setup, bend, 48000)
    has_moved = slides.advance()
    next = slides.pitches(:standard)[0]
    expect has_moved == (next != pitch) and (next - pitch).abs() < 0.11
    expect (goal - next).abs() <= (goal - pitch).abs()
    pitch = next
  }

  expect pitch == goal and not slides.advance()
}

test "a fret arrives on time, however the bar and the other frets are worked meanwhile" {
  var slides = Slides(Setup {})
  for turn in 0..4 {
    slides.aim(Setup { frets: [12, 0, turn, 0, 0, 0] }, -F64(turn), rate)
    for _ in 0..rate / 100 { _ = slides.advance() }
  }

  pitches = slides.pitches(:standard)
  expect (pitches[0] - pitches[1]).is_near(17.0, 1e-9)
}

type Work = fret(StringIndex, Fret) | capo(Fret) | bend(Bend) | tuning(Tuning) | mute(StringIndex)

fn Controls.work(edit self, work: Work) {
  match work {
    :fret(string, fret) => @setup.frets[string] = fret
    :capo(fret) => @setup.capo = fret
    :bend(bend) => @bend = bend
    :tuning(tuning) => @setup.tuning = tuning
    :mute(string) => @muted[string] = not @muted[string]
  }
}

fn levels(reading: Reading) -> List<F64> {
  reading.strings.flat_map(string => string.overtones.map(overtone => overtone.level))
}

// Each piece of work comes with the milliseconds until the next.
test "with no gain, no work raises a level, and the strings end just where new ones would be" (
  works: List<(Work, u8)>,
) {
  var controls = Controls { ..at(0.8), gain: 0.0 }, rig = tapped(controls)
  var before = read_after(edit rig, 0s, orders: controls)
  for (work, pause) in works {
    controls.work(work)
    after = read_after(edit rig, Duration.from_ms(1 + pause % 50), orders: controls)
    expect after.howl() is none
    for i, level in levels(after) { expect level <= levels(before)[i] }
    before = after
  }

  controls.bend = 0.0
  _ = read_after(edit rig, 40ms, orders: controls)
  rig.follow(controls, [:palm, :tap])
  var fresh = tapped(controls)
  expect read_after(edit rig, 100ms, orders: controls)
    == read_after(edit fresh, 100ms, orders: controls)
}

test "a pluck with no gain only fades, however fast the bar, the frets and the capo are worked" {
  var controls = at(0.8), rig = tapped(controls)
  expect howl_after(edit rig, 2s, orders: controls) == "A4 440"
  controls.gain = 0.0
  _ = read_after(edit rig, 1s, orders: controls)
  rig.follow(controls, [:pluck(2)])
  var before = read_after(edit rig, 0s, orders: controls)
  for turn in 0..100 {
    controls.work(:bend(if turn % 2 == 0 { -12.0 } else { 2.0 }))
    controls.work(:fret(turn % 6, turn * 7 % 13))
    controls.work(:capo(turn * 5 % 13))
    after = read_after(edit rig, 12ms, orders: controls)
    expect after.howl() is none and after.strings[2].overtones[0].level > 0.0
    for i, level in levels(after) { expect level <= levels(before)[i] }
    before = after
  }
}

test "the highest strings that there are still howl, under the ceiling, at any rate" {
  sample_rate = each(8000, 12000, 48000)
  highest = Controls { ..at(0.8), setup: Setup { capo: 12 }, bend: 2.0, gain: 11.0, volume: 100 }
  var rig = Rig(sample_rate), block = List.filled(2 * sample_rate, F32(0.0))
  rig.follow(highest, [:tap, :pluck(0)])
  rig.fill(edit block)
  reading = rig.reading() else panic("the rig is on")
  expect reading.strings[0].overtones[0].note.name() == "F♯5" and reading.howl() is not none
  expect block.all(sample => sample.abs() <= 0.5) and block.any(sample => sample > 0.3)
}
