import ./controls { Controls }
import ./guitar { Strike }
import ./rig { Rig }
import ./rig_helpers { at, play, rate, read_after, tapped }

fn activities(reading: Reading) -> Text {
  reading.strings.map(string => string.lead().activity.name).join(" ")
}

// A4 is the D string's third overtone and the A string's fourth. The top string has no A4, and is
// only stirred by the E6 that the amplifier's distortion adds.
test "the strings that share the howl's note are the ones that feed themselves" {
  var rig = tapped(at(0.78))
  reading = read_after(edit rig, 3s)
  expect activities(reading) == "following still still feeding feeding still"
  expect reading.howl()?.note.name() == "A4"
  expect reading.strings[3].overtones.find_where(overtone => overtone.activity == :feeding) == 2
  expect reading.strings[4].overtones.find_where(overtone => overtone.activity == :feeding) == 3
}

test "a string that merely rings is fading, however loud it is" {
  var rig = Rig(rate)
  rig.follow(at(0.78, degrees: 90.0), [:pluck(5)])
  reading = read_after(edit rig, 100ms)
  expect activities(reading) == "still still still still still fading"
  expect reading.howl() is none and reading.strings[5].lead().note.name() == "E2"
}

// The hiss keeps a resting string stirring, and pays back all of that tiny motion's losses. With
// sound, the page reads the rig straight after a strike, before it has played another sample.
test "a string that has only just been struck isn't feeding itself" {
  too_quiet = Controls { ..at(0.78), gain: 1.0 }
  var rig = Rig(rate)
  rig.follow(too_quiet, [])
  _ = play(edit rig, 2s)
  rig.follow(too_quiet, [:tap])
  expect activities(read_after(edit rig, 0s)) == "fading fading fading fading fading fading"
}

test "a tap doesn't interrupt a howl" {
  var rig = tapped(at(1.04))
  before = read_after(edit rig, 3s).howl() else panic("it howls")
  rig.follow(at(1.04), [:tap])
  expect read_after(edit rig, 0s).howl()?.note == before.note
}

test "a howl that's turned away from the amplifier is soon seen to be fading" {
  var rig = tapped(at(0.78))
  _ = play(edit rig, 3s)
  rig.follow(at(0.78, degrees: 90.0), [])
  expect activities(read_after(edit rig, 250ms)) == "still still still fading fading still"
}

test "a muted string is shown as muted, and its partner howls on" {
  var rig = tapped(at(0.78))
  _ = play(edit rig, 3s)
  rig.follow(Controls { ..at(0.78), muted: [false, false, false, false, true, false] }, [])
  expect activities(read_after(edit rig, 200ms)) == "still still still feeding muted still"
}

test "at rest there's no howl" {
  reading = Reading.at_rest(Setup {}, [true, false, false, false, false, false])
  expect activities(reading) == "muted still still still still still" and reading.howl() is none
}

test "a chord has each sounding note once, loudest first" {
  var reading = Reading.at_rest(Setup {}, [false; 6])
  reading.strings[3].overtones[2].level = 0.4
  reading.strings[4].overtones[3].level = 0.5
  reading.strings[1].overtones[1].level = 0.7
  reading.strings[2].overtones[0].level = 0.01
  expect reading.chord().map(it => "{it.note.name()} {it.level}") == ["B4 0.7", "A4 0.5"]
}

// The gain is too low to howl. The top string's E4 wakes the two low strings' as it dies away.
test "a string that's only woken by another's pluck isn't feeding itself" {
  var rig = Rig(rate)
  rig.follow(Controls { ..at(0.62, degrees: -177.0), gain: 1.8 }, [:pluck(0)])
  reading = read_after(edit rig, 400ms)
  expect activities(reading) == "fading still still still following following"
  expect reading.howl() is none and read_after(edit rig, 2s).chord().is_empty()
}

test "the first few milliseconds of a tap don't pass for feedback" {
  setup = Setup { tuning: :open_g, pickup: :neck }
  muted = [false, false, false, false, true, true]
  var rig = tapped(Controls { ..at(0.25), gain: 2.9, setup, muted })
  expect read_after(edit rig, 6ms).howl() is none
  expect read_after(edit rig, 2s).chord().is_empty()
}

// It has to be brisk, since a note that gets back 85% of its losses counts as feeding itself.
fn dies_away(controls: Controls) -> Bool {
  var rig = tapped(controls)
  read_after(edit rig, 2s).strings.all(string => string.overtones.all(it => it.level < 0.005))
}

type Centimeters = Int where 25 <= it <= 225

// The claims only say that a reading follows its definition. This judges it by what the strings do.
test "with the gain a little too low to howl, no strike shows a string as feeding itself" (
  setup: Setup,
  muted: [Bool; 6],
  centimeters: Centimeters,
  degrees: u8,
) {
  set_time_limit(120s)
  place = at(F64(centimeters) / 100.0, degrees: F64(degrees))
  var controls = Controls { ..place, gain: 11.0, setup, muted }
  while not dies_away(controls) { controls.gain *= 0.8 }
  controls.gain *= 0.8

  for strike in List.filled_by(string_count, i => Strike.pluck(i)) + [:tap] {
    var rig = Rig(rate)
    rig.follow(controls, [strike])
    for _ in 0..50 { expect read_after(edit rig, 12ms).howl() is none }
  }
}

test "the lights come on soon after a tap, and go out soon after the guitar is turned away" {
  var rig = tapped(at(0.78))
  expect read_after(edit rig, 40ms).howl() is none
  expect read_after(edit rig, 60ms).howl()?.note.name() == "A4"
  expect read_after(edit rig, 2900ms).howl()?.note.name() == "A4"
  rig.follow(at(0.78, degrees: 90.0), [])
  expect read_after(edit rig, 70ms).howl() is none
}
