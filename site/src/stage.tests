import test_tabs { BrowserTab, becomes_true, css, open_tab, wait }
import ./page_helpers { NoAudio, activities, body_y, hanging_still_at, start_x, switched_on }
import ./player { Audio }

with test_tabs, Audio = NoAudio {}

// The guitar starts at 1.15 m, which is two wavelengths of D5. Strings 3 and 4 have that note.
test "the caption, the board and the guitar agree about the first howl" {
  tab = switched_on()
  wait(1s)
  expect tab.texts(css(".howl b")) == ["D5"]
  expect activities(tab)[2..4] == ["Feeding itself D5", "Feeding itself D5"]
  expect tab.texts(css(".lamp.is-lit")) == ["D5", "D5"]
  expect tab.count(css(".guitar .wire.is-feeding")) == 2
  expect tab.count(css(".guitar .wire.is-feeding:nth-last-child(5)")) == 1
  expect tab.count(css(".guitar .wire.is-feeding:nth-last-child(4)")) == 1
}

test "left to the fan, one overtone after another blooms and gives way" {
  set_time_limit(120s)
  tab = switched_on()
  var notes = Set<Text>()
  for _ in 0..40 {
    wait(250ms)
    for note in tab.texts(css(".howl:not(.is-quiet) b")) { notes.add(note) }
  }

  expect notes.size >= 4
}

test "with every string muted, no sound is drawn and the caption says so" {
  tab = switched_on()
  expect becomes_true(1s, () => tab.count(css(".sound")) > 0)
  for string in 1..=6 { tab.click("Mute string {string}") }
  wait(200ms)
  expect tab.count(css(".sound")) == 0 and tab.has_text(css(".howl"), "Hush")
}

test "the guitar hangs still until there's power for the fan" {
  tab = open_tab("/")
  wait(1s)
  at_start = "translate({start_x.to_fixed(1)} {body_y.to_fixed(1)}) rotate(0.00)"
  expect tab.attribute(css(".guitar"), "transform") == at_start
}

// The heights of a path's points, from a path such as "M0 0L0.0 1.5L10.0 2.5".
fn heights(tab: BrowserTab, target: Str) -> List<F64> {
  path = tab.attribute(css(target), "d") else panic("it's a path")
  points = path.split('L').list()[1..]
  points.map(point => point.cut(' ').1?.to_float() else panic("a point has two numbers"))
}

fn peaks(values: [F64]) -> Int {
  var count = 0, was_high = false
  top = values.max() else 0.0
  for value in values {
    is_high = value > top * 0.6
    if is_high and not was_high { count += 1 }
    was_high = is_high
  }

  count
}

// A4 is the D string in three lobes, and the A string in four. 1.56 m is two of its wavelengths.
test "the strings and the sound are drawn in the shapes of the note that's howling" {
  tab = hanging_still_at("1.56")
  expect peaks(heights(tab, ".string:nth-child(4) .blur")) == 3
  expect peaks(heights(tab, ".string:nth-child(5) .blur")) == 4
  expect heights(tab, ".string:nth-child(3) .blur").all(height => height.abs() < 1.0)

  wave = heights(tab, ".sound .wave")
  expect wave[12].sign() == wave[60].sign() and wave[12].sign() == -wave[36].sign()
  expect wave[24].sign() == wave[72].sign() and wave[24].sign() == -wave[48].sign()
}

test "the amplifier's knobs and the guitar's pickups show what's been chosen" {
  tab = open_tab("/")
  tab.type("Gain", "11")
  tab.type("Volume", "0")
  tab.click("Neck")
  expect tab.count(css(`g[transform="translate(68 25) rotate(150)"]`)) == 1
  expect tab.count(css(`g[transform="translate(108 25) rotate(-150)"]`)) == 1

  // The neck pickup is 22% of the way along a string of 214 units, from a bridge at y = 38.
  y = tab.attribute(css(".coil.is-chosen"), "y")?.to_float() else 0.0
  expect (y + 3.5).is_near(-9.08, 0.01)
}

fn number(tab: BrowserTab, target: Str, attribute: Str) -> F64 {
  tab.attribute(css(target), attribute)?.to_float() else panic("it's a number")
}

// A string is 214 units long, from y = 38. Its frets 2, 3, 11 and 12 are at 191, 180, 113 and 107.
test "the guitar shows the capo and the held frets, and a string moves only below them" {
  tab = open_tab("/")
  expect tab.count(css(".guitar .capo, .fingertip")) == 0
  for label in ["String 6 at fret 12", "Capo at fret 3"] { tab.click(label) }
  expect tab.count(css(".fingertip")) == 1
  expect 107.0 < number(tab, "g.wire:nth-last-child(3) .fingertip", "cx") < 113.0
  expect 180.0 < 38.0 - (number(tab, ".guitar .capo", "y") + 2.5) < 191.0
  for (string, end) in [(3, "L107.0 "), (4, "L180.0 ")] {
    path = tab.attribute(css("g.wire:nth-last-child({string}) .blur"), "d") else ""
    expect path.contains(end) and not path.contains("L214.0 ")
  }

  for label in ["Open strings", "Capo off"] { tab.click(label) }
  expect tab.count(css(".guitar .capo, .fingertip")) == 0
}

test "the guitar's bar moves with the bend, whichever way the guitar is facing" {
  set_time_limit(120s)
  tab = switched_on()
  tab.type("Angle", each("0", "-90"))
  wait(500ms)
  for (key, angle) in [("z", "42.0"), ("x", "-7.0")] {
    expect tab.attribute(css(".arm"), "transform") == "translate(14 41) rotate(0.0)"
    tab.key_down(key)
    wait(1100ms)
    expect tab.attribute(css(".arm"), "transform") == "translate(14 41) rotate({angle})"
    tab.key_up(key)
    wait(200ms)
  }
}

test "the bead on the ring is on the amplifier's side while the guitar faces it" {
  tab = open_tab("/")
  (angle, x) = each(("0", -66.0), ("90", 0.0), ("180", 66.0))
  tab.type("Angle", angle)
  wait(1s)
  expect (tab.attribute(css(".bead"), "cx")?.to_float() else 99.0).is_near(x, 0.5)
}
