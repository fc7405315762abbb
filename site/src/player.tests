// These take the path with sound. A test's clock doesn't drive the audio thread, so the rig there
// takes its orders and never moves on. Each string's level is then just the sum of what struck it.
import test_tabs { BrowserTab, css, wait }
import ./page_helpers { activities, all_still, body_y, centimeters, levels, one_tap, picture }
import ./page_helpers { playing_aloud, pull, shown, start_x }

with test_tabs

test "each mute, by its button or its key, stops its own string in the rig and no other" {
  set_time_limit(120s)
  is_by_key = each(false, true)
  tab = playing_aloud()
  var expected = copy one_tap
  for string in 0..6 {
    expected[string] = 0

    // The second press lets it go, which shows that it has really stopped.
    for _ in 0..2 {
      if is_by_key { tab.press("{string + 1}") } else { tab.click("Mute string {string + 1}") }
      expect levels(tab) == expected
    }

    tab.click("Tap")
    expected = expected.map(level => level + 16)
    wait(60ms)
  }
}

test "a muted string misses a tap that the others feel" {
  tab = playing_aloud()
  tab.click("Mute string 2")
  tab.click("Tap")
  expect levels(tab) == [32, 0, 32, 32, 32, 32]
  tab.click("Mute string 2")
  expect levels(tab) == [32, 0, 32, 32, 32, 32]
}

test "every tap reaches the rig once, even when two come together" {
  tab = playing_aloud()
  expect levels(tab) == one_tap
  tab.click("Tap")
  tab.press("t")
  expect levels(tab) == List.filled(6, 48)
  wait(1s)
  expect levels(tab) == List.filled(6, 48)
}

// A pluck adds 90, against the tap on the three low strings. A lamp shows no more than 100.
test "each pluck reaches its own string in the rig" {
  tab = playing_aloud()
  plucked = [100, 100, 100, 74, 74, 74]
  for string in 0..6 {
    tab.click("Pluck string {string + 1}")
    expect levels(tab) == List.filled_by(6, i => if i <= string { plucked[i] } else { 16 })
  }
}

test "the other controls strike nothing, and the tuning reaches the rig" {
  set_time_limit(120s)
  tab = playing_aloud()
  for label in [
    "Neck", "Bridge", "Middle", "Open G", "E minor", "Standard", "DADGAD", "Swing", "Fan",
    "String 1 at fret 12", "Capo at fret 5", "Open strings", "Capo off",
  ] {
    tab.click(label)
    expect levels(tab) == one_tap
  }

  for (slider, value) in [("Gain", "11"), ("Volume", "100"), ("Distance", "0.5"), ("Angle", "90")] {
    tab.type(slider, value)
    expect levels(tab) == one_tap
  }

  for key in ["o", "s", "f", "a", "d", "q", "e"] {
    tab.press(key)
    expect levels(tab) == one_tap
  }

  expect tab.texts(css(".lamp:first-child")) == ["D4", "A3", "G3", "D3", "A2", "D2"]
}

test "the bar strikes nothing, however it's taken, moved and let go" {
  set_time_limit(120s)
  tab = playing_aloud()
  bar = "Whammy bar"
  width = tab.bounding_box(bar).width

  // The first is on the handle, and the second is elsewhere on the scale.
  for start in [width * 12.5 / 15.0, width / 2.0] {
    tab.point_at(bar, start, 15.0)
    tab.pointer_down()
    expect levels(tab) == one_tap
    tab.point_at(bar, 0.0, 15.0)
    expect levels(tab) == one_tap and shown(tab, bar) == "−12.0 semitones"
    tab.pointer_up()
    wait(200ms)
    for is_cancelled in [false, true] {
      tab.finger_down(bar, start, 15.0)
      expect levels(tab) == one_tap
      tab.finger_move(bar, width, 15.0)
      expect levels(tab) == one_tap and shown(tab, bar) == "+2.0 semitones"
      if is_cancelled { tab.cancel_touch() } else { tab.finger_up() }
      wait(200ms)
    }
  }

  for key in ["z", "x", "left", "right"] {
    tab.focus(bar)
    tab.key_down(key)
    wait(100ms)
    expect shown(tab, bar) != "0.0 semitones"
    tab.key_up(key)
    wait(100ms)
  }

  expect levels(tab) == one_tap
}

type Stop = button | escape | hiding

fn stop(tab: BrowserTab, how: Stop) {
  match how {
    :button => tab.click("Silence")
    :escape => tab.press("escape")
    :hiding => tab.hide()
  }
}

// The page would look still even if the rig had never been told, so this switches it on again.
test "Silence, Escape and hiding the tab each leave nothing in the rig" {
  set_time_limit(120s)
  tab = playing_aloud()
  tab.click("Pluck string 3")
  expect levels(tab)[2] == 100
  stop(tab, each(Stop.button, :escape, :hiding))
  wait(1s)
  tab.show()
  tab.press("t")
  wait(1s)
  expect activities(tab) == all_still
  tab.click("Switch on")
  expect levels(tab) == one_tap
}

test "Silence counts even if it's switched on again before the rig has heard of it" {
  tab = playing_aloud()
  tab.click("Pluck string 3")
  expect levels(tab)[2] == 100
  tab.press("escape")
  tab.press("o")
  wait(100ms)
  expect levels(tab) == one_tap
}

test "a mute and a gain that are set along with Silence are kept, and nothing else is" {
  tab = playing_aloud()
  tab.click("Pluck string 3")
  expect levels(tab)[2] == 100
  tab.click("Mute string 4")
  tab.type("Gain", "11")
  tab.click("Silence")
  wait(100ms)
  tab.click("Switch on")
  expect levels(tab) == [16, 16, 16, 0, 16, 16] and activities(tab)[3] == "Muted"
  expect shown(tab, "Gain") == "11.0"
}

test "a string is shown as muted at once, before the rig has answered" {
  tab = playing_aloud()
  tab.click("Mute string 2")
  expect activities(tab) == ["Fading", "Muted", "Fading", "Fading", "Fading", "Fading"]
}

test "a tape that was clicked before a silence strikes nothing after it" {
  tab = playing_aloud()
  tab.click(css(".mark:first-child"))
  tab.press("escape")
  tab.press("o")
  tab.click("Pluck string 3")
  wait(1s)
  expect levels(tab) == [16, 16, 100, 16, 16, 16]
}

type Detour = stop(Stop) | key(Text) | drag

test "a tape's tap comes only if nothing has called its journey off" {
  set_time_limit(120s)
  detour: Detour? = each(
    none,
    some(Detour.stop(:button)),
    some(Detour.stop(:hiding)),
    some(Detour.key("s")),
    some(Detour.key("f")),
    some(Detour.key("d")),
    some(Detour.drag),
  )
  tab = playing_aloud()
  tab.click(css(".mark:nth-child(5)"))  // This one is nearly under the guitar.
  match detour {
    none => {}
    some(:stop(how)) => {
      stop(tab, how)
      tab.show()
      tab.click("Switch on")
    }
    some(:key(key)) => tab.press(key)
    some(:drag) => {
      pull(tab, start_x, body_y, 70.0)
      tab.pointer_up()
    }
  }

  tab.click("Pluck string 3")
  wait(1s)
  expect levels(tab) == if detour is none { one_tap } else { [16, 16, 100, 16, 16, 16] }
}

type Meanwhile = nothing | tremble | drag | silence | another_tape | take_hold_again

test "a tape strikes nothing while the guitar is held, and then goes as if it were pressed anew" {
  set_time_limit(5m)
  meanwhile = each(Meanwhile.all)
  tab = playing_aloud()
  pull(tab, start_x, body_y, 20.0)
  tab.press_in("Hold D5 at 0.56 m", "enter")
  wait(500ms)
  match meanwhile {
    :nothing | :take_hold_again => {}
    :tremble => for by in [22.0, 18.0, 20.0] { tab.point_at(picture, start_x + by, body_y) }
    :drag => for by in [40.0, 20.0] { tab.point_at(picture, start_x + by, body_y) }
    :silence => for key in ["escape", "o"] { tab.press(key) }
    :another_tape => tab.press_in(css(".mark:last-child"), "enter")
  }

  // A tape would stop this pluck.
  tab.press_in("Pluck string 3", "enter")
  plucked: List<Int> = [16, 16, 100, 16, 16, 16]
  wait(1200ms)
  expect levels(tab) == plucked and centimeters(tab) == 122
  tab.pointer_up()
  if meanwhile == :take_hold_again {
    tab.pointer_down()
    tab.point_at(picture, start_x + 40.0, body_y)
  }

  wait(750ms)
  expect levels(tab) == plucked
  wait(150ms)
  (expected, hook) = match meanwhile {
    :nothing | :tremble => (one_tap, "0.56 m")
    :another_tape => (one_tap, "1.79 m")
    :silence => (plucked, "0.56 m")
    :drag => (plucked, "1.15 m")
    :take_hold_again => (plucked, "{(F64(centimeters(tab)) / 100.0 - 0.35).to_fixed(2)} m")
  }

  expect levels(tab) == expected and shown(tab, "Distance") == hook
}
