// These take the path with sound. A test's clock doesn't drive the audio thread, so the rig there
// takes its orders and never moves on. Each string's level is then just the sum of what struck it.
import test_tabs { css, wait }
import ./page_helpers { activities, levels, one_tap, playing_aloud }

with test_tabs

test "each mute, by its button or its key, stops its own string in the rig and no other" {
  set_time_limit(120s)
  is_by_key = each(false, true)
  tab = playing_aloud()
  var expected = copy one_tap
  for string in 0..6 {
    expected[string] = 0

    // The second press lets it go, which shows that it has really stopped.
    for _ in 0..2 {
      if is_by_key { tab.press("{string + 1}") } else { tab.click("Mute string {string + 1}") }
      expect levels(tab) == expected
    }

    tab.click("Tap")
    expected = expected.map(level => level + 16)
    wait(60ms)
  }
}

test "a muted string misses a tap that the others feel" {
  tab = playing_aloud()
  tab.click("Mute string 2")
  tab.click("Tap")
  expect levels(tab) == [32, 0, 32, 32, 32, 32]
  tab.click("Mute string 2")
  expect levels(tab) == [32, 0, 32, 32, 32, 32]
}

test "every tap reaches the rig once, even when two come together" {
  tab = playing_aloud()
  expect levels(tab) == one_tap
  tab.click("Tap")
  tab.press("t")
  expect levels(tab) == List.filled(6, 48)
  wait(1s)
  expect levels(tab) == List.filled(6, 48)
}

// A pluck adds 90, against the tap on the three low strings. A lamp shows no more than 100.
test "each pluck reaches its own string in the rig" {
  tab = playing_aloud()
  plucked = [100, 100, 100, 74, 74, 74]
  for string in 0..6 {
    tab.click("Pluck string {string + 1}")
    expect levels(tab) == List.filled_by(6, i => if i <= string { plucked[i] } else { 16 })
  }
}

test "the other controls strike nothing, and the tuning reaches the rig" {
  set_time_limit(120s)
  tab = playing_aloud()
  for label in [
    "Neck", "Bridge", "Middle", "Open G", "E minor", "Standard", "DADGAD", "Swing", "Fan",
    "String 1 at fret 12", "Capo at fret 5", "Open strings", "Capo off",
  ] {
    tab.click(label)
    expect levels(tab) == one_tap
  }

  for (slider, value) in [("Gain", "11"), ("Volume", "100"), ("Distance", "0.5"), ("Angle", "90")] {
    tab.type(slider, value)
    expect levels(tab) == one_tap
  }

  for key in ["o", "s", "f", "a", "d", "q", "e"] {
    tab.press(key)
    expect levels(tab) == one_tap
  }

  expect tab.texts(css(".lamp:first-child")) == ["D4", "A3", "G3", "D3", "A2", "D2"]
}

test "a string is shown as muted at once, before the rig has answered" {
  tab = playing_aloud()
  tab.click("Mute string 2")
  expect activities(tab) == ["Fading", "Muted", "Fading", "Fading", "Fading", "Fading"]
}
