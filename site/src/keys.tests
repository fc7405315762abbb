import test_tabs { becomes_true, css, open_tab, wait }
import ./page_helpers { NoAudio, activities, is_howling, shown, string_notes, switched_on }
import ./player { Audio }

with test_tabs, Audio = NoAudio {}

test "it can be played from the keyboard alone" {
  tab = open_tab("/")
  for key in ["f", "d", "d", "a", "q", "q", "e", "6", "o"] { tab.press(key) }
  expect shown(tab, "Distance") == "1.17 m" and shown(tab, "Angle") == "10°, facing the amp"
  expect tab.attribute("Fan", "aria-pressed") == "false" and activities(tab)[5] == "Muted"
  expect becomes_true(1s, () => is_howling(tab))
}

test "a held key keeps sliding, as far as the rail goes, but mutes only once" {
  tab = open_tab("/")
  for key in ["a", "1"] {
    tab.key_down(key)
    for _ in 0..41 { tab.key_repeat(key) }
    tab.key_up(key)
  }

  wait(100ms)
  expect shown(tab, "Distance") == "0.50 m" and activities(tab)[0] == "Muted"
}

const in_tune = "E4 B3 G3 D3 A2 E2"

test "Z bends every string as far as 12 down, and X as far as 2 up, until they're let go" {
  set_time_limit(120s)
  (key, bent) = each(("z", "E3 B2 G2 D2 A1 E1"), ("x", "F♯4 C♯4 A3 E3 B2 F♯2"))
  tab = switched_on()
  tab.click("Mute string 2")
  tab.key_down(key)
  wait(2s)
  expect string_notes(tab) == bent and tab.texts(css(".lamp:first-child")).join(" ") == bent
  tab.key_up(key)
  wait(250ms)
  expect string_notes(tab) == in_tune and tab.texts(css(".lamp:first-child")).join(" ") == in_tune
}

test "Z takes half a second for six semitones, and with X as well the bar stays where it is" {
  tab = switched_on()
  wait(100ms)
  tab.key_down("z")
  wait(500ms)
  tab.key_down("x")
  wait(500ms)
  expect string_notes(tab) == "A♯3 F3 C♯3 G♯2 D♯2 A♯1"
}

test "a key that's held through a silence, or pressed during one, has to be pressed anew" {
  set_time_limit(120s)
  tab = switched_on()
  is_pressed_first = each(true, false)
  if is_pressed_first { tab.key_down("z") }
  wait(500ms)
  tab.press("escape")
  if not is_pressed_first { tab.key_down("z") }
  expect string_notes(tab) == in_tune
  wait(200ms)
  tab.press("o")
  tab.key_repeat("z")
  wait(500ms)
  expect string_notes(tab) == in_tune
  tab.key_up("z")
  tab.key_down("z")
  wait(500ms)
  expect string_notes(tab) != in_tune
}

test "Z is let go even if Shift or Command went down meanwhile, and Ctrl Z doesn't bend" {
  tab = switched_on()
  tab.key_down("ctrl")
  tab.key_down("z")
  wait(250ms)
  expect string_notes(tab) == in_tune
  for key in ["z", "ctrl"] { tab.key_up(key) }
  tab.key_down("z")
  wait(250ms)
  expect string_notes(tab) != in_tune
  (modifier, released) = each(("shift", "z"), ("meta", "meta"))
  tab.key_down(modifier)
  tab.key_up(released)
  wait(250ms)
  expect string_notes(tab) == in_tune
}
