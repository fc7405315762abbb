import test_tabs { becomes_true, open_tab, wait }
import ./player { Audio }
import ./visiting { NoAudio, activities, is_howling, shown, switched_on }

with test_tabs, Audio = NoAudio {}

test "Escape silences it, wherever the focus is and whatever else is held" {
  tab = switched_on()
  expect becomes_true(1s, () => is_howling(tab))
  tab.press_in(each("Gain", "Tap", "Mute string 2"), each("escape", "shift+escape"))
  expect not is_howling(tab) and tab.is_visible("Switch on")
}

test "it can be played from the keyboard alone" {
  tab = open_tab("/")
  for key in ["f", "d", "d", "a", "q", "q", "e", "6", "o"] { tab.press(key) }
  expect shown(tab, "Distance") == "1.17 m" and shown(tab, "Angle") == "10°, facing the amp"
  expect tab.attribute("Fan", "aria-pressed") == "false" and activities(tab)[5] == "Muted"
  expect becomes_true(1s, () => is_howling(tab))
}

test "a held key keeps sliding, as far as the rail goes, but mutes only once" {
  tab = open_tab("/")
  for key in ["a", "1"] {
    tab.key_down(key)
    for _ in 0..41 { tab.key_repeat(key) }
    tab.key_up(key)
  }

  wait(100ms)
  expect shown(tab, "Distance") == "0.50 m" and activities(tab)[0] == "Muted"
}
