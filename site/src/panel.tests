import test_tabs { becomes_true, css, open_tab, wait }
import ./page_helpers { NoAudio, activities, caption, centimeters, hanging_still_at, is_howling }
import ./page_helpers { shown }
import ./player { Audio }

with test_tabs, Audio = NoAudio {}

test "the distance sets the delay, and the delay picks the note" {
  tab = hanging_still_at("0.58")
  expect shown(tab, "Distance") == "0.58 m" and tab.is_visible("0.58 m, so 1.7 ms late")
  expect caption(tab) == "D5 588 Hz"
  tab.type("Distance", "1.56")
  wait(4s)
  expect tab.is_visible("1.56 m, so 4.5 ms late") and caption(tab) == "A4 440 Hz"
}

test "turning it edge on ends the howl, and turning its back finds another" {
  tab = hanging_still_at("0.85")
  expect caption(tab) == "A4 440 Hz"
  tab.type("Angle", "-90")
  expect shown(tab, "Angle") == "-90°, edge on"
  expect becomes_true(1s, () => caption(tab) == "A4 is fading")
  wait(2s)
  expect caption(tab).starts_with("Hush")
  tab.type("Angle", "-180")
  wait(3s)
  expect shown(tab, "Angle") == "-180°, back to the amp" and caption(tab) == "B5 989 Hz"
}

test "low gain ends the howl, and low volume doesn't" {
  tab = hanging_still_at("0.78")
  tab.type("Volume", "0")
  wait(2s)
  expect shown(tab, "Volume") == "0%" and is_howling(tab)
  tab.type("Gain", "1")
  wait(2s)
  expect shown(tab, "Gain") == "1.0" and not is_howling(tab)
}

test "with no gain, a tap rings every string and a pluck rings one, and they fade" {
  tab = hanging_still_at("0.78")
  tab.type("Gain", "0")
  wait(2s)
  tab.click("Pluck string 5")
  wait(100ms)
  expect activities(tab) == ["Still", "Still", "Still", "Still", "Fading", "Still"]
  wait(3s)
  tab.click("Tap")
  wait(100ms)
  expect activities(tab) == List<Text>.filled(6, "Fading")
}

test "a tuning relabels the strings, and is kept through a silence" {
  tab = hanging_still_at("0.78")
  tab.click("DADGAD")
  tab.click("Silence")
  tab.click("Switch on")
  wait(2s)
  expect tab.texts(css(".mute")) == ["D4", "A3", "G3", "D3", "A2", "D2"]
  expect tab.attribute("DADGAD", "aria-pressed") == "true"
  expect activities(tab)[1] == "Feeding itself A5"
}

// B5 is the G string's fifth overtone, and the neck pickup lies just past one of its still points.
test "an overtone that one pickup feeds, another doesn't" {
  tab = hanging_still_at("0.7")
  for string in [1, 2, 4, 5, 6] { tab.click("Mute string {string}") }
  wait(2s)
  expect caption(tab) == "B5 981 Hz"
  tab.click("Neck")
  wait(2s)
  expect not caption(tab).contains("B5") and tab.attribute("Neck", "aria-pressed") == "true"
}

test "Swing works while the amplifier is off, but Tap waits for it" {
  tab = open_tab("/")
  expect tab.is_disabled("Tap") and tab.is_visible("1.15 m, so 3.4 ms late")
  tab.click("Swing")
  wait(1s)
  expect centimeters(tab) == 140 and not is_howling(tab)
}
