import test_tabs { BrowserTab, css, wait }
import ./visiting { levels, one_tap, playing_aloud }

with test_tabs

const picture = css(".stage > svg")

// The first finger drags the guitar from 1.15 m to 1.40 m, and stays down.
fn hold_guitar(tab: BrowserTab) {
  tab.finger_down(picture, 558.0, 292.0)
  tab.finger_move(picture, 628.0, 292.0)
}

fn still_steers(tab: BrowserTab) -> Bool {
  tab.finger_move(picture, 488.0, 292.0)
  wait(200ms)
  meters = tab.texts(css(".ruler"))[0].first_bytes(4).to_float() else panic("it's a distance")
  meters.is_near(0.9, 0.02)
}

fn land(tab: BrowserTab, button: Str, finger: Int = 2) {
  tab.finger_down(button, 15.0, 12.0, finger: finger)
}

fn touch_at(tab: BrowserTab, target: Str, x: F64, y: F64) {
  tab.finger_down(target, x, y, finger: 2)
  tab.finger_up(finger: 2)
}

fn touch(tab: BrowserTab, button: Str) { touch_at(tab, button, 15.0, 12.0) }

fn is_pressed(tab: BrowserTab, button: Str) -> Bool {
  tab.attribute(button, "aria-pressed") == "true"
}

fn muted_strings(tab: BrowserTab) -> List<Int> {
  [1, 2, 3, 4, 5, 6].filter(string => is_pressed(tab, "Mute string {string}"))
}

test "a second finger mutes and unmutes a string, and the first keeps its hold" {
  tab = playing_aloud()
  hold_guitar(tab)
  touch(tab, "Mute string 4")
  expect muted_strings(tab) == [4] and still_steers(tab)
  touch(tab, "Mute string 4")
  expect muted_strings(tab) == []
  tab.finger_up()
  expect levels(tab) == [16, 16, 16, 0, 16, 16]
}

test "a second finger picks a pickup and a tuning, and plucks and taps once each" {
  tab = playing_aloud()
  hold_guitar(tab)
  for button in ["Bridge", "Open G", "Pluck string 6", "Tap"] { touch(tab, button) }
  expect is_pressed(tab, "Bridge") and is_pressed(tab, "Open G")

  // The pluck's 90 is against the taps on this side.
  expect levels(tab) == [32, 32, 32, 32, 32, 58]
}

test "a second finger doesn't pluck a muted string" {
  tab = playing_aloud()
  tab.click("Mute string 6")
  hold_guitar(tab)
  touch_at(tab, css(".string:last-child"), 200.0, 16.0)
  touch(tab, "Mute string 6")
  expect muted_strings(tab) == [] and levels(tab) == [16, 16, 16, 16, 16, 0]
  touch_at(tab, css(".string:last-child"), 200.0, 16.0)
  expect levels(tab) == [16, 16, 16, 16, 16, 90]
}

test "two fingers mute two strings, and then a finger, a click and Enter each count once" {
  tab = playing_aloud()
  land(tab, "Mute string 1", finger: 1)
  land(tab, "Mute string 2")
  tab.finger_up()
  tab.finger_up(finger: 2)
  expect muted_strings(tab) == [1, 2]
  touch(tab, "Mute string 1")
  expect muted_strings(tab) == [2]
  tab.click("Mute string 1")
  expect muted_strings(tab) == [1, 2]
  tab.press_in("Mute string 1", "enter")
  expect muted_strings(tab) == [2]
}

test "a finger that lands on a mute and scrolls the page mutes nothing" {
  tab = playing_aloud()
  tab.resize(390, 640)
  before = tab.bounding_box("Mute string 1").y
  land(tab, "Mute string 1")
  tab.finger_move("Mute string 1", 15.0, -100.0, finger: 2)
  tab.finger_up(finger: 2)
  expect tab.bounding_box("Mute string 1").y < before - 50.0
  expect muted_strings(tab) == []
}

test "a second finger that slides off a mute mutes nothing, and the first keeps its hold" {
  (x, y) = each((200.0, 12.0), (15.0, 80.0), (15.0, -200.0))
  tab = playing_aloud()
  hold_guitar(tab)
  land(tab, "Mute string 1")
  tab.finger_move("Mute string 1", x, y, finger: 2)
  tab.finger_up(finger: 2)
  expect muted_strings(tab) == [] and levels(tab) == one_tap and still_steers(tab)
}
