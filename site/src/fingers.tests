import test_tabs { BrowserTab, css, open_tab, wait }
import ./page_helpers { OtherHand, body_y, centimeters, hold_guitar, levels, one_tap, picture }
import ./page_helpers { playing_aloud, rest, string_notes, x_at }

with test_tabs

fn still_steers(tab: BrowserTab) -> Bool {
  tab.finger_move(picture, x_at(90), body_y)
  wait(200ms)
  centimeters(tab) is 89..=91
}

fn land(tab: BrowserTab, button: Str, finger: Int = 2) {
  tab.finger_down(button, 15.0, 12.0, finger: finger)
}

fn touch_at(tab: BrowserTab, target: Str, x: F64, y: F64) {
  tab.finger_down(target, x, y, finger: 2)
  tab.finger_up(finger: 2)
}

fn touch(tab: BrowserTab, button: Str) { touch_at(tab, button, 15.0, 12.0) }

fn is_pressed(tab: BrowserTab, button: Str) -> Bool {
  tab.attribute(button, "aria-pressed") == "true"
}

fn muted_strings(tab: BrowserTab) -> List<Int> {
  [1, 2, 3, 4, 5, 6].filter(string => is_pressed(tab, "Mute string {string}"))
}

test "a second finger mutes and unmutes a string, and the first keeps its hold" {
  tab = playing_aloud()
  hold_guitar(tab)
  touch(tab, "Mute string 4")
  expect muted_strings(tab) == [4] and still_steers(tab)
  touch(tab, "Mute string 4")
  expect muted_strings(tab) == []
  tab.finger_up()
  expect levels(tab) == [16, 16, 16, 0, 16, 16]
}

test "a second finger picks a pickup and a tuning, and plucks and taps once each" {
  tab = playing_aloud()
  hold_guitar(tab)
  for button in ["Bridge", "Open G", "Pluck string 6", "Tap"] { touch(tab, button) }
  expect is_pressed(tab, "Bridge") and is_pressed(tab, "Open G")

  // The pluck's 90 is against the taps on this side.
  expect levels(tab) == [32, 32, 32, 32, 32, 58]
}

test "three fingers hold a chord, and a fourth that slides off its fret holds nothing" {
  tab = playing_aloud()
  land(tab, "String 2 at fret 1", finger: 1)
  land(tab, "String 4 at fret 2", finger: 2)
  land(tab, "String 5 at fret 3", finger: 3)
  land(tab, "String 6 at fret 5", finger: 4)
  tab.finger_move("String 6 at fret 5", 50.0, 12.0, finger: 4)
  for finger in [2, 4, 1, 3] { tab.finger_up(finger: finger) }
  expect string_notes(tab) == "E4 C4 G3 E3 C3 E2" and levels(tab) == one_tap
}

test "a second finger doesn't pluck a muted string" {
  tab = playing_aloud()
  tab.click("Mute string 6")
  hold_guitar(tab)
  touch_at(tab, css(".string:last-child"), 200.0, 16.0)
  expect levels(tab) == [16, 16, 16, 16, 16, 0]
  touch(tab, "Mute string 6")
  expect muted_strings(tab) == [] and levels(tab) == [16, 16, 16, 16, 16, 0]
  touch_at(tab, css(".string:last-child"), 200.0, 16.0)
  expect levels(tab) == [16, 16, 16, 16, 16, 90]
}

test "two fingers mute two strings, and then a finger, a click and Enter each count once" {
  tab = playing_aloud()
  land(tab, "Mute string 1", finger: 1)
  land(tab, "Mute string 2")
  tab.finger_up()
  tab.finger_up(finger: 2)
  expect muted_strings(tab) == [1, 2]
  touch(tab, "Mute string 1")
  expect muted_strings(tab) == [2]
  tab.click("Mute string 1")
  expect muted_strings(tab) == [1, 2]
  tab.press_in("Mute string 1", "enter")
  expect muted_strings(tab) == [2]
}

test "a finger that lands on a mute and scrolls the page mutes nothing" {
  tab = playing_aloud()
  tab.resize(390, 640)
  before = tab.bounding_box("Mute string 1").y
  land(tab, "Mute string 1")
  tab.finger_move("Mute string 1", 15.0, -100.0, finger: 2)
  tab.finger_up(finger: 2)
  expect tab.bounding_box("Mute string 1").y < before - 50.0
  expect muted_strings(tab) == []
}

test "a second finger that slides off a mute mutes nothing, and the first keeps its hold" {
  (x, y) = each((200.0, 12.0), (15.0, 80.0), (15.0, -200.0))
  tab = playing_aloud()
  hold_guitar(tab)
  land(tab, "Mute string 1")
  tab.finger_move("Mute string 1", x, y, finger: 2)
  tab.finger_up(finger: 2)
  expect muted_strings(tab) == [] and levels(tab) == one_tap and still_steers(tab)
}

// All that can be pressed, with one tape and a few frets for them all, in an order in which each
// press shows.
fn buttons() -> List<Text> {
  var names: List<Text> = ["Swing", "Tap", "Fan"]
  for string in 1..=6 {
    names.append(["Pluck string {string}", "Mute string {string}"])
  }

  for string in [1, 4, 5] { names.push("Mute string {string}") }
  names.append(["Strum", "Open G", "DADGAD", "E minor", "Standard", "Neck", "Bridge", "Middle"])
  names.append(["String 3 at fret 7", "Capo at fret 2", "Open strings", "Capo off"])
  names + ["Keys", "Why does it howl?", "Silence", "Switch on", css(".mark:first-child")]
}

// What the page shows after each of them in turn. The ruler is left out, since it depends on just
// when the frames fall, so Swing has a test of its own.
fn press_them_all(hand: OtherHand, press: fn(BrowserTab, Str)) -> List<Text> {
  tab = playing_aloud()
  expect tab.count(css("button:not(.mark), summary")) == Set.of(buttons()).size - 5
  rest(tab, hand)
  var shown = List<Text>()
  for button in buttons() {
    press(tab, button)
    if button == "Strum" { wait(300ms) }
    struck = if button is "Tap" | "Strum" or button.starts_with("Pluck") { levels(tab) } else { [] }
    wait(60ms)
    shown.push("{struck} {tab.screen().lines().filter(line => not line.contains("ms late"))}")
  }

  tab.close()
  shown
}

test "a finger does just what a click does, on every button and wherever the other hand is" {
  set_time_limit(10m)
  clicked = press_them_all(:away, (tab, button) => tab.click(button))
  var missed = List<Text>()
  for hand in [OtherHand.away, :on_the_guitar, :on_the_wall, :on_volume] {
    touched = press_them_all(hand, (tab, button) => touch(tab, button))
    for i, button in buttons() {
      if touched[i] == clicked[i] { continue }
      missed.push("{button}, with the other hand {hand.name}")
      break
    }
  }

  expect missed == []
}

test "Swing takes a second finger" {
  tab = open_tab("/")
  rest(tab, :on_the_wall)
  touch(tab, "Swing")
  wait(1s)
  expect centimeters(tab) == 140
}

test "a press counts when the finger lifts, however long it stayed and wherever it slid meanwhile" {
  set_time_limit(120s)
  tab = playing_aloud()
  rest(tab, each(OtherHand.away, :on_the_guitar))
  land(tab, "Pluck string 1")
  tab.finger_move("Pluck string 1", 200.0, 12.0, finger: 2)
  wait(2s)
  expect levels(tab) == one_tap
  tab.finger_up(finger: 2)
  expect levels(tab) == [100, 16, 16, 16, 16, 16]
}

test "a finger that only just slides off, or that's interrupted, presses nothing" {
  set_time_limit(120s)
  tab = playing_aloud()
  rest(tab, each(OtherHand.away, :on_the_guitar))
  tab.finger_down("Mute string 1", 3.0, 12.0, finger: 2)
  tab.finger_move("Mute string 1", -5.0, 12.0, finger: 2)
  tab.finger_up(finger: 2)
  land(tab, "Mute string 2")
  tab.cancel_touch()
  expect muted_strings(tab) == []
}

test "no scroll presses a button, even one that comes back, or that a second finger joins" {
  set_time_limit(120s)
  tab = playing_aloud()
  tab.resize(390, 640)
  land(tab, "Mute string 1", finger: 1)
  tab.finger_move("Mute string 1", 15.0, -100.0)
  tab.finger_move("Mute string 1", 15.0, 112.0)
  tab.finger_up()
  expect muted_strings(tab) == []

  land(tab, "Mute string 1", finger: 1)
  tab.finger_move("Mute string 1", 15.0, -30.0)
  before = tab.bounding_box("Mute string 4").y
  land(tab, "Mute string 4")
  tab.finger_move("Mute string 4", 15.0, -8.0, finger: 2)
  tab.finger_move("Mute string 1", 15.0, -20.0)
  expect tab.bounding_box("Mute string 4").y < before - 10.0
  tab.finger_move("Mute string 4", 15.0, 12.0, finger: 2)
  tab.finger_up(finger: 2)
  expect muted_strings(tab) == []

  // Once the page is still, the finger that scrolled it doesn't stop another from pressing.
  touch(tab, "Mute string 5")
  tab.finger_up()
  expect muted_strings(tab) == [5]
}

test "a tape takes a finger, but not one that scrolls the row of them on a phone" {
  tab = playing_aloud()
  tab.resize(320, 640)
  mark = css(".mark:nth-child(5)")
  before = tab.bounding_box(mark).x
  land(tab, mark)
  tab.finger_move(mark, -60.0, 12.0, finger: 2)
  tab.finger_up(finger: 2)
  expect tab.bounding_box(mark).x < before - 30.0 and is_pressed(tab, "Fan")
  touch(tab, mark)
  expect tab.attribute(mark, "aria-current") == "true" and not is_pressed(tab, "Fan")
}

test "a press counts even if the other hand shifts its button a little" {
  tab = playing_aloud()
  mark = css(".mark:nth-child(4)")
  before = tab.bounding_box(mark).x
  land(tab, mark)
  tab.type("Gain", "6")
  expect tab.bounding_box(mark).x != before
  tab.finger_up(finger: 2)
  expect tab.attribute(mark, "aria-current") == "true"
}

test "two fingers on one mute each count as they lift" {
  tab = playing_aloud()
  land(tab, "Mute string 1", finger: 1)
  land(tab, "Mute string 1")
  tab.finger_up()
  expect muted_strings(tab) == [1]
  tab.finger_up(finger: 2)
  expect muted_strings(tab) == []
}
