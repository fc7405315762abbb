import test_tabs { BrowserTab, css, open_tab, wait }
import ./page_helpers { NoAudio, RealAudio, activities, all_still, body_y, caption, centimeters }
import ./page_helpers { hanging_still_at, is_howling, levels, marks, middle, one_tap, picture }
import ./page_helpers { playing_aloud, shown, start_x, string_notes, switched_on, x_at }
import ./player { Audio }

with test_tabs, Audio = NoAudio {}

const slider = "Whammy bar"

// The scale runs from -12 to 2, with half a semitone to spare at each end.
fn x_of(tab: BrowserTab, semitones: F64) -> F64 {
  tab.bounding_box(slider).width * (semitones + 12.5) / 15.0
}

fn point(tab: BrowserTab, semitones: F64) { tab.point_at(slider, x_of(tab, semitones), 15.0) }

fn pull_to(tab: BrowserTab, semitones: F64) {
  point(tab, 0.0)
  tab.pointer_down()
  point(tab, semitones)
}

fn touch(tab: BrowserTab, semitones: F64) {
  tab.finger_down(slider, x_of(tab, 0.0), 15.0, finger: 2)
  tab.finger_move(slider, x_of(tab, semitones), 15.0, finger: 2)
}

// What the page shows, once a screen reader has been seen to be told the same.
fn bend(tab: BrowserTab) -> Text {
  expect tab.texts(css(".bend")) == [shown(tab, slider)]
  Text(shown(tab, slider).strip_suffix(" semitones") else panic("it's in semitones"))
}

test "the howl follows a drag of the bar, and comes back when it's let go" {
  set_time_limit(120s)
  tab = hanging_still_at("0.8")
  at_rest = marks(tab)
  pull_to(tab, -1.0)
  wait(100ms)
  expect bend(tab) == "−1.0" and caption(tab) == "G♯4 416 Hz"
  point(tab, -2.0)
  wait(1s)
  expect bend(tab) == "−2.0" and caption(tab) == "G4 393 Hz"
  point(tab, -3.0)
  wait(4s)
  expect caption(tab) == "G♯5 832 Hz" and marks(tab) == at_rest
  tab.pointer_up()
  wait(3s)
  expect bend(tab) == "0.0" and caption(tab) == "A4 440 Hz"
  pull_to(tab, 1.0)
  wait(100ms)
  expect bend(tab) == "+1.0" and caption(tab).starts_with("A♯4")
}

test "the handle stays under the pointer as far as its stops, and a press on it bends nothing" {
  tab = switched_on()
  point(tab, 0.3)
  tab.pointer_down()
  expect bend(tab) == "0.0"
  for (to, expected) in [(-4.2, "−4.5"), (-13.5, "−12.0"), (6.0, "+2.0"), (0.27, "0.0")] {
    point(tab, to)
    expect bend(tab) == expected
  }

  tab.pointer_up()
  point(tab, -7.0)
  tab.pointer_down()
  expect bend(tab) == "−7.0"
  label = tab.bounding_box(css(".scale small", text: "−7"))
  expect middle(tab.bounding_box(css(".handle"))).is_near(middle(label), 1.0)
}

test "the keys do nothing while a pointer holds it, and the arrows work while it has the focus" {
  set_time_limit(120s)
  tab = switched_on()
  pull_to(tab, -3.0)
  for key in ["z", "x", "left"] {
    tab.key_down(key)
    wait(200ms)
    tab.key_up(key)
    expect bend(tab) == "−3.0"
  }

  tab.pointer_up()
  tab.focus(slider)
  for (key, expected) in [("left", "−12.0"), ("up", "+2.0")] {
    tab.key_down(key)
    wait(1200ms)
    expect bend(tab) == expected
    tab.key_up(key)
    wait(150ms)
    expect bend(tab) == "0.0"
  }
}

test "a cancelled touch lets go of it, and the strings are in tune in a quarter of a second" {
  tab = switched_on()
  touch(tab, -12.0)
  wait(200ms)
  expect tab.texts(css(".lamp:first-child"))[5] == "E1"
  tab.cancel_touch()
  wait(250ms)
  expect bend(tab) == "0.0" and tab.texts(css(".lamp:first-child"))[5] == "E2"
}

test "it's dead while the sound is off, and a pointer that's still down has to take it afresh" {
  tab = if each(true, false) { switched_on() } else { open_tab("/") }
  pull_to(tab, -5.0)
  expect bend(tab) == if tab.is_visible("Switch on") { "0.0" } else { "−5.0" }
  tab.press("escape")
  expect bend(tab) == "0.0" and tab.attribute(slider, "aria-disabled") == "true"
  tab.press("o")
  point(tab, -6.0)
  wait(200ms)
  expect bend(tab) == "0.0" and tab.attribute(slider, "aria-disabled") == "false"
  tab.pointer_up()
  pull_to(tab, -6.0)
  expect bend(tab) == "−6.0"
}

test "on a tablet, one finger steers the guitar and then frets, while another keeps the bar" {
  set_time_limit(120s)
  tab = switched_on()
  (width, height) = each((768, 1024), (1024, 768))
  tab.resize(width, height)
  for target in ["Fan", "Silence"] { tab.click(target) }
  tab.type("Gain", "0")
  tab.click("Switch on")
  wait(2s)
  tab.scroll_by(css(".stage"), 0.0, -2000.0)
  top = tab.bounding_box(picture).y
  tab.finger_down(picture, start_x, body_y)
  tab.finger_down(slider, x_of(tab, 0.0), 15.0, finger: 2)
  tab.finger_move(picture, x_at(140), body_y)
  tab.finger_move(slider, x_of(tab, -2.0), -80.0, finger: 2)
  tab.finger_move(picture, x_at(90), 200.0)
  wait(200ms)
  expect centimeters(tab) is 89..=91 and bend(tab) == "−2.0" and tab.bounding_box(picture).y == top
  tab.finger_up()
  tab.finger_down("String 3 at fret 7", 10.0, 10.0)
  tab.finger_up()
  wait(300ms)
  expect string_notes(tab) == "D4 A3 C4 C3 G2 D2" and activities(tab) == all_still
  tab.finger_up(finger: 2)
  wait(250ms)
  expect string_notes(tab) == "E4 B3 D4 D3 A2 E2"
}

test "at their highest and loudest, the strings still show and move without sound" {
  set_time_limit(120s)
  tab = hanging_still_at("0.8")
  tab.click("Capo at fret 12")
  tab.type("Gain", "11")
  tab.type("Volume", "100")
  tab.key_down("x")
  wait(2s)
  expect string_notes(tab).starts_with("F♯5") and is_howling(tab)
  expect tab.texts(css(".string:first-child .lamp")).join(" ") == "F♯5 F♯6 C♯7 F♯7 A♯7 C♯8 E8 F♯8"
  before = tab.attribute(css(".string:first-child .blur"), "d")
  tab.click("Pluck string 1")
  wait(50ms)
  expect tab.attribute(css(".string:first-child .blur"), "d") != before
}

test "the bar strikes nothing, however it's taken, moved and let go" with Audio = RealAudio {} {
  set_time_limit(120s)
  tab = playing_aloud()
  width = tab.bounding_box(slider).width

  // The first is on the handle, and the second is elsewhere on the scale.
  for start in [x_of(tab, 0.0), width / 2.0] {
    tab.point_at(slider, start, 15.0)
    tab.pointer_down()
    expect levels(tab) == one_tap
    tab.point_at(slider, 0.0, 15.0)
    expect levels(tab) == one_tap and shown(tab, slider) == "−12.0 semitones"
    tab.pointer_up()
    wait(200ms)
    for is_cancelled in [false, true] {
      tab.finger_down(slider, start, 15.0)
      expect levels(tab) == one_tap
      tab.finger_move(slider, width, 15.0)
      expect levels(tab) == one_tap and shown(tab, slider) == "+2.0 semitones"
      if is_cancelled { tab.cancel_touch() } else { tab.finger_up() }
      wait(200ms)
    }
  }

  for key in ["z", "x", "left", "right"] {
    tab.focus(slider)
    tab.key_down(key)
    wait(100ms)
    expect shown(tab, slider) != "0.0 semitones"
    tab.key_up(key)
    wait(100ms)
  }

  expect levels(tab) == one_tap
}

// test/drags.mjs checks that no menu opens.
test "a held Z keeps the bar through a click on a mute, but not through a right click on the bar" {
  set_time_limit(120s)
  tab = switched_on()
  tab.key_down("z")
  wait(1200ms)
  expect bend(tab) == "−12.0"
  tab.click("Mute string 2")
  wait(200ms)
  expect bend(tab) == "−12.0"
  tab.right_click(slider)
  wait(200ms)
  expect bend(tab) == "0.0"
}

test "a held Z takes over from a finger that lifts, but not from one that's cancelled" {
  set_time_limit(120s)
  is_cancelled = each(false, true)
  tab = switched_on()
  touch(tab, -3.0)
  tab.key_down("z")
  wait(200ms)
  expect bend(tab) == "−3.0"
  if is_cancelled { tab.cancel_touch() } else { tab.finger_up(finger: 2) }
  for _ in 0..2 {
    wait(900ms)
    expect bend(tab) == if is_cancelled { "0.0" } else { "−12.0" }
  }
}
