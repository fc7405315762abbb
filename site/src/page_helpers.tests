// Helpers for the tests that open the page.
import test_tabs { BoundingBox, BrowserTab, css, open_tab, role, wait }
import ./player { Audio }

// A test's clock doesn't drive the audio thread. With no sound, the page runs the same rig itself.
pub data NoAudio {}

pub NoAudio is Audio {
  fn is_supported(self) -> Bool { false }
}

// This gives one test the browser's sound back, in a file whose others have none.
pub data RealAudio {}

pub RealAudio is Audio {
  fn is_supported(self) -> Bool { true }
}

// With few frames, so that waiting is cheap.
pub fn opened() -> BrowserTab {
  tab = open_tab("/")
  tab.set_frame_rate(20)
  tab
}

// With sound, that's still loading until the test first waits.
pub fn switched_on() -> BrowserTab {
  tab = opened()
  tab.click("Switch on")
  tab
}

// With sound, the rig never moves on, so a string's level is the sum of what has struck it.
pub fn playing_aloud() -> BrowserTab {
  tab = switched_on()
  wait(100ms)
  expect tab.count(role(:alert)) == 0
  tab
}

// At the tape of the A4 howl. Since the rig never moves on, string 3 is plucked to show whether a
// tape strikes again.
pub fn at_the_a4_tape() -> BrowserTab {
  tab = playing_aloud()
  tab.type("Angle", "0")
  tab.click("Hold A4 at 0.80 m")
  wait(2s)
  tab.click("Pluck string 3")
  expect levels(tab) == tap_and_pluck and centimeters(tab) == 80
  tab
}

// With the fan off, so that the guitar stays where it's put.
pub fn hanging_still_at(meters: Str) -> BrowserTab {
  tab = opened()
  tab.click("Fan")
  tab.type("Distance", meters)
  tab.type("Angle", "0")
  wait(1s)
  tab.click("Switch on")
  wait(2s)
  tab
}

// On, but with no gain, so that only a strike can stir the strings.
pub fn hushed_at(meters: Str) -> BrowserTab {
  tab = hanging_still_at(meters)
  tab.type("Gain", "0")
  wait(2s)
  expect activities(tab) == all_still
  tab
}

pub type Stop = button | escape | hiding

pub fn stop(tab: BrowserTab, how: Stop) {
  match how {
    :button => tab.click("Silence")
    :escape => tab.press("escape")
    :hiding => tab.hide()
  }
}

pub fn activities(tab: BrowserTab) -> List<Text> { tab.texts(css(".activity")) }
pub const all_still: List<Text> = List.filled(6, "Still")

pub fn was_tapped(tab: BrowserTab) -> Bool {
  wait(100ms)
  activities(tab).has("Fading")
}

pub fn string_notes(tab: BrowserTab) -> Text { tab.texts(css(".mute")).join(" ") }
pub fn is_howling(tab: BrowserTab) -> Bool { tab.count(css(".string.is-feeding")) > 0 }
pub fn caption(tab: BrowserTab) -> Text { tab.texts(css(".howl")).join("") }

pub fn marks(tab: BrowserTab) -> List<Text> {
  List.filled_by(tab.count(css(".mark")), i => tab.name_of(css(".mark:nth-child({i + 1})")))
}

pub fn shown(tab: BrowserTab, slider: Str) -> Text {
  tab.attribute(slider, "aria-valuetext") else ""
}

pub fn middle(box: BoundingBox) -> F64 { box.x + box.width / 2.0 }

// A step can't aim at a disabled button, so it aims at a string's row. That has its mute at x = 40,
// its button from 82 to at least 210, and the string itself at y = 17.
pub fn row(string: Int) -> Text { css(".string:nth-child({string})") }

// What a lamp shows. Strings and their overtones are counted from 1 here.
pub fn lamp_level(tab: BrowserTab, string: Int, overtone: Int) -> F64 {
  lamp = css(".string:nth-child({string}) .lamp:nth-child({overtone})")
  style = tab.attribute(lamp, "style") else ""
  level = style.cut_text("--level:").1 else panic("a lamp has a level")
  level.cut(';').0.trim().to_float() else panic("a level is a number")
}

// The level of each string's fundamental in hundredths, once the rig has had time to answer.
pub fn levels(tab: BrowserTab) -> List<Int> {
  wait(60ms)
  List.filled_by(6, i => (lamp_level(tab, i + 1, 1) * 100.0).round().to_int_clamped())
}

pub const one_tap: List<Int> = List.filled(6, 16)
pub const tap_and_pluck: List<Int> = [16, 16, 100, 16, 16, 16]  // That's a pluck of string 3.

pub const picture = css(".stage > svg")

// Where the guitar is drawn at a distance. This repeats scene.stet on purpose, so as to check it.
pub fn x_at(centimeters: Int) -> F64 { 236.0 + F64(280 * centimeters) / 100.0 }

// How many of the picture's units these pixels come to, in the window as it is.
pub fn units(tab: BrowserTab, pixels: F64) -> F64 {
  pixels * 960.0 / tab.bounding_box(picture).width
}

// The guitar starts here, with its hook above it and its ring below.
pub const start_x = x_at(115)
pub const body_y = 292.0
pub const hook_y = 24.0
pub const ring_y = 392.0

// Presses the mouse on the picture, and leaves it down once it has moved sideways.
pub fn pull(tab: BrowserTab, from_x: F64, y: F64, by: F64) {
  tab.point_at(picture, from_x, y)
  tab.pointer_down()
  tab.point_at(picture, from_x + by, y)
}

// The first finger drags the guitar from 1.15 m to 1.40 m, and stays down.
pub fn hold_guitar(tab: BrowserTab) {
  tab.finger_down(picture, start_x, body_y)
  tab.finger_move(picture, x_at(140), body_y)
}

// Where the guitar is, in centimeters from the amplifier.
pub fn centimeters(tab: BrowserTab) -> Int {
  ruler = tab.texts(css(".ruler"))[0]
  meters = ruler.cut_text(" m, ").0.to_float() else panic("it's a distance")
  (meters * 100.0).round().to_int_clamped()
}

// Where it is now, and after each of the next few frames, at sixty a second.
pub fn watch_guitar(tab: BrowserTab, frames: Int) -> List<Int> {
  var places: List<Int> = [centimeters(tab)]
  for _ in 0..frames {
    wait(16ms)
    places.push(centimeters(tab))
  }

  places
}

pub fn longest_step(places: [Int]) -> Int {
  List.filled_by(places.size - 1, i => (places[i + 1] - places[i]).abs()).max() else 0
}

// Where the first finger stays, while a second one plays.
pub type OtherHand = away | on_the_guitar | on_the_wall | on_a_button | on_gain | on_volume

pub fn rest(tab: BrowserTab, hand: OtherHand) {
  match hand {
    :away => {}
    :on_the_guitar => hold_guitar(tab)
    :on_the_wall => tab.finger_down(picture, 900.0, body_y)
    :on_a_button => tab.finger_down("Open G", 15.0, 12.0)
    :on_gain => tab.finger_down("Gain", 15.0, 12.0)
    :on_volume => tab.finger_down("Volume", tab.bounding_box("Volume").width / 2.0, 8.0)
  }
}
