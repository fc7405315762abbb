// Helpers for the tests that open the page.
import test_tabs { BrowserTab, css, open_tab, role, wait }
import ./player { Audio }

// A test's clock doesn't drive the audio thread. With no sound, the page runs the same rig itself.
pub data NoAudio {}

pub NoAudio is Audio {
  fn is_supported(self) -> Bool { false }
}

pub fn switched_on() -> BrowserTab {
  tab = open_tab("/")
  tab.set_frame_rate(20)
  tab.click("Switch on")
  tab
}

pub fn activities(tab: BrowserTab) -> List<Text> { tab.texts(css(".activity")) }
pub fn string_notes(tab: BrowserTab) -> Text { tab.texts(css(".mute")).join(" ") }
pub fn is_howling(tab: BrowserTab) -> Bool { tab.count(css(".string.is-feeding")) > 0 }

// With the fan off, so that the guitar stays where it's put.
pub fn hanging_still_at(meters: Str) -> BrowserTab {
  tab = open_tab("/")
  tab.set_frame_rate(20)
  tab.click("Fan")
  tab.type("Distance", meters)
  tab.type("Angle", "0")
  wait(1s)
  tab.click("Switch on")
  wait(2s)
  tab
}

pub fn marks(tab: BrowserTab) -> List<Text> {
  List.filled_by(tab.count(css(".mark")), i => tab.name_of(css(".mark:nth-child({i + 1})")))
}

pub fn caption(tab: BrowserTab) -> Text { tab.texts(css(".howl")).join("") }

// Where the guitar is, in centimeters from the amplifier.
pub fn centimeters(tab: BrowserTab) -> Int {
  meters = tab.texts(css(".ruler"))[0].first_bytes(4).to_float() else panic("it's a distance")
  (meters * 100.0).round().to_int_clamped()
}

// Where it is now, and after each of the next few frames, at sixty a second.
pub fn watch_guitar(tab: BrowserTab, frames: Int) -> List<Int> {
  var places: List<Int> = [centimeters(tab)]
  for _ in 0..frames {
    wait(16ms)
    places.push(centimeters(tab))
  }

  places
}

pub fn longest_step(places: [Int]) -> Int {
  List.filled_by(places.size - 1, i => (places[i + 1] - places[i]).abs()).max() else 0
}

pub fn shown(tab: BrowserTab, slider: Str) -> Text {
  tab.attribute(slider, "aria-valuetext") else ""
}

// With sound, the rig never moves on, so a string's level is the sum of what has struck it.
pub fn playing_aloud() -> BrowserTab {
  tab = open_tab("/")
  tab.set_frame_rate(20)
  tab.click("Switch on")
  wait(100ms)
  expect tab.count(role(:alert)) == 0
  tab
}

// What a lamp shows. Strings and their overtones are counted from 1 here.
pub fn lamp_level(tab: BrowserTab, string: Int, overtone: Int) -> F64 {
  lamp = css(".string:nth-child({string}) .lamp:nth-child({overtone})")
  style = tab.attribute(lamp, "style") else ""
  rest = style.cut_text("--level:").1 else panic("a lamp has a level")
  rest.cut(';').0.trim().to_float() else panic("a level is a number")
}

// The level of each string's fundamental in hundredths, once the rig has had time to answer.
pub fn levels(tab: BrowserTab) -> List<Int> {
  wait(60ms)
  List.filled_by(6, i => (lamp_level(tab, i + 1, 1) * 100.0).round().to_int_clamped())
}

pub const one_tap: List<Int> = List.filled(6, 16)
