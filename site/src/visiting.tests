// Helpers for the tests that open the page.
import test_tabs { BrowserTab, css, open_tab, wait }
import ./player { Audio }

// A test's clock doesn't drive the audio thread. With no sound, the page runs the same rig itself.
pub data NoAudio {}

pub NoAudio is Audio {
  fn is_supported(self) -> Bool { false }
}

pub fn switched_on() -> BrowserTab {
  tab = open_tab("/")
  tab.set_frame_rate(20)
  tab.click("Switch on")
  tab
}

pub fn activities(tab: BrowserTab) -> List<Text> { tab.texts(css(".activity")) }
pub fn is_howling(tab: BrowserTab) -> Bool { tab.count(css(".string.is-feeding")) > 0 }

// With the fan off, so that the guitar stays where it's put.
pub fn hanging_still_at(meters: Str) -> BrowserTab {
  tab = open_tab("/")
  tab.set_frame_rate(20)
  tab.click("Fan")
  tab.type("Distance", meters)
  tab.type("Angle", "0")
  wait(1s)
  tab.click("Switch on")
  wait(2s)
  tab
}

pub fn caption(tab: BrowserTab) -> Text { tab.texts(css(".howl")).join("") }

pub fn shown(tab: BrowserTab, slider: Str) -> Text {
  tab.attribute(slider, "aria-valuetext") else ""
}
