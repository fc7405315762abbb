// Helpers for the tests that open the page.
import test_tabs { BrowserTab, css, open_tab }
import ./player { Audio }

// A test's clock doesn't drive the audio thread. With no sound, the page runs the same rig itself.
pub data NoAudio {}

pub NoAudio is Audio {
  fn is_supported(self) -> Bool { false }
}

pub fn switched_on() -> BrowserTab {
  tab = open_tab("/")
  tab.set_frame_rate(20)
  tab.click("Switch on")
  tab
}

pub fn activities(tab: BrowserTab) -> List<Text> { tab.texts(css(".activity")) }
pub fn is_howling(tab: BrowserTab) -> Bool { tab.count(css(".string.is-feeding")) > 0 }
