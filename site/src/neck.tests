import test_tabs { BrowserTab, css, open_tab, wait }
import ./page_helpers { NoAudio, activities, caption, hanging_still_at, marks, string_notes }
import ./player { Audio }

with test_tabs, Audio = NoAudio {}

fn hold(tab: BrowserTab, string: Int, fret: Int) { tab.click("String {string} at fret {fret}") }

// The notes on the mutes, once the lamps and the neck have been seen to agree.
fn notes(tab: BrowserTab) -> Text {
  wait(100ms)
  expect tab.texts(css(".lamp:first-child")).join(" ") == string_notes(tab)
  expect tab.texts(css(".frets b")).join(" ") == string_notes(tab)
  string_notes(tab)
}

test "with the sound off, two frets give the notes and the tape of E minor, until they're lifted" {
  tab = open_tab("/")
  tab.type("Angle", "0")
  expect tab.is_checked("Capo off") and tab.count(css(".is-nut :checked")) == 7
  standard = marks(tab)
  tab.click("E minor")
  e_minor = marks(tab)
  tab.click("Standard")
  hold(tab, 4, 2)
  hold(tab, 5, 2)
  expect notes(tab) == "E4 B3 G3 E3 B2 E2" and marks(tab) == e_minor and e_minor != standard
  tab.click("Open strings")
  expect notes(tab) == "E4 B3 G3 D3 A2 E2" and marks(tab) == standard
  expect tab.count(css(".is-nut :checked")) == 7
}

test "a C chord has a C5 tape that howls, and it's still held after a silence" {
  set_time_limit(120s)
  tab = hanging_still_at("0.8")
  for (string, fret) in [(2, 1), (4, 2), (5, 3)] { hold(tab, string, fret) }
  tab.click("Mute string 6")
  tab.click("Hold C5 at 0.61 m")
  wait(4s)
  expect caption(tab) == "C5 524 Hz"
  tab.click("Silence")
  tab.click("Switch on")
  expect notes(tab) == "E4 C4 G3 E3 C3 E2" and tab.is_checked("String 5 at fret 3")
  tab.click("Open strings")
  expect notes(tab) == "E4 B3 G3 D3 A2 E2" and activities(tab)[5] == "Muted"
}

test "a fret behind the capo is remembered, and the capo stays through Open strings and a tuning" {
  set_time_limit(120s)
  tab = hanging_still_at("0.8")
  hold(tab, 1, 5)
  hold(tab, 2, 1)
  tab.click("Capo at fret 3")
  expect notes(tab) == "A4 D4 A♯3 F3 C3 G2" and tab.is_checked("String 2 at fret 1")
  tab.click("Capo off")
  expect notes(tab) == "A4 C4 G3 D3 A2 E2"
  tab.click("Capo at fret 3")
  tab.click("Open strings")
  expect notes(tab) == "G4 D4 A♯3 F3 C3 G2"
  tab.click("Hold C5 at 0.67 m")
  wait(4s)
  expect caption(tab).starts_with("C5")
  tab.click("DADGAD")
  expect notes(tab) == "F4 C4 A♯3 F3 C3 F2"
}

test "a howl slides to the next fret, and fretting a muted string leaves it muted" {
  set_time_limit(120s)
  tab = hanging_still_at("0.8")
  for string in 2..=6 { tab.click("Mute string {string}") }
  hold(tab, 1, 5)
  tab.click("Tap")
  wait(2s)
  expect caption(tab) == "A5 880 Hz"
  hold(tab, 1, 4)
  wait(100ms)
  expect caption(tab) == "G♯5 831 Hz"
  hold(tab, 2, 9)
  wait(2s)
  expect caption(tab) == "G♯5 831 Hz" and activities(tab)[1] == "Muted"
  tab.click("Mute string 2")
  expect notes(tab) == "G♯4 G♯4 G3 D3 A2 E2"
}

test "one press reaches any fret of any string, and the capo's" {
  set_time_limit(120s)
  tab = open_tab("/")
  scale = "E2 F2 F♯2 G2 G♯2 A2 A♯2 B2 C3 C♯3 D3 D♯3 E3 F3 F♯3 G3 G♯3 A3 A♯3 B3 C4 C♯4 D4 D♯4 "
    + "E4 F4 F♯4 G4 G♯4 A4 A♯4 B4 C5 C♯5 D5 D♯5 E5"
  (names, open) = (scale.words().list(), [24, 19, 15, 10, 5, 0])
  for fret in 1..=12 {
    raised = List.filled_by(6, i => names[open[i] + fret]).join(" ")
    tab.click("Capo at fret {fret}")
    expect string_notes(tab) == raised
    tab.click("Capo off")
    for string in 1..=6 { hold(tab, string, fret) }
    expect string_notes(tab) == raised
  }

  tab.click("String 3 open")
  expect string_notes(tab) == "E5 B4 G3 D4 A3 E3"
}

test "Tab goes from string to string, the arrows move along one, and the shortcuts still work" {
  tab = open_tab("/")
  tab.resize(1366, 768)
  expect not tab.overflows_horizontally(css("html"))  // The real browser has the arrows.
  tab.focus("Open strings")
  for key in ["tab", "down", "down", "tab", "right", "tab", "tab", "tab", "tab", "tab", "down"] {
    tab.press(key)
  }

  expect notes(tab) == "F♯4 C4 G♯3 D♯3 A♯2 F2" and tab.is_focused("Capo at fret 1")
  tab.press("6")
  expect activities(tab)[5] == "Muted"
  tab.press_in("Open strings", "enter")
  expect notes(tab) == "F4 C4 G♯3 D♯3 A♯2 F2"
}
