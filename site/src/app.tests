import test_tabs { BrowserTab, becomes_true, css, open_tab, role, wait }
import ./page_helpers { NoAudio, activities, all_still, caption, hanging_still_at, is_howling }
import ./page_helpers { switched_on }

with test_tabs, Audio = NoAudio {}

test "nothing stirs until the amplifier is switched on" {
  tab = open_tab("/")
  wait(2s)
  expect activities(tab) == all_still and tab.is_disabled("Pluck string 1")
  expect tab.count(role(:alert)) == 0
  tab.click("Switch on")
  expect becomes_true(1s, () => is_howling(tab))
  expect tab.has_text(role(:alert), "wouldn't play the sound")
}

test "each string is muted by itself, whether the amplifier is on or off" {
  set_time_limit(120s)
  string = each(0..6)
  tab = open_tab("/")
  tab.click("Mute string {string + 1}")
  expect activities(tab)
    == List<Text>.filled_by(6, i => if i == string { "Muted" } else { "Still" })
  tab.click("Switch on")
  wait(500ms)
  expect activities(tab).map(text => text == "Muted") == List.filled_by(6, i => i == string)
  expect tab.attribute("Mute string {string + 1}", "aria-pressed") == "true"
  expect tab.is_disabled("Pluck string {string + 1}")
  tab.click("Mute string {string + 1}")
  wait(100ms)
  expect not activities(tab).has("Muted")
}

test "each string is labeled with its note and its overtones" {
  tab = open_tab("/")
  expect tab.texts(css(".mute")) == ["E4", "B3", "G3", "D3", "A2", "E2"]
  expect tab.texts(css(".string:last-child .lamp")).join(" ") == "E2 E3 B3 E4 G♯4 B4 D5 E5"
}

test "on a phone nothing spills out, and Silence stays in reach at the bottom of the page" {
  set_time_limit(120s)
  tab = switched_on()
  tab.resize(each(320, 390, 800), 640)
  expect becomes_true(1s, () => is_howling(tab))
  expect not tab.overflows_horizontally(css("html"))
    and not tab.overflows_horizontally(css(".board"))
  tab.click("Why does it howl?")
  tab.scroll_by(css(".guide"), 0.0, 2000.0)
  expect 0.0 <= tab.bounding_box("Silence").y < 20.0
}

fn is_on_screen(tab: BrowserTab, part: Str, width: Int, height: Int) -> Bool {
  box = tab.bounding_box(css(part))
  box.x >= 0.0
    and box.y >= 0.0
    and box.x + box.width <= F64(width)
    and box.y + box.height <= F64(height)
}

test "all that's played shows at once on a laptop or a tablet, even under the notice about sound" {
  set_time_limit(120s)
  tab = if each(true, false) { switched_on() } else { open_tab("/") }
  for (width, height) in [(1366, 768), (1280, 800), (1024, 768), (820, 1180), (1920, 1080)] {
    tab.resize(width, height)
    parts = [".stage", ".whammy", ".board", ".neck"]
    expect parts.filter(part => not is_on_screen(tab, part, width, height)) == []
    expect not tab.overflows_horizontally(css("html, .neck, .whammy, .segmented"))
  }
}

test "on a phone the bar and the guitar show together, and the frets don't scroll sideways" {
  tab = switched_on()
  tab.resize(390, 640)
  expect is_on_screen(tab, ".stage > svg", 390, 640) and is_on_screen(tab, ".whammy", 390, 640)
  expect not tab.overflows_horizontally(css("html, .neck, .fingerboard, .whammy"))
}

test "random use neither panics nor hangs" {
  set_time_limit(120s)
  tab = switched_on()
  tab.run_random_steps(40)
  tab.click("Silence")
  expect not is_howling(tab)
}

test "a string that's muted mid-howl goes dark in its row, its lamps, the picture and the caption" {
  tab = hanging_still_at("0.78")
  lit = css(".string:is(:nth-child(4), :nth-child(5)) .is-lit")
  expect activities(tab)[3..5] == ["Feeding itself A4", "Feeding itself A4"] and tab.count(lit) == 2
  tab.click("Mute string 4")
  expect activities(tab)[3..5] == ["Muted", "Feeding itself A4"] and tab.count(lit) == 1
  expect tab.count(css("g.wire.is-muted")) == 1 and caption(tab) == "A4 440 Hz"
  tab.click("Mute string 5")
  expect activities(tab)[3..5] == ["Muted", "Muted"] and tab.count(lit) == 0
  expect tab.count(css("g.wire.is-muted")) == 2 and not caption(tab).contains("A4")
}
