// The sound takes a moment to load here, and a test's clock stands still between its steps. So all
// that's done straight after switching on is done while it loads.
import test_tabs { BrowserTab, css, wait }
import ./page_helpers { activities, body_y, caption, levels, one_tap, picture, playing_aloud, row }
import ./page_helpers { shown, start_x, string_notes, switched_on }

with test_tabs

type Play = tap_key | strum_key | tap_button | strum_button | body | string | stroke | off_and_on

// These go by where things are, since a step can't aim at a button that's disabled.
fn play(tab: BrowserTab, what: Play) {
  (target, x, y) = match what {
    :tap_key => return tab.press("t")
    :strum_key => return tab.press("r")
    :off_and_on => {
      for key in ["escape", "o"] { tab.press(key) }
      return
    }
    :tap_button => (css(".actions"), 20.0, 20.0)
    :strum_button => (css(".actions"), 90.0, 20.0)
    :body => (picture, start_x, body_y)
    :string | :stroke => (row(6), 150.0, 17.0)
  }

  tab.point_at(target, x, y)
  tab.pointer_down()
  if what == :stroke { tab.point_at(row(1), x, y) }
  tab.pointer_up()
}

test "whatever is played while the sound loads, it starts with one tap, and can then be played" {
  set_time_limit(5m)
  var faults = List<Text>()
  for what in Play.all {
    tab = switched_on()
    for _ in 0..2 { play(tab, what) }
    wait(400ms)
    if levels(tab) != one_tap { faults.push("{what.name} was saved up") }
    play(tab, what)
    if levels(tab) == one_tap and what != :off_and_on { faults.push("{what.name} stayed dead") }
    tab.close()
  }

  expect faults == []
}

test "it says that it's loading, with Tap, Strum and the strings disabled, and keeps the settings" {
  tab = switched_on()
  dead = ["Tap", "Strum", "Pluck string 1"]
  expect caption(tab) == "Wait The sound is loading." and dead.all(it => tab.is_disabled(it))
  for button in ["Mute string 4", "DADGAD"] { tab.click(button) }
  tab.type("Volume", "20")
  wait(100ms)
  expect not caption(tab).contains("loading") and dead.all(it => tab.is_enabled(it))
  expect levels(tab) == [16, 16, 16, 0, 16, 16] and shown(tab, "Volume") == "20%"
  expect string_notes(tab) == "D4 A3 G3 D3 A2 D2"
}

test "Silence while it loads leaves it off, and it then starts with one tap" {
  tab = switched_on()
  tab.click("Mute string 4")
  tab.press("escape")
  wait(500ms)
  expect tab.is_visible("Switch on") and levels(tab) == List.filled(6, 0)
  tab.click("Switch on")
  expect levels(tab) == [16, 16, 16, 0, 16, 16] and activities(tab)[3] == "Muted"
}

test "a pointer that lands on the strings while it loads has to be pressed anew" {
  tab = switched_on()
  tab.point_at(row(6), 150.0, 17.0)
  tab.pointer_down()
  wait(100ms)
  tab.point_at(row(1), 150.0, 17.0)
  tab.pointer_up()
  expect levels(tab) == one_tap
}

// test/loading.mjs has this after a slow load.
test "once it has loaded, it starts again with one tap, and never says that it's loading" {
  tab = playing_aloud()
  tab.press("escape")
  wait(500ms)
  always(
    () => not caption(tab).contains("loading"),
    () => {
      tab.click("Switch on")
      wait(200ms)
    },
  )

  expect levels(tab) == one_tap
}
