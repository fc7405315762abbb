import test_tabs { BrowserTab, becomes_true, css, open_tab, wait }
import ./page_helpers { NoAudio, body_y, caption, centimeters, hanging_still_at, longest_step }
import ./page_helpers { marks, middle, opened, picture, shown, switched_on, watch_guitar, x_at }
import ./player { Audio }

with test_tabs, Audio = NoAudio {}

test "a mark stops the fan and the swinging, and holds its note" {
  tab = switched_on()
  tab.click("Swing")
  wait(1s)
  tab.click(css(".mark:first-child"))
  wait(3s)
  expect tab.name_of(css(".mark[aria-current=true]")) == "Hold D5 at 0.56 m"
  expect tab.attribute("Fan", "aria-pressed") == "false" and shown(tab, "Distance") == "0.56 m"
  expect caption(tab) == "D5 588 Hz" and centimeters(tab) == 56
}

// At this mark, an E4 that has already begun would go on.
test "a mark gets its note even when the last howl would hang on" {
  tab = hanging_still_at("1.05")
  tab.type("Angle", "15")
  tab.click("Neck")
  wait(4s)
  expect caption(tab).starts_with("E4")
  tab.click("Hold D5 at 1.20 m")
  wait(3s)
  expect caption(tab) == "D5 588 Hz"
}

test "Silence on the way to a mark is still silence" {
  tab = switched_on()
  tab.click(css(".mark:first-child"))
  tab.click("Silence")
  wait(2s)
  expect tab.is_visible("Switch on") and tab.count(css(".sound")) == 0
}

test "the marks follow the mutes, the angle and the gain" {
  tab = open_tab("/")
  expect tab.texts(css(".mark")).has("A4")
  tab.click("Mute string 4")
  tab.click("Mute string 5")
  expect tab.count(css(".mark")) > 0 and not tab.texts(css(".mark")).has("A4")
  tab.type("Angle", "90")
  expect tab.count(css(".mark")) == 0
  tab.type("Angle", "0")
  tab.type("Gain", "1")
  expect tab.count(css(".mark")) == 0
}

test "a mark lies under the place where it takes the guitar" {
  tab = opened()
  mark = css(".mark:last-child")
  tab.click(mark)
  wait(2s)
  expect middle(tab.bounding_box(mark)).is_near(middle(tab.bounding_box(css(".hook"))), 2.0)
}

test "the marks hold still during a bend, and one whose note is being bent doesn't strike it again" {
  set_time_limit(120s)
  tab = hanging_still_at("0.8")
  at_rest = marks(tab)
  tab.key_down("z")
  wait(100ms)
  tab.key_down("x")
  wait(500ms)
  expect caption(tab).starts_with("G♯4") and marks(tab) == at_rest
  tab.click("Hold A4 at 0.80 m")
  for _ in 0..25 {
    wait(50ms)
    expect caption(tab).starts_with("G♯4") and caption(tab).ends_with("Hz")
    expect tab.count(css(".string.is-fading")) == 0
  }
}

// One finger drags the guitar a little, brings it back to 0.80 m and stays still.
fn holding_a4() -> BrowserTab {
  tab = hanging_still_at("0.8")
  tab.resize(1180, 820)
  tab.finger_down(picture, x_at(80), body_y)
  for x in [x_at(80) + 30.0, x_at(80)] { tab.finger_move(picture, x, body_y) }
  wait(500ms)
  tab
}

fn howls_on(tab: BrowserTab, time: Duration) {
  for _ in 0..time.ms() / 100 {
    wait(100ms)
    expect caption(tab) == "A4 440 Hz" and centimeters(tab) == 80
    expect tab.count(css(".string.is-fading")) == 0
  }
}

// Where the guitar is just before the first finger lifts, and in the frames after.
fn lift(tab: BrowserTab) -> List<Int> {
  tab.set_frame_rate(60)
  wait(100ms)
  var places: List<Int> = [centimeters(tab)]
  tab.finger_up()
  places.append(watch_guitar(tab, 20))
  tab.set_frame_rate(20)
  places
}

test "a tape waits for the hand that's holding the guitar, and then takes it to its note" {
  set_time_limit(120s)
  tab = holding_a4()
  tab.finger_down("Hold D5 at 1.79 m", 12.0, 8.0, finger: 2)
  tab.finger_up(finger: 2)
  howls_on(tab, 3s)
  places = lift(tab)
  expect places[0] == 80 and longest_step(places) <= 15
  expect becomes_true(4500ms, () => caption(tab) == "D5 588 Hz" and centimeters(tab) == 179)
}

test "so does the Distance slider, which strikes nothing" {
  set_time_limit(120s)
  tab = holding_a4()
  tab.finger_down("Distance", tab.bounding_box("Distance").width - 4.0, 12.0, finger: 2)
  tab.finger_up(finger: 2)
  expect shown(tab, "Distance") == "1.90 m"
  howls_on(tab, 1s)

  // With no gain, only a strike can stir the strings.
  tab.type("Gain", "0")
  expect becomes_true(4s, () => caption(tab).starts_with("Hush"))
  places = lift(tab)
  expect places[0] == 80 and longest_step(places) <= 16 and places[20] > 145
  for _ in 0..12 {
    expect caption(tab).starts_with("Hush")
    wait(100ms)
  }
}
