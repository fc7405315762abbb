import test_tabs { BrowserTab, becomes_true, css, open_tab, wait }
import ./page_helpers { NoAudio, RealAudio, Stop, at_the_a4_tape, body_y, caption, centimeters }
import ./page_helpers { hanging_still_at, levels, longest_step, marks, middle, one_tap, opened }
import ./page_helpers { picture, playing_aloud, pull, shown, start_x, stop, switched_on }
import ./page_helpers { tap_and_pluck, watch_guitar, x_at }
import ./player { Audio }

with test_tabs, Audio = NoAudio {}

test "README.md's first howl works as it's shown" {
  tab = switched_on()
  wait(each(0s, 3s))
  tab.click(marks(tab).first_where(mark => mark.starts_with("Hold A4")) else panic("there's an A4"))
  wait(2s)
  expect caption(tab) == "A4 440 Hz" and tab.attribute("Fan", "aria-pressed") == "false"
}

test "a mark stops the fan and the swinging, and holds its note" {
  tab = switched_on()
  tab.click("Swing")
  wait(1s)
  tab.click(css(".mark:first-child"))
  wait(3s)
  expect tab.name_of(css(".mark[aria-current=true]")) == "Hold D5 at 0.56 m"
  expect tab.attribute("Fan", "aria-pressed") == "false" and shown(tab, "Distance") == "0.56 m"
  expect caption(tab) == "D5 588 Hz" and centimeters(tab) == 56
}

// At this mark, an E4 that has already begun would go on.
test "a mark gets its note even when the last howl would hang on" {
  tab = hanging_still_at("1.05")
  tab.type("Angle", "15")
  tab.click("Neck")
  wait(4s)
  expect caption(tab).starts_with("E4")
  tab.click("Hold D5 at 1.20 m")
  wait(3s)
  expect caption(tab) == "D5 588 Hz"
}

test "Silence on the way to a mark is still silence" {
  tab = switched_on()
  tab.click(css(".mark:first-child"))
  tab.click("Silence")
  wait(2s)
  expect tab.is_visible("Switch on") and tab.count(css(".sound")) == 0
}

test "the marks follow the mutes, the angle and the gain" {
  tab = open_tab("/")
  expect tab.texts(css(".mark")).has("A4")
  tab.click("Mute string 4")
  tab.click("Mute string 5")
  expect tab.count(css(".mark")) > 0 and not tab.texts(css(".mark")).has("A4")
  tab.type("Angle", "90")
  expect tab.count(css(".mark")) == 0
  tab.type("Angle", "0")
  tab.type("Gain", "1")
  expect tab.count(css(".mark")) == 0
}

test "a mark lies under the place where it takes the guitar" {
  tab = opened()
  mark = css(".mark:last-child")
  tab.click(mark)
  wait(2s)
  expect middle(tab.bounding_box(mark)).is_near(middle(tab.bounding_box(css(".hook"))), 2.0)
}

test "the marks hold still during a bend, and one whose note is being bent doesn't strike it again" {
  set_time_limit(120s)
  tab = hanging_still_at("0.8")
  at_rest = marks(tab)
  tab.key_down("z")
  wait(100ms)
  tab.key_down("x")
  wait(500ms)
  expect caption(tab).starts_with("G♯4") and marks(tab) == at_rest
  tab.click("Hold A4 at 0.80 m")
  for _ in 0..25 {
    wait(50ms)
    expect caption(tab).starts_with("G♯4") and caption(tab).ends_with("Hz")
    expect tab.count(css(".string.is-fading")) == 0
  }
}

// One finger drags the guitar a little, brings it back to 0.80 m and stays still.
fn holding_a4() -> BrowserTab {
  tab = hanging_still_at("0.8")
  tab.resize(1180, 820)
  tab.finger_down(picture, x_at(80), body_y)
  for x in [x_at(80) + 30.0, x_at(80)] { tab.finger_move(picture, x, body_y) }
  wait(500ms)
  tab
}

fn howls_on(tab: BrowserTab, time: Duration) {
  for _ in 0..time.ms() / 100 {
    wait(100ms)
    expect caption(tab) == "A4 440 Hz" and centimeters(tab) == 80
    expect tab.count(css(".string.is-fading")) == 0
  }
}

// Where the guitar is just before the first finger lifts, and in the frames after.
fn lift(tab: BrowserTab) -> List<Int> {
  tab.set_frame_rate(60)
  wait(100ms)
  var places: List<Int> = [centimeters(tab)]
  tab.finger_up()
  places.append(watch_guitar(tab, 20))
  tab.set_frame_rate(20)
  places
}

test "a tape waits for the hand that's holding the guitar, and then takes it to its note" {
  set_time_limit(120s)
  tab = holding_a4()
  tab.finger_down("Hold D5 at 1.79 m", 12.0, 8.0, finger: 2)
  tab.finger_up(finger: 2)
  howls_on(tab, 3s)
  places = lift(tab)
  expect places[0] == 80 and longest_step(places) <= 15
  expect becomes_true(4500ms, () => caption(tab) == "D5 588 Hz" and centimeters(tab) == 179)
}

test "so does the Distance slider, which strikes nothing" {
  set_time_limit(120s)
  tab = holding_a4()
  tab.finger_down("Distance", tab.bounding_box("Distance").width - 4.0, 12.0, finger: 2)
  tab.finger_up(finger: 2)
  expect shown(tab, "Distance") == "1.90 m"
  howls_on(tab, 1s)

  // With no gain, only a strike can stir the strings.
  tab.type("Gain", "0")
  expect becomes_true(4s, () => caption(tab).starts_with("Hush"))
  places = lift(tab)
  expect places[0] == 80 and longest_step(places) <= 16 and places[20] > 145
  for _ in 0..12 {
    expect caption(tab).starts_with("Hush")
    wait(100ms)
  }
}

test "a tape that was clicked before a silence strikes nothing after it" with Audio = RealAudio {} {
  tab = playing_aloud()
  tab.click(css(".mark:first-child"))
  tab.press("escape")
  tab.press("o")
  tab.click("Pluck string 3")
  wait(1s)
  expect levels(tab) == tap_and_pluck
}

type Detour = stop(Stop) | key(Text) | drag

test "a tape's tap comes only if nothing has called its journey off" with Audio = RealAudio {} {
  set_time_limit(120s)
  detour: Detour? = each(
    none,
    some(Detour.stop(:button)),
    some(Detour.stop(:hiding)),
    some(Detour.key("s")),
    some(Detour.key("f")),
    some(Detour.key("d")),
    some(Detour.drag),
  )
  tab = playing_aloud()
  tab.click(css(".mark:nth-child(5)"))  // This one is nearly under the guitar.
  match detour {
    none => {}
    some(:stop(how)) => {
      stop(tab, how)
      tab.show()
      tab.click("Switch on")
    }
    some(:key(key)) => tab.press(key)
    some(:drag) => {
      pull(tab, start_x, body_y, 70.0)
      tab.pointer_up()
    }
  }

  tab.click("Pluck string 3")
  wait(1s)
  expect levels(tab) == if detour is none { one_tap } else { tap_and_pluck }
}

type Meanwhile = nothing | tremble | drag | silence | another_tape | take_hold_again

test "a tape strikes nothing while the guitar is held, and then goes as if it were pressed anew"
    with Audio = RealAudio {} {
  set_time_limit(5m)
  meanwhile = each(Meanwhile.all)
  tab = playing_aloud()
  pull(tab, start_x, body_y, 20.0)
  tab.press_in("Hold D5 at 0.56 m", "enter")
  wait(500ms)
  match meanwhile {
    :nothing | :take_hold_again => {}
    :tremble => for by in [22.0, 18.0, 20.0] { tab.point_at(picture, start_x + by, body_y) }
    :drag => for by in [40.0, 20.0] { tab.point_at(picture, start_x + by, body_y) }
    :silence => for key in ["escape", "o"] { tab.press(key) }
    :another_tape => tab.press_in(css(".mark:last-child"), "enter")
  }

  // A tape would stop this pluck.
  tab.press_in("Pluck string 3", "enter")
  wait(1200ms)
  expect levels(tab) == tap_and_pluck and centimeters(tab) == 122
  tab.pointer_up()
  if meanwhile == :take_hold_again {
    tab.pointer_down()
    tab.point_at(picture, start_x + 40.0, body_y)
  }

  wait(750ms)
  expect levels(tab) == tap_and_pluck
  wait(150ms)
  (expected, hook) = match meanwhile {
    :nothing | :tremble => (one_tap, "0.56 m")
    :another_tape => (one_tap, "1.79 m")
    :silence => (tap_and_pluck, "0.56 m")
    :drag => (tap_and_pluck, "1.15 m")
    :take_hold_again => (tap_and_pluck, "{(F64(centimeters(tab)) / 100.0 - 0.35).to_fixed(2)} m")
  }

  expect levels(tab) == expected and shown(tab, "Distance") == hook
}

// Where the guitar is after each tenth of a second.
fn places_over(tab: BrowserTab, time: Duration) -> List<Int> {
  var places = List<Int>()
  for _ in 0..time.ms() / 100 {
    wait(100ms)
    places.push(centimeters(tab))
  }

  places
}

test "the fan takes the guitar off its tape until it stops, and only Swing frees it"
    with Audio = RealAudio {} {
  set_time_limit(120s)
  tab = at_the_a4_tape()
  lit = css(".mark[aria-current=true]")
  tab.click("Fan")
  expect tab.count(lit) == 0 and places_over(tab, 4s).any(place => place > 100)
  tab.click("Fan")
  expect tab.name_of(lit) == "Hold A4 at 0.80 m"
  wait(2s)
  expect centimeters(tab) == 80 and places_over(tab, 500ms) == List.filled(5, 80)
  tab.click("Swing")
  wait(2s)
  swing = places_over(tab, 4s).sorted()
  expect swing[swing.size - 1] - swing[0] > 20 and levels(tab) == tap_and_pluck
}
