// What a silence leaves behind, and each way to ask for one.
import test_tabs { BrowserTab, becomes_true, wait }
import ./page_helpers { NoAudio, OtherHand, RealAudio, Stop, activities, all_still, body_y }
import ./page_helpers { hold_guitar, hushed_at, is_howling, levels, one_tap, opened, picture }
import ./page_helpers { playing_aloud, pull, rest, shown, start_x, stop, switched_on, was_tapped }
import ./player { Audio }

with test_tabs, Audio = NoAudio {}

test "one press of Silence stills every string, and a second press doesn't undo it" {
  tab = switched_on()
  expect becomes_true(1s, () => is_howling(tab))
  tab.click("Silence")
  expect activities(tab) == all_still
  tab.click("Silence")
  wait(2s)
  expect activities(tab) == all_still and tab.is_visible("Switch on")
}

test "hiding the tab silences it, and coming back doesn't start it again" {
  tab = switched_on()
  expect becomes_true(1s, () => is_howling(tab))
  tab.hide()
  tab.show()
  wait(1s)
  expect activities(tab) == all_still and tab.is_visible("Switch on")
}

test "Escape silences it, wherever the focus is and whatever else is held" {
  tab = switched_on()
  expect becomes_true(1s, () => is_howling(tab))
  tab.press_in(each("Gain", "Tap", "Mute string 2"), each("escape", "shift+escape"))
  expect not is_howling(tab) and tab.is_visible("Switch on")
}

test "a tap while it's silenced doesn't wake it" {
  set_time_limit(120s)
  tab = hushed_at("1.15")
  tab.click("Silence")
  pull(tab, start_x, body_y, 0.0)
  tab.pointer_up()
  expect not was_tapped(tab) and tab.is_visible("Switch on")
}

test "Silence takes a second finger while the first is holding the guitar" {
  tab = opened()
  tab.click("Switch on")
  hold_guitar(tab)
  tab.finger_down("Silence", 50.0, 20.0, finger: 2)
  tab.finger_up(finger: 2)
  expect tab.is_visible("Switch on")
}

type Press = mouse | finger | enter | space

// `slip` is how far a pointer slides before it's lifted.
fn press_silence(tab: BrowserTab, press: Press, slip: F64) {
  match press {
    :mouse => {
      tab.point_at("Silence", 50.0, 20.0)
      tab.pointer_down()
      tab.point_at("Silence", 50.0, 20.0 + slip)
      tab.pointer_up()
    }
    :finger => {
      tab.finger_down("Silence", 50.0, 20.0, finger: 2)
      tab.finger_move("Silence", 50.0, 20.0 + slip, finger: 2)
      tab.finger_up(finger: 2)
    }
    :enter | :space => tab.press_in("Silence", press.name)
  }
}

test "any press of Silence is enough, however hurried, and wherever the other hand is" {
  set_time_limit(120s)
  tab = opened()

  // The other hand is away, on the guitar, or resting on the wall.
  if each(none, some(start_x), some(900.0)) is some(x) { tab.finger_down(picture, x, body_y) }

  var missed = List<Text>()
  for press in Press.all {
    for slip in [0.0, 40.0] {
      tab.press("o")
      expect not tab.is_visible("Switch on")
      press_silence(tab, press, slip)
      if not tab.is_visible("Switch on") { missed.push("{press.name}, slipping {slip}") }
    }
  }

  expect missed == []
}

test "Silence acts as it's touched, and not again when that finger lifts"
    with Audio = RealAudio {} {
  tab = playing_aloud()
  rest(tab, each(OtherHand.away, :on_the_guitar))
  tab.finger_down("Silence", 15.0, 12.0, finger: 2)
  expect tab.is_visible("Switch on")
  tab.press("o")
  tab.finger_up(finger: 2)
  expect not tab.is_visible("Switch on")
}

// The page would look still even if the rig had never been told, so this switches it on again.
test "Silence, Escape and hiding the tab each leave nothing in the rig" with Audio = RealAudio {} {
  set_time_limit(120s)
  tab = playing_aloud()
  tab.click("Pluck string 3")
  expect levels(tab)[2] == 100
  stop(tab, each(Stop.button, :escape, :hiding))
  wait(1s)
  tab.show()
  tab.press("t")
  wait(1s)
  expect activities(tab) == all_still
  tab.click("Switch on")
  expect levels(tab) == one_tap
}

test "Silence counts even if it's switched on again before the rig has heard of it"
    with Audio = RealAudio {} {
  tab = playing_aloud()
  tab.click("Pluck string 3")
  expect levels(tab)[2] == 100
  tab.press("escape")
  tab.press("o")
  wait(100ms)
  expect levels(tab) == one_tap
}

test "a mute and a gain that are set along with Silence are kept, and nothing else is"
    with Audio = RealAudio {} {
  tab = playing_aloud()
  tab.click("Pluck string 3")
  expect levels(tab)[2] == 100
  tab.click("Mute string 4")
  tab.type("Gain", "11")
  tab.click("Silence")
  wait(100ms)
  tab.click("Switch on")
  expect levels(tab) == [16, 16, 16, 0, 16, 16] and activities(tab)[3] == "Muted"
  expect shown(tab, "Gain") == "11.0"
}
