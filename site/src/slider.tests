import test_tabs { BrowserTab, css, open_tab, wait }
import ./page_helpers { OtherHand, body_y, centimeters, opened, picture, playing_aloud, rest }
import ./page_helpers { shown, x_at }

with test_tabs

fn along(tab: BrowserTab, slider: Str, share: F64) -> F64 { tab.bounding_box(slider).width * share }

fn tap_at(tab: BrowserTab, slider: Str, share: F64) {
  tab.finger_down(slider, along(tab, slider, share), 12.0, finger: 2)
  tab.finger_up(finger: 2)
}

test "a finger taps a slider or drags along it, wherever the other hand is, and nothing scrolls" {
  set_time_limit(120s)
  hand = each(OtherHand.away, :on_the_guitar, :on_the_wall, :on_a_button, :on_gain)
  tab = opened()
  if hand == :away { tab.resize(390, 750) } else { tab.resize(1180, 820) }
  rest(tab, hand)
  tab.hover("Volume")  // This brings it into view.
  top = tab.bounding_box(css("main")).y
  tap_at(tab, "Volume", 0.5)
  expect shown(tab, "Volume") == "50%" and tab.value("Volume") == "50"
  tab.finger_down("Volume", along(tab, "Volume", 0.5), 12.0, finger: 2)
  tab.finger_move("Volume", along(tab, "Volume", 0.25), 12.0, finger: 2)
  expect 22 <= (tab.value("Volume").to_int() else 0) <= 27
  expect shown(tab, "Volume") == "{tab.value("Volume")}%"

  // Once it's dragging, it may stray from the slider.
  tab.finger_move("Volume", -10.0, -150.0, finger: 2)
  tab.finger_up(finger: 2)
  expect shown(tab, "Volume") == "0%" and tab.value("Volume") == "0" and shown(tab, "Gain") == "7.0"
  expect tab.bounding_box(css("main")).y == top
  if hand == :on_the_guitar {
    tab.finger_move(picture, x_at(90), body_y)
    wait(200ms)
    expect centimeters(tab) == 90
  }
}

test "a finger's tap sets each slider to what a click there does" {
  set_time_limit(120s)
  tab = open_tab("/")
  for slider in ["Distance", "Angle", "Gain", "Volume"] {
    [clicked, tapped] = [false, true].map(is_finger => [0.01, 0.8, 0.3, 0.99].map(share => {
      // A mouse is always at a whole pixel.
      left = tab.bounding_box(slider).x
      x = (left + along(tab, slider, share)).round() - left
      if is_finger {
        tab.finger_down(slider, x, 12.0)
        tab.finger_up()
      } else {
        tab.point_at(slider, x, 12.0)
        tab.pointer_down()
        tab.pointer_up()
      }

      shown(tab, slider)
    })) else panic("there are two")

    expect tapped == clicked and Set.of(clicked).size == 4
  }
}

test "a touch that's interrupted sets nothing, and the keys work after it" {
  tab = open_tab("/")
  tab.type("Volume", "20")
  tab.finger_down("Volume", along(tab, "Volume", 0.9), 12.0)
  tab.cancel_touch()
  tab.press_in("Volume", "right")
  expect shown(tab, "Volume") == "21%" and tab.value("Volume") == "21"
}

test "once the page is still, the finger that scrolled it doesn't stop another from tapping" {
  tab = open_tab("/")
  tab.resize(390, 750)
  tab.scroll_by(css(".masthead"), 0.0, 2000.0)
  tab.finger_down("Gain", 40.0, 8.0)
  tab.finger_move("Gain", 40.0, 48.0)
  tap_at(tab, "Volume", 0.5)
  tab.finger_up()
  expect shown(tab, "Volume") == "50%" and shown(tab, "Gain") == "7.0"
}

test "after any kind of touch, the thumb follows the other controls and the mouse" {
  set_time_limit(120s)
  tab = opened()
  tab.resize(390, 750)
  for (across, down) in [(0.0, 0.0), (-80.0, 0.0), (0.0, -80.0)] {
    tab.type("Distance", "1")
    tab.finger_down("Distance", 280.0, 12.0)
    tab.finger_move("Distance", 280.0 + across, 12.0 + down)
    tab.finger_up()
    before = tab.value("Distance").to_float() else panic("it's a distance")
    expect (before == 1.0) == (down != 0.0)
    tab.press("d")
    expect tab.value("Distance").to_float()?.is_near(before + 0.02, 1e-9) == true
    tab.click("Distance")
    expect shown(tab, "Distance") == "1.20 m"
  }
}

test "on a phone, a finger that slips 7 pixels down still taps it, and one that slips 12 doesn't" {
  set_time_limit(120s)
  (pixels, volume) = each((7.0, "50%"), (12.0, "20%"))
  tab = playing_aloud()
  tab.resize(390, 750)
  tab.type("Volume", "20")
  box = tab.bounding_box("Volume")
  tab.finger_down("Volume", box.width / 2.0, box.height / 2.0)
  tab.finger_move("Volume", box.width / 2.0, box.height / 2.0 + pixels)
  tab.finger_up()
  expect shown(tab, "Volume") == volume
}
