import test_tabs { css, wait }
import ./page_helpers { NoAudio, RealAudio, at_the_a4_tape, body_y, centimeters, hold_guitar }
import ./page_helpers { hook_y, hushed_at, levels, longest_step, opened, picture, playing_aloud }
import ./page_helpers { pull, ring_y, shown, start_x, tap_and_pluck, units, was_tapped }
import ./page_helpers { watch_guitar, x_at }
import ./player { Audio }

with test_tabs, Audio = NoAudio {}

test "the guitar stays where it's held, and swings back when it's let go" {
  tab = opened()
  pull(tab, start_x, body_y, 70.0)
  wait(1s)
  expect centimeters(tab) == 140 and shown(tab, "Distance") == "1.15 m"
  tab.pointer_up()
  wait(2300ms)
  expect centimeters(tab) == 99
}

test "a pull past the edge of the picture stops at the end of the rail" {
  tab = opened()
  pull(tab, start_x, body_y, 500.0)
  wait(1s)
  expect centimeters(tab) == 225 and shown(tab, "Distance") == "1.90 m"
}

test "a thrown guitar moves on smoothly from where the hand left it" {
  set_time_limit(5m)
  is_finger = each(false, true)
  (from, to, frames) = each((60, 180, 30), (60, 180, 15), (60, 180, 60), (180, 60, 30))
  tab = opened()
  tab.click("Fan")
  tab.type("Distance", "{F64(from) / 100.0}")
  wait(2s)
  tab.set_frame_rate(60)
  start = x_at(from)
  if is_finger { tab.finger_down(picture, start, body_y) } else { pull(tab, start, body_y, 0.0) }

  // Each of a finger's moves is made of eight, so it needs fewer.
  stride = if is_finger { 5 } else { 1 }
  for frame in stride..=frames by stride {
    wait(17ms * stride)
    x = x_at(from + (to - from) * frame / frames)
    if is_finger { tab.finger_move(picture, x, body_y) } else { tab.point_at(picture, x, body_y) }
  }

  if is_finger { tab.finger_up() } else { tab.pointer_up() }
  places = watch_guitar(tab, 7)
  way = if to > from { 1 } else { -1 }
  expect places.filter(place => (place - to) * way < -2) == [] and longest_step(places) <= 5
}

test "the hook slides, and the ring turns the guitar round to show its back" {
  tab = opened()
  pull(tab, start_x, ring_y, -100.0)
  tab.pointer_up()
  pull(tab, start_x, hook_y, -140.0)
  tab.pointer_up()
  expect tab.count(css(".guitar .wire")) == 6
  wait(1s)
  expect centimeters(tab) == 65 and shown(tab, "Angle") == "-105°, edge on"
  expect tab.count(css(".guitar .wire")) == 0
}

test "a press on the body is a tap, even with a shaky hand, but a drag isn't" {
  set_time_limit(120s)
  tab = hushed_at("1.15")
  pull(tab, start_x, ring_y, 0.0)
  tab.pointer_up()
  pull(tab, start_x, body_y, 30.0)
  tab.point_at(picture, start_x, body_y)
  tab.pointer_up()
  expect not was_tapped(tab)
  pull(tab, start_x, body_y, 2.0)
  tab.pointer_up()
  expect was_tapped(tab)
}

test "a touch that's interrupted lets go, and isn't a tap" {
  set_time_limit(120s)
  tab = hushed_at("1.15")
  tab.finger_down(picture, start_x, body_y)
  tab.cancel_touch()
  expect not was_tapped(tab)
  hold_guitar(tab)
  wait(1s)
  tab.cancel_touch()
  wait(2300ms)
  expect centimeters(tab) == 99
}

test "a second finger neither takes the guitar nor drops it" {
  tab = opened()
  hold_guitar(tab)
  tab.finger_down(picture, start_x, hook_y, finger: 2)
  tab.finger_up(finger: 2)
  wait(2s)
  expect centimeters(tab) == 140
}

test "pulling the guitar straight down isn't a tap" {
  set_time_limit(120s)
  tab = hushed_at("1.15")
  tab.point_at(picture, start_x, body_y)
  tab.pointer_down()
  tab.point_at(picture, start_x, 440.0)
  tab.pointer_up()
  expect not was_tapped(tab)
}

test "whichever way the hand moves, a press is a tap only if it hardly moved" {
  set_time_limit(120s)
  tab = hushed_at("1.15")
  var mistaken = List<Text>()
  for pixels in [8.0, 3.0] {
    for degrees in 0..360 by 45 {
      angle = F64(degrees).to_radians()
      tab.point_at(picture, start_x, body_y)
      tab.pointer_down()
      tab.point_at(picture, start_x + pixels * angle.cos(), body_y + pixels * angle.sin())
      tab.point_at(picture, start_x, body_y)
      tab.pointer_up()
      is_tapped = was_tapped(tab)
      if is_tapped != (pixels < 5.0) { mistaken.push("{pixels} pixels at {degrees}°") }
      if is_tapped { wait(500ms) }  // This lets the strings fade.
    }
  }

  expect mistaken == []
}

test "a hook that's sent off during a hold outlasts a tremble, and a drag reins it in"
    with Audio = RealAudio {} {
  set_time_limit(120s)
  tab = at_the_a4_tape()
  pull(tab, x_at(80), body_y, units(tab, 20.0))
  tab.point_at(picture, x_at(80), body_y)
  for _ in 0..30 { tab.press("d") }
  wait(500ms)
  expect shown(tab, "Distance") == "1.40 m" and centimeters(tab) == 80
  tab.point_at(picture, x_at(80) + units(tab, 3.0), body_y)
  wait(500ms)
  expect shown(tab, "Distance") == "1.40 m" and centimeters(tab) == 80
  tab.point_at(picture, x_at(80) + units(tab, 20.0), body_y)
  wait(500ms)
  held = 0.8 + units(tab, 20.0) / 280.0
  expect centimeters(tab) == (held * 100.0).round().to_int_clamped()
  expect shown(tab, "Distance") == "{(held + 0.35).to_fixed(2)} m" and levels(tab) == tap_and_pluck
}

test "on a phone, a finger that slips 3 pixels taps the guitar, and one that slips 7 doesn't"
    with Audio = RealAudio {} {
  set_time_limit(120s)
  (pixels, level) = each((3.0, 32), (7.0, 16))
  tab = playing_aloud()
  tab.resize(390, 750)
  tab.finger_down(picture, start_x, body_y)
  tab.finger_move(picture, start_x + units(tab, pixels), body_y)
  tab.finger_up()
  expect levels(tab) == List.filled(6, level)
}
