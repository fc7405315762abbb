import test_tabs { BrowserTab, css, open_tab, wait }
import ./page_helpers { NoAudio, activities, all_still, body_y, caption, hushed_at, is_howling }
import ./page_helpers { lamp_level, levels, one_tap, picture, playing_aloud, row, shown, start_x }
import ./page_helpers { string_notes }
import ./player { Audio }

with test_tabs

// Follows the plucks that reach an audible rig. That never moves on, so each pluck leaves another
// 0.1125 in its string's last lamp, which is enough to count eight.
type Tally { tab: BrowserTab, counts: [Int; 6] = [0; 6] }

// The strings that have been plucked since the last call, by number, from 6 to 1.
fn Tally.news(edit self) -> List<Int> {
  var strings = List<Int>()
  for i in reverse 0..6 {
    count = (lamp_level(@tab, i + 1, 8) / 0.1125).round().to_int_clamped()
    for _ in @counts[i]..count { strings.push(i + 1) }
    @counts[i] = count
  }

  strings
}

// The plucks in each of the next few turns of the button's strum. The rig answers within 40 ms.
fn Tally.turns(edit self, count: Int) -> List<List<Int>> {
  var turns = List<List<Int>>()
  for _ in 0..count {
    wait(40ms)
    turns.push(@news())
    wait(20ms)
  }

  turns
}

test "Strum plucks from string 6 to string 1, 60 ms apart, and a held R does so once" {
  set_time_limit(120s)
  tab = playing_aloud()
  var tally = Tally { tab }
  tab.click("Strum")
  expect tally.turns(7) == [[6], [5], [4], [3], [2], [1], []]

  tab.key_down("r")
  for string in reverse 1..=6 {
    expect tally.turns(1) == [[string]]
    tab.key_repeat("r")
  }

  for _ in 0..16 {
    wait(100ms)
    tab.key_repeat("r")
  }

  tab.key_up("r")
  wait(400ms)
  expect tally.news() == []
}

test "a strum leaves each overtone just as six clicks do" {
  set_time_limit(120s)
  [clicked, strummed] = [false, true].map(is_strum => {
    tab = playing_aloud()
    if is_strum {
      tab.click("Strum")
    } else {
      for string in 1..=6 { tab.click("Pluck string {string}") }
    }

    wait(400ms)
    lamps = List.filled_by(48, i => lamp_level(tab, i / 8 + 1, i % 8 + 1))
    tab.close()
    lamps
  }) else panic("there are two")

  expect strummed == clicked and clicked[1] == 0.53
}

test "a second press starts over from string 6, and the first strum goes no further" {
  set_time_limit(120s)
  tab = playing_aloud()
  var tally = Tally { tab }
  is_by_key = each(true, false)
  if is_by_key { tab.press("r") } else { tab.click("Strum") }
  expect tally.turns(1) == [[6]]
  wait(40ms)
  expect tally.news() == [5]
  if is_by_key { tab.press("r") } else { tab.click("Strum") }
  expect tally.turns(7) == [[6], [5], [4], [3], [2], [1], []]
}

test "a string's turn passes in silence if it's muted just then" {
  set_time_limit(120s)
  tab = playing_aloud()
  var tally = Tally { tab }
  for key in ["6", "4", "3"] { tab.press(key) }
  wait(60ms)

  // String 6 is let go before the rig can have heard of its turn.
  for key in ["r", "6", "3", "2"] { tab.press(key) }
  expect tally.turns(7) == [[], [5], [], [3], [], [1], []]
}

test "a silence ends the button's strum, and one that's asked for during a silence never begins" {
  tab = playing_aloud()
  for key in each(["r", "escape", "o"], ["escape", "r", "o"]) { tab.press(key) }
  wait(1s)
  expect levels(tab) == one_tap
}

test "with no gain, a strum leaves six strings fading, and soon still" with Audio = NoAudio {} {
  set_time_limit(120s)
  tab = hushed_at("0.8")
  tab.click("Strum")
  for _ in 0..7 {
    wait(50ms)
    expect not is_howling(tab)
  }

  expect activities(tab) == List<Text>.filled(6, "Fading")
  for _ in 0..26 {
    wait(100ms)
    expect not is_howling(tab)
  }

  expect activities(tab) == all_still
}

// The note of each string that stirs in the next half second, in the order in which they do.
fn notes_stirred(tab: BrowserTab) -> Text {
  var stirred = List<Int>()
  for _ in 0..10 {
    wait(50ms)
    for i in 0..6 {
      if lamp_level(tab, i + 1, 1) > 0.5 and not stirred.has(i) { stirred.push(i) }
    }
  }

  notes = tab.texts(css(".lamp:first-child"))
  stirred.map(i => notes[i]).join(" ")
}

test "a strummed C chord sounds its five notes, and then C5 howls" with Audio = NoAudio {} {
  set_time_limit(120s)
  tab = hushed_at("0.61")
  for (string, fret) in [(2, 1), (4, 2), (5, 3)] { tab.click("String {string} at fret {fret}") }
  tab.click("Mute string 6")
  wait(100ms)
  tab.type("Gain", "7")
  tab.press("r")
  expect notes_stirred(tab) == "C3 E3 G3 C4 E4"
  wait(4500ms)
  expect caption(tab) == "C5 524 Hz" and activities(tab)[5] == "Muted"
  expect string_notes(tab) == "E4 C4 G3 E3 C3 E2"
    and tab.attribute("Fan", "aria-pressed") == "false"
}

test "R strums under a held Z, and the bar by itself stirs nothing" with Audio = NoAudio {} {
  set_time_limit(120s)
  tab = hushed_at("0.8")
  bar = "Whammy bar"
  tab.key_down("z")
  wait(1200ms)
  tab.press("r")
  expect notes_stirred(tab) == "E1 A1 D2 G2 B2 E3" and shown(tab, bar) == "−12.0 semitones"
  tab.key_up("z")
  wait(3s)

  width = tab.bounding_box(bar).width
  tab.point_at(bar, width * 12.5 / 15.0, 15.0)
  tab.pointer_down()
  for (x, bend) in [(width * 12.5 / 15.0, "0.0"), (0.0, "−12.0"), (width, "+2.0")] {
    tab.point_at(bar, x, 15.0)
    wait(100ms)
    expect activities(tab) == all_still and shown(tab, bar) == "{bend} semitones"
  }

  tab.pointer_up()
  wait(100ms)
  expect activities(tab) == all_still
}

fn Tally.latest(edit self) -> List<Int> {
  wait(40ms)
  @news()
}

type Pointer = mouse | finger

fn Pointer.down(self, tab: BrowserTab, string: Int) {
  if self == :finger { return tab.finger_down(row(string), 150.0, 17.0, finger: 2) }
  @move(tab, string)
  tab.pointer_down()
}

fn Pointer.move(self, tab: BrowserTab, string: Int, x: F64 = 150.0, y: F64 = 17.0) {
  match self {
    :mouse => tab.point_at(row(string), x, y)
    :finger => tab.finger_move(row(string), x, y, finger: 2)
  }
}

fn Pointer.up(self, tab: BrowserTab) {
  if self == :finger { tab.finger_up(finger: 2) } else { tab.pointer_up() }
}

test "a slow drag from string 5 to 2 and back to 4 plucks each as it arrives" {
  set_time_limit(120s)
  pointer = each(Pointer.mouse, :finger)
  tab = playing_aloud()
  var tally = Tally { tab }
  pointer.down(tab, 5)
  pointer.move(tab, 5, x: 200.0, y: 2.0)
  expect tally.latest() == []
  pointer.move(tab, 4, y: 31.0)
  expect tally.latest() == [5, 4]
  for string in [3, 2, 3, 4] {
    pointer.move(tab, string)
    expect tally.latest() == [string]
    pointer.move(tab, string, x: 100.0, y: 3.0)
    expect tally.latest() == []
  }

  pointer.up(tab)
  expect tally.latest() == [] and tally.counts == [0, 1, 2, 2, 1, 0]
}

test "one move from a muted string plucks all that aren't muted, and letting go ends it" {
  set_time_limit(120s)
  pointer = each(Pointer.mouse, :finger)
  tab = playing_aloud()
  var tally = Tally { tab }
  for key in ["6", "3"] { tab.press(key) }
  pointer.down(tab, 6)
  pointer.move(tab, 1)
  expect tally.latest() == [5, 4, 2, 1]
  pointer.up(tab)
  for string in 1..=6 { Pointer.mouse.move(tab, string) }
  expect tally.latest() == [] and tab.count(css(".mute[aria-pressed=true]")) == 2
}

test "a strum that ends where it began adds no pluck, and the next press of any kind counts once" {
  set_time_limit(120s)
  pointer = each(Pointer.mouse, :finger)
  tab = playing_aloud()
  var tally = Tally { tab }
  pointer.down(tab, 3)
  for string in [4, 3] { pointer.move(tab, string) }
  pointer.up(tab)
  expect tally.latest() == [4, 3, 3]
  tab.press_in("Pluck string 3", "enter")
  expect tally.latest() == [3]
  tab.tap("Pluck string 3")
  expect tally.latest() == [3]
  tab.click("Pluck string 3")
  expect tally.latest() == [3]
}

test "a press that reaches no other string plucks as it's let go, if it's still on its own" {
  set_time_limit(120s)
  pointer = each(Pointer.mouse, :finger)
  tab = playing_aloud()
  var tally = Tally { tab }
  for (x, y) in [(40.0, 17.0), (500.0, 17.0), (150.0, -40.0)] {
    pointer.down(tab, 1)
    pointer.move(tab, 1, x: x, y: y)
    pointer.up(tab)
  }

  pointer.down(tab, 1)
  pointer.move(tab, 1, y: -40.0)
  pointer.move(tab, 1, x: 200.0)
  expect tally.latest() == []
  pointer.up(tab)
  expect tally.latest() == [1]
}

test "a strum can swing beyond the strings and stray over the mutes, and it works nothing else" {
  set_time_limit(120s)
  pointer = each(Pointer.mouse, :finger)
  tab = playing_aloud()
  var tally = Tally { tab }
  tab.click("String 2 at fret 1")
  pointer.down(tab, 2)
  pointer.move(tab, 1, y: -60.0)  // This is on the bar.
  expect tally.latest() == [2, 1] and shown(tab, "Whammy bar") == "0.0 semitones"
  pointer.move(tab, 6, y: 45.0)
  expect tally.latest() == [6, 5, 4, 3, 2, 1]
  pointer.move(tab, 5, x: 40.0)
  pointer.up(tab)
  expect tally.latest() == [6, 5] and tab.count(css(".mute[aria-pressed=true]")) == 0
  expect string_notes(tab) == "E4 C4 G3 D3 A2 E2" and tab.attribute("Fan", "aria-pressed") == "true"
}

test "a strum goes on when the string that it began on is muted" {
  pointer = each(Pointer.mouse, :finger)
  tab = playing_aloud()
  var tally = Tally { tab }
  pointer.down(tab, 4)
  tab.press("4")
  for string in [3, 5] { pointer.move(tab, string) }
  expect tally.latest() == [5, 3]
}

test "a pointer that's held through a silence, or pressed during one, has to be pressed anew" {
  set_time_limit(120s)
  pointer = each(Pointer.mouse, :finger)
  tab = playing_aloud()
  pointer.down(tab, 4)
  pointer.move(tab, 3)
  for key in ["escape", "o"] { tab.press(key) }
  for string in [1, 4] { pointer.move(tab, string) }
  pointer.up(tab)
  wait(100ms)
  expect levels(tab) == one_tap

  tab.press("escape")
  pointer.down(tab, 4)
  tab.press("o")
  pointer.move(tab, 2)
  pointer.up(tab)
  wait(100ms)
  expect levels(tab) == one_tap
}

test "two fingers each make their own strum, and a third's press on the same string still counts" {
  set_time_limit(120s)
  tab = playing_aloud()
  var tally = Tally { tab }
  tab.finger_down(row(6), 100.0, 17.0, finger: 1)
  tab.finger_down(row(1), 150.0, 17.0, finger: 2)
  tab.finger_down(row(6), 200.0, 17.0, finger: 3)
  tab.finger_move(row(5), 100.0, 17.0, finger: 1)
  tab.finger_move(row(2), 150.0, 17.0, finger: 2)
  expect tally.latest() == [6, 5, 2, 1]
  tab.finger_up(finger: 2)
  tab.finger_move(row(6), 100.0, 17.0, finger: 1)
  tab.finger_up(finger: 1)
  expect tally.latest() == [6]
  tab.finger_up(finger: 3)
  expect tally.latest() == [6]
}

test "on a tablet, both kinds work while the other hand keeps the guitar or the bar" {
  set_time_limit(120s)
  tab = playing_aloud()
  tab.resize(768, 1024)
  var tally = Tally { tab }
  top = tab.bounding_box(row(1)).y
  half_way = tab.bounding_box("Whammy bar").width / 2.0
  (held, x, y, readout, expected) = each(
    (picture, start_x, body_y, ".ruler", "0.9"),
    ("Whammy bar", half_way + 70.0, 15.0, ".bend", "−5.0"),
  )
  tab.finger_down(held, x, y)
  if each(true, false) { tab.finger_move(held, x + 70.0, y) }
  Pointer.finger.down(tab, 6)
  Pointer.finger.move(tab, 1)
  Pointer.finger.up(tab)
  expect tally.latest() == [6, 5, 4, 3, 2, 1] and tab.bounding_box(row(1)).y == top
  tab.finger_down("Strum", 15.0, 12.0, finger: 2)
  tab.finger_up(finger: 2)
  expect tally.turns(6) == [[6], [5], [4], [3], [2], [1]]
  tab.finger_move(held, x - 70.0, y)
  wait(200ms)
  expect tab.texts(css(readout))[0].first_bytes(expected.size) == expected
}

test "on a phone a finger on a string strums, and only scrolls while the sound is off" {
  set_time_limit(120s)
  tab = playing_aloud()
  tab.resize(390, 640)
  var tally = Tally { tab }
  top = tab.bounding_box(row(1)).y
  Pointer.finger.down(tab, 3)
  Pointer.finger.move(tab, 1)
  tab.cancel_touch()
  expect tally.latest() == [3, 2, 1] and tab.bounding_box(row(1)).y == top
  tab.press("escape")
  Pointer.finger.down(tab, 3)
  Pointer.finger.move(tab, 1)
  expect tab.bounding_box(row(1)).y < top - 30.0
}

test "a finger that joins a scroll on a string neither strums nor plucks" {
  set_time_limit(120s)
  tab = playing_aloud()
  tab.resize(390, 640)
  tab.finger_down("Mute string 1", 15.0, 12.0)
  tab.finger_move("Mute string 1", 15.0, -30.0)
  top = tab.bounding_box(row(1)).y
  Pointer.finger.down(tab, 4)
  Pointer.finger.move(tab, 2)
  Pointer.finger.up(tab)
  expect tab.bounding_box(row(1)).y < top - 10.0 and levels(tab) == one_tap
}

test "nothing strums on a page that has never been switched on" {
  tab = open_tab("/")
  expect tab.is_disabled("Strum")
  tab.press("r")
  Pointer.mouse.down(tab, 6)
  Pointer.mouse.move(tab, 1)
  Pointer.mouse.up(tab)
  wait(100ms)
  expect levels(tab) == List.filled(6, 0) and tab.is_visible("Switch on")
  tab.click("Switch on")
  wait(500ms)
  expect levels(tab) == one_tap and tab.is_enabled("Strum")
}
