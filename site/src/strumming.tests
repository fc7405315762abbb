import test_tabs { BrowserTab, css, open_tab, wait }
import ./player { Audio }
import ./visiting { NoAudio, activities, caption, hanging_still_at, is_howling, lamp_level, levels }
import ./visiting { one_tap, playing_aloud, shown, string_notes }

with test_tabs

const all_still: List<Text> = List.filled(6, "Still")

// Follows the plucks that reach an audible rig. That never moves on, so each pluck leaves another
// 0.1125 in its string's last lamp, which is enough to count eight.
type Tally { tab: BrowserTab, counts: [Int; 6] = [0; 6] }

// The strings that have been plucked since the last call, by number, from 6 to 1.
fn Tally.news(edit self) -> List<Int> {
  var strings = List<Int>()
  for i in reverse 0..6 {
    count = (lamp_level(@tab, i + 1, 8) / 0.1125).round().to_int_clamped()
    for _ in @counts[i]..count { strings.push(i + 1) }
    @counts[i] = count
  }

  strings
}

// The plucks in each of the next few turns of the button's strum. The rig answers within 40 ms.
fn Tally.turns(edit self, count: Int) -> List<List<Int>> {
  var turns = List<List<Int>>()
  for _ in 0..count {
    wait(40ms)
    turns.push(@news())
    wait(20ms)
  }

  turns
}

fn at_rest(meters: Str) -> BrowserTab {
  tab = hanging_still_at(meters)
  tab.type("Gain", "0")
  wait(2s)
  expect activities(tab) == all_still
  tab
}

test "Strum plucks from string 6 to string 1, 60 ms apart, and a held R does so once" {
  set_time_limit(120s)
  tab = playing_aloud()
  var tally = Tally { tab }
  tab.click("Strum")
  expect tally.turns(7) == [[6], [5], [4], [3], [2], [1], []]

  tab.key_down("r")
  for string in reverse 1..=6 {
    expect tally.turns(1) == [[string]]
    tab.key_repeat("r")
  }

  for _ in 0..16 {
    wait(100ms)
    tab.key_repeat("r")
  }

  tab.key_up("r")
  wait(400ms)
  expect tally.news() == []
}

test "a strum leaves each overtone just as six clicks do" {
  set_time_limit(120s)
  [clicked, strummed] = [false, true].map(is_strum => {
    tab = playing_aloud()
    if is_strum {
      tab.click("Strum")
    } else {
      for string in 1..=6 { tab.click("Pluck string {string}") }
    }

    wait(400ms)
    lamps = List.filled_by(48, i => lamp_level(tab, i / 8 + 1, i % 8 + 1))
    tab.close()
    lamps
  }) else panic("there are two")

  expect strummed == clicked and clicked[1] == 0.53
}

test "a second press starts over from string 6, and the first strum goes no further" {
  set_time_limit(120s)
  tab = playing_aloud()
  var tally = Tally { tab }
  is_by_key = each(true, false)
  if is_by_key { tab.press("r") } else { tab.click("Strum") }
  expect tally.turns(1) == [[6]]
  wait(40ms)
  expect tally.news() == [5]
  if is_by_key { tab.press("r") } else { tab.click("Strum") }
  expect tally.turns(7) == [[6], [5], [4], [3], [2], [1], []]
}

test "a string's turn passes in silence if it's muted just then" {
  set_time_limit(120s)
  tab = playing_aloud()
  var tally = Tally { tab }
  for key in ["6", "4", "3"] { tab.press(key) }
  wait(60ms)

  // String 6 is let go before the rig can have heard of its turn.
  for key in ["r", "6", "3", "2"] { tab.press(key) }
  expect tally.turns(7) == [[], [5], [], [3], [], [1], []]
}

test "a silence ends the button's strum, and one that's asked for during a silence never begins" {
  tab = playing_aloud()
  for key in each(["r", "escape", "o"], ["escape", "r", "o"]) { tab.press(key) }
  wait(1s)
  expect levels(tab) == one_tap
}

test "with no gain, a strum leaves six strings fading, and soon still" with Audio = NoAudio {} {
  set_time_limit(120s)
  tab = at_rest("0.8")
  tab.click("Strum")
  for _ in 0..7 {
    wait(50ms)
    expect not is_howling(tab)
  }

  expect activities(tab) == List<Text>.filled(6, "Fading")
  for _ in 0..26 {
    wait(100ms)
    expect not is_howling(tab)
  }

  expect activities(tab) == all_still
}

// The note of each string that stirs in the next half second, in the order in which they do.
fn notes_stirred(tab: BrowserTab) -> Text {
  var stirred = List<Int>()
  for _ in 0..10 {
    wait(50ms)
    for i in 0..6 {
      if lamp_level(tab, i + 1, 1) > 0.5 and not stirred.has(i) { stirred.push(i) }
    }
  }

  notes = tab.texts(css(".lamp:first-child"))
  stirred.map(i => notes[i]).join(" ")
}

test "a strummed C chord sounds its five notes, and then C5 howls" with Audio = NoAudio {} {
  set_time_limit(120s)
  tab = at_rest("0.61")
  for (string, fret) in [(2, 1), (4, 2), (5, 3)] { tab.click("String {string} at fret {fret}") }
  tab.click("Mute string 6")
  wait(100ms)
  tab.type("Gain", "7")
  tab.press("r")
  expect notes_stirred(tab) == "C3 E3 G3 C4 E4"
  wait(4500ms)
  expect caption(tab) == "C5 524 Hz" and activities(tab)[5] == "Muted"
  expect string_notes(tab) == "E4 C4 G3 E3 C3 E2"
    and tab.attribute("Fan", "aria-pressed") == "false"
}

test "R strums under a held Z, and the bar by itself stirs nothing" with Audio = NoAudio {} {
  set_time_limit(120s)
  tab = at_rest("0.8")
  bar = "Whammy bar"
  tab.key_down("z")
  wait(1200ms)
  tab.press("r")
  expect notes_stirred(tab) == "E1 A1 D2 G2 B2 E3" and shown(tab, bar) == "−12.0 semitones"
  tab.key_up("z")
  wait(3s)

  width = tab.bounding_box(bar).width
  tab.point_at(bar, width * 12.5 / 15.0, 15.0)
  tab.pointer_down()
  for (x, bend) in [(width * 12.5 / 15.0, "0.0"), (0.0, "−12.0"), (width, "+2.0")] {
    tab.point_at(bar, x, 15.0)
    wait(100ms)
    expect activities(tab) == all_still and shown(tab, bar) == "{bend} semitones"
  }

  tab.pointer_up()
  wait(100ms)
  expect activities(tab) == all_still
}

test "nothing strums on a page that has never been switched on" {
  tab = open_tab("/")
  expect tab.is_disabled("Strum")
  tab.press("r")
  wait(100ms)
  expect levels(tab) == List.filled(6, 0) and tab.is_visible("Switch on")
  tab.click("Switch on")
  wait(500ms)
  expect levels(tab) == one_tap and tab.is_enabled("Strum")
}
