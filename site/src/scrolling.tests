import test_tabs { BrowserTab, css, wait }
import ./page_helpers { body_y, hook_y, levels, one_tap, picture, playing_aloud, ring_y, shown }
import ./page_helpers { x_at }

with test_tabs

const sliders: List<Text> = ["Distance", "Angle", "Gain", "Volume"]

// Where each slider's thumb is, and what it reads.
fn settings(tab: BrowserTab) -> List<Text> {
  sliders.map(slider => "{tab.value(slider)} is {shown(tab, slider)}")
}

fn on_a_phone() -> BrowserTab {
  tab = playing_aloud()
  tab.resize(390, 750)
  tab.type("Angle", "0")
  tab.click("Hold A4 at 0.80 m")
  tab.type("Volume", "20")
  wait(2s)
  tab
}

// Moves a finger to a point of the window. The masthead is the one thing that doesn't scroll.
fn move_to(tab: BrowserTab, x: F64, y: F64, finger: Int = 1) {
  top = tab.bounding_box(css(".masthead"))
  tab.finger_move(css(".masthead"), x - top.x, y - top.y, finger: finger)
}

test "a scroll that starts on a slider or its thumb leaves it as it was, all the way" {
  set_time_limit(120s)
  (slider, thumb) = each(("Volume", 0.2), ("Gain", 0.64), ("Distance", 0.21), ("Angle", 0.5))
  tab = on_a_phone()
  before = settings(tab)
  expect before == ["0.8 is 0.80 m", "0 is 0°, facing the amp", "7 is 7.0", "20 is 20%"]
  for (share, drift) in [(0.9, 0.0), (thumb, 20.0)] {
    tab.scroll_by(css(".masthead"), 0.0, 2000.0)
    tab.focus(slider)
    width = tab.bounding_box(slider).width
    tab.finger_down(slider, width * share, 8.0)
    expect settings(tab) == before
    box = tab.bounding_box(slider)
    for step in [0.2, 0.5, 1.0] {
      move_to(tab, box.x + width * share + drift * step, box.y + 8.0 + 150.0 * step)
      expect settings(tab) == before
    }

    tab.finger_up()
    wait(100ms)
    expect settings(tab) == before and tab.bounding_box(slider).y > box.y + 100.0
  }
}

// One of each kind of thing that a scroll can start on, with a point of it.
table Start | target: Str              | x: F64   | y: F64 {
  guitar    | picture                  | x_at(80) | body_y
  hook      | picture                  | x_at(80) | hook_y
  ring      | picture                  | x_at(80) | ring_y
  tape      | css(".mark:first-child") | 15.0     | 12.0
  fret      | "String 3 at fret 7"     | 15.0     | 12.0
  button    | "Tap"                    | 15.0     | 12.0
  slider    | "Volume"                 | 280.0    | 8.0
}

// A swipe's corners, in pixels across and up from where the finger landed.
table Swipe  | corners: [(F64, F64); 3] {
  drifting   | [(2.0, 8.0), (8.0, 30.0), (15.0, 60.0)]
  slanting   | [(8.0, 10.0), (24.0, 30.0), (45.0, 60.0)]
  bent_early | [(7.0, 0.0), (7.0, 30.0), (7.0, 60.0)]
  bent_later | [(-12.0, 1.0), (-12.0, 30.0), (-12.0, 60.0)]
  bent_last  | [(0.0, 30.0), (60.0, 30.0), (60.0, 60.0)]
}

test "wherever a touch starts and however it goes, it never both scrolls and changes anything" {
  set_time_limit(10m)
  swipe = each(Swipe.all)
  var tab = on_a_phone(), faults = List<Text>()
  for start in Start.all {
    (target, x, y) = (start.target, start.x, start.y)
    before = tab.screen()
    tab.scroll_by(css(".masthead"), 0.0, -2000.0)
    tab.finger_down(target, x, y)
    box = tab.bounding_box(target)
    scale = if target == picture { box.width / 960.0 } else { 1.0 }
    top = tab.bounding_box(css("main")).y
    var has_changed = tab.screen() != before
    for (across, up) in swipe.corners {
      move_to(tab, box.x + x * scale + across, box.y + y * scale - up)
      wait(50ms)
      if tab.screen() != before { has_changed = true }
    }

    tab.finger_up()
    if levels(tab) != one_tap or tab.screen() != before { has_changed = true }
    has_scrolled = tab.bounding_box(css("main")).y != top
    if has_scrolled and has_changed { faults.push("{start.name} did both") }

    // One that sets off sideways may be taken for a drag, and the others have to scroll.
    if not has_scrolled and swipe.corners[0].1 > 1.0 { faults.push("{start.name} didn't scroll") }

    if has_changed {
      tab.close()
      tab = on_a_phone()
    }
  }

  expect faults == []
}

test "a finger that joins a scroll on a slider doesn't set it" {
  set_time_limit(120s)
  tab = on_a_phone()
  before = settings(tab)
  tab.scroll_by(css(".masthead"), 0.0, 2000.0)
  tab.finger_down("Gain", 40.0, 8.0)
  tab.finger_move("Gain", 40.0, 48.0)
  top = tab.bounding_box("Volume").y
  tab.finger_down("Volume", 280.0, 8.0, finger: 2)
  expect settings(tab) == before
  tab.finger_move("Volume", 200.0, 48.0, finger: 2)
  tab.finger_up(finger: 2)
  tab.finger_up()
  expect settings(tab) == before and tab.bounding_box("Volume").y > top + 10.0
}
