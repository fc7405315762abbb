import test_tabs { BrowserTab, css, open_tab, wait }
import ./player { Audio }
import ./visiting { NoAudio, shown }

with test_tabs, Audio = NoAudio {}

const sliders: List<Text> = ["Distance", "Angle", "Gain", "Volume"]

// Where each slider's thumb is, and what it reads.
fn settings(tab: BrowserTab) -> List<Text> {
  sliders.map(slider => "{tab.value(slider)} is {shown(tab, slider)}")
}

fn on_a_phone() -> BrowserTab {
  tab = open_tab("/")
  tab.set_frame_rate(20)
  tab.resize(390, 750)
  tab.type("Angle", "0")
  tab.click("Hold A4 at 0.80 m")
  tab.type("Volume", "20")
  tab
}

test "a scroll that starts on a slider or its thumb leaves it as it was, all the way" {
  set_time_limit(120s)
  (slider, thumb) = each(("Volume", 0.2), ("Gain", 0.64), ("Distance", 0.21), ("Angle", 0.5))
  tab = on_a_phone()
  before = settings(tab)
  expect before == ["0.8 is 0.80 m", "0 is 0°, facing the amp", "7 is 7.0", "20 is 20%"]
  for (share, drift) in [(0.9, 0.0), (thumb, 20.0)] {
    tab.focus(slider)
    box = tab.bounding_box(slider)
    tab.finger_down(slider, box.width * share, 8.0)
    expect settings(tab) == before

    // The masthead doesn't scroll, so the finger's way is measured from that.
    top = tab.bounding_box(css(".masthead"))
    (x, y) = (box.x + box.width * share - top.x, box.y + 8.0 - top.y)
    for step in [0.2, 0.5, 1.0] {
      tab.finger_move(css(".masthead"), x + drift * step, y + 150.0 * step)
      expect settings(tab) == before
    }

    tab.finger_up()
    wait(100ms)
    expect settings(tab) == before and tab.bounding_box(slider).y > box.y + 100.0
  }
}
