import ./controls { Controls }
import ./pitch { Tuning }
import ./rig_helpers { at, howl_after, play, tapped }
import ./setup { Pickup }

const none_muted = [false; 6]

// Walks the real rig from each mark to the next, starting the strings afresh as the page does, and
// lists the marks where it howls another note.
fn wrong_marks(controls: Controls) -> List<Text> {
  degrees = controls.pose.degrees
  spots = sweet_spots(controls.setup, controls.muted, controls.gain, degrees)
  expect spots.size >= 3

  var rig = tapped(controls), wrong = List<Text>()
  for spot in spots {
    rig.follow(Controls { ..controls, pose: Pose { distance: spot.hook, degrees } }, [])
    _ = play(edit rig, 200ms)
    rig.follow(Controls { ..controls, pose: Pose { distance: spot.hook, degrees } }, [:palm, :tap])
    (heard, _) = howl_after(edit rig, 4s).cut(' ')
    if heard != spot.note.name() { wrong.push("{heard} for {spot.note.name()} at {spot.hook}") }
  }

  wrong
}

test "every mark is right, for each tuning and pickup" {
  set_time_limit(120s)
  setup = Setup { tuning: each(Tuning.all), pickup: each(Pickup.all) }
  expect wrong_marks(Controls { ..at(1.0, degrees: 15.0), setup }) == []
}

test "every mark is right at other angles, and with strings muted" {
  set_time_limit(120s)
  muted = each(none_muted, [true, false, false, true, false, false])
  expect wrong_marks(Controls { ..at(1.0, degrees: each(-50.0, 180.0)), gain: 10.0, muted }) == []
}

test "nothing is marked where nothing can howl" {
  expect sweet_spots(Setup {}, [true; 6], 11.0, 0.0) == []
  expect sweet_spots(Setup {}, none_muted, 1.0, 0.0) == []
  expect sweet_spots(Setup {}, none_muted, 11.0, 90.0) == []
}

test "every mark is right with a chord held, or a capo on" {
  set_time_limit(120s)
  setup = each(
    Setup { frets: [0, 1, 0, 2, 3, 0] },
    Setup { frets: [1, 1, 2, 3, 3, 1] },
    Setup { capo: 3 },
    Setup { tuning: :dadgad, frets: [9, 0, 0, 0, 0, 0], capo: 7 },
  )
  expect wrong_marks(Controls { ..at(1.0), setup }) == []
}

// At 1.52 m, E5 and A5 grow at nearly the same rate, and either can hold the other off. This walk
// gets there so abruptly that A5 wins, and a tap from rest gives E5.
test "with the capo at 12, every mark is right but for one near tie" {
  set_time_limit(120s)
  setup = Setup { capo: 12 }
  expect wrong_marks(Controls { ..at(1.0), setup }) == ["A5 for E5 at 1.52"]
  var rig = tapped(Controls { ..at(1.52), setup })
  expect howl_after(edit rig, 4s).starts_with("E5 ")
}
