import ./controls { Controls }
import ./rig_helpers { at, play, tapped }
import ./sweet_spots { sweet_spots }

fn spelled(setup: Setup) -> Text { List.filled_by(6, i => setup.note(i, 0).name()).join(" ") }

test "a string sounds at the higher of its fret and the capo's, above its tuning" {
  frets: [Fret; 6] = [5, 1, 0, 0, 0, 0]
  expect spelled(Setup { frets }) == "A4 C4 G3 D3 A2 E2"
  expect spelled(Setup { frets, capo: 3 }) == "A4 D4 A♯3 F3 C3 G2"
  expect spelled(Setup { tuning: :dadgad, capo: 3 }) == "F4 C4 A♯3 F3 C3 F2"
  expect spelled(Setup { frets: [12; 6], capo: 12 }) == "E5 B4 G4 D4 A3 E3"
}

test "an E minor chord has the tape and the sound of the E minor tuning, sample for sample" {
  pickup = each(Pickup.all)
  (held, tuned) = (Setup { pickup, frets: [0, 0, 0, 2, 2, 0] }, Setup { pickup, tuning: :e_minor })
  expect sweet_spots(held, [false; 6], 7.0, 0.0) == sweet_spots(tuned, [false; 6], 7.0, 0.0)
  var chord = tapped(Controls { ..at(0.8), setup: held })
  var open = tapped(Controls { ..at(0.8), setup: tuned })
  expect play(edit chord, 1s) == play(edit open, 1s) and chord.reading() == open.reading()
}
