fn spelled(tuning: Tuning) -> Text {
  List.filled_by(string_count, i => tuning.open_note(5 - i).name()).join(" ")
}

test "each tuning has the notes that a guitarist expects" {
  expect spelled(:standard) == "E2 A2 D3 G3 B3 E4"
  expect spelled(:open_g) == "D2 G2 D3 G3 B3 D4"
  expect spelled(:dadgad) == "D2 A2 D3 G3 A3 D4"
  expect spelled(:e_minor) == "E2 B2 E3 G3 B3 E4"
}

test "a pitch is named for the nearest note" {
  expect Note.nearest(440.0).name() == "A4"
  expect Note.nearest(255.0).name() == "C4"
  expect Note.nearest(734.0).name() == "F♯5"
  expect hertz_of(F64(Tuning.standard.open_note(5).number)).is_near(82.41, 0.01)
}
