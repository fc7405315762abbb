fn after(edit bar: Bar, milliseconds: Int) -> F64 {
  for _ in 0..milliseconds / 10 { bar.advance(0.01) }
  bar.bend.round_to(6)
}

test "a key moves it 12 semitones a second as far as its stop, and two keys hold it still" {
  var bar = Bar()
  bar.press_key("z", :down)
  bar.press_key("left", :down)
  expect after(edit bar, 500) == -6.0
  bar.release_key("left")
  bar.press_key("x", :up)
  expect after(edit bar, 500) == -6.0
  bar.release_key("z")
  expect after(edit bar, 250) == -3.0 and after(edit bar, 1000) == 2.0
  bar.release_key("x")
  bar.press_key("z", :down)
  expect after(edit bar, 2000) == -12.0
}

test "it follows just the first pointer, and the keys wait until that lets go" {
  var bar = Bar()
  bar.grab(1, 0.25, true)
  expect bar.bend == 0.0
  bar.drag(1, -2.75)
  bar.grab(2, -9.0, false)
  bar.drag(2, -10.0)
  bar.release(2)
  bar.press_key("z", :down)
  expect after(edit bar, 500) == -3.0
  bar.release(1)
  bar.drag(1, 1.0)
  expect after(edit bar, 250) == -6.0
  bar.grab(2, 40.0, false)
  expect after(edit bar, 250) == 2.0
}

test "let go, it's exactly at rest in a tenth of a second and a frame" (bend: Bend) {
  var bar = Bar()
  bar.press_key("x", :up)
  bar.grab(1, bend, false)
  bar.let_go()
  bar.drag(1, -5.0)
  expect bar.bend == bend
  _ = after(edit bar, 110)
  expect bar == Bar()
}
