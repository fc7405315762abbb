// What the body passes on of a steady pressure, once it has settled.
fn settled(pressure: Pressure) -> F64 {
  var body = Body(8000)
  for _ in 0..4000 { _ = body.pass_on(pressure) }
  body.pass_on(pressure)
}

test "the body passes on all of a faint sound, and only its capacity of a loud one" {
  expect settled(0.001).is_near(0.001, 1e-6)
  expect settled(-2.0).is_near(-0.15, 0.001)
}
