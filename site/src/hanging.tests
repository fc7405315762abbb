fn at_80_centimeters() -> Hanging { Hanging { hook: 0.8, hook_now: 0.8 } }

// The distance in each frame, for this many seconds.
fn watch(edit hanging: Hanging, seconds: Int, has_power: Bool = false) -> List<F64> {
  var distances = List<F64>()
  for _ in 0..seconds * 50 {
    hanging.advance(0.02, has_power)
    distances.push(hanging.pose().distance)
  }

  distances
}

fn spread(distances: [F64]) -> F64 { (distances.max() else 0.0) - (distances.min() else 0.0) }

test "pulled aside and let go, it swings past its hook and comes to rest under it" {
  var hanging = at_80_centimeters()
  hanging.hold(1.1)
  expect watch(edit hanging, 2).all(distance => distance.is_near(1.1, 1e-9))
  hanging.let_go()
  expect 0.55 < (watch(edit hanging, 3).min() else 0.0) < 0.65
  _ = watch(edit hanging, 30)
  expect hanging.pose().distance.is_near(0.8, 0.002)
}

test "a long pull drags the hook, as far as the rail goes" {
  var hanging = at_80_centimeters()
  hanging.hold(1.6)
  expect hanging.hook.is_near(1.25, 1e-9)
  hanging.hold(99.0)
  expect hanging.hook == 1.9
  hanging.hold(-99.0)
  expect hanging.hook.is_near(0.6, 1e-9)
}

test "a throw carries on the way that the hand was going" {
  var hanging = at_80_centimeters()
  for i in 1..=10 {
    hanging.hold(0.8 + F64(i) * 0.01)
    hanging.advance(0.02, false)
  }

  hanging.let_go()
  expect (watch(edit hanging, 1).max() else 0.0) > 1.05
}

test "the fan keeps it swaying, but only with power" {
  var hanging = at_80_centimeters()
  expect spread(watch(edit hanging, 20)) == 0.0
  _ = watch(edit hanging, 60, has_power: true)
  expect 0.4 < spread(watch(edit hanging, 30, has_power: true)) < 0.7
}

test "parking stops a swing within two seconds, and a shove starts one again" {
  var hanging = at_80_centimeters()
  hanging.shove()
  _ = watch(edit hanging, 1, has_power: true)
  hanging.park(1.5)
  _ = watch(edit hanging, 2, has_power: true)
  expect hanging.pose().distance.is_near(1.5, 0.002) and hanging.pose().degrees.is_near(15.0, 0.1)
  hanging.shove()
  expect spread(watch(edit hanging, 5, has_power: true)) > 0.35
}

type Move = hold(i16) | let_go | shove | park(Bool) | fan | frame(u8)

test "however it's handled, it settles under its hook once it's left alone" (moves: List<Move>) {
  var hanging = at_80_centimeters()
  for move in moves {
    match move {
      :hold(centimeters) => hanging.hold(F64(centimeters) / 100.0)
      :let_go => hanging.let_go()
      :shove => hanging.shove()
      :park(is_near) => hanging.park(if is_near { rail_start } else { rail_end })
      :fan => hanging.is_fan_on = true
      :frame(length) => hanging.advance((F64(length) + 1.0) / 2560.0, true)
    }

    expect nearest <= hanging.pose().distance <= farthest
  }

  hanging.let_go()
  _ = watch(edit hanging, 40)
  expect hanging.pose().distance.is_near(hanging.hook, 0.002)
}
