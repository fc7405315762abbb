fn at_80_centimeters() -> Hanging { Hanging { hook: 0.8, hook_now: 0.8 } }

// The distance in each frame, for this many seconds.
fn watch(edit hanging: Hanging, seconds: Int, has_power: Bool = false) -> List<F64> {
  var distances = List<F64>()
  for _ in 0..seconds * 50 {
    hanging.advance(0.02, has_power)
    distances.push(hanging.pose().distance)
  }

  distances
}

fn spread(distances: [F64]) -> F64 { (distances.max() else 0.0) - (distances.min() else 0.0) }

test "pulled aside and let go, it swings past its hook and comes to rest under it" {
  var hanging = at_80_centimeters()
  hanging.hold(1.1)
  expect watch(edit hanging, 2).all(distance => distance.is_near(1.1, 1e-9))
  hanging.let_go()
  expect 0.55 < (watch(edit hanging, 3).min() else 0.0) < 0.65
  _ = watch(edit hanging, 30)
  expect hanging.pose().distance.is_near(0.8, 0.002)
}

test "a long pull drags the hook, as far as the rail goes" {
  var hanging = at_80_centimeters()
  hanging.hold(1.6)
  expect hanging.hook.is_near(1.25, 1e-9)
  hanging.hold(99.0)
  expect hanging.hook == 1.9
  hanging.hold(-99.0)
  expect hanging.hook.is_near(0.6, 1e-9)
}

test "a throw carries on the way that the hand was going" {
  var hanging = at_80_centimeters()
  for i in 1..=10 {
    hanging.hold(0.8 + F64(i) * 0.01)
    hanging.advance(0.02, false)
  }

  hanging.let_go()
  expect (watch(edit hanging, 1).max() else 0.0) > 1.05
}

test "the fan keeps it swaying, but only with power" {
  var hanging = at_80_centimeters()
  expect spread(watch(edit hanging, 20)) == 0.0
  _ = watch(edit hanging, 60, has_power: true)
  expect 0.4 < spread(watch(edit hanging, 30, has_power: true)) < 0.7
}

test "parking stops a swing within two seconds, and a shove starts one again" {
  var hanging = at_80_centimeters()
  hanging.shove()
  _ = watch(edit hanging, 1, has_power: true)
  hanging.park(1.5)
  _ = watch(edit hanging, 2, has_power: true)
  expect hanging.pose().distance.is_near(1.5, 0.002) and hanging.pose().degrees.is_near(15.0, 0.1)
  hanging.shove()
  expect spread(watch(edit hanging, 5, has_power: true)) > 0.35
}

type Move = hold(i16) | let_go | shove | park(Bool) | fan | frame(u8)

fn handle(edit hanging: Hanging, moves: [Move]) {
  for move in moves {
    match move {
      :hold(centimeters) => hanging.hold(F64(centimeters) / 100.0)
      :let_go => hanging.let_go()
      :shove => hanging.shove()
      :park(is_near) => hanging.park(if is_near { rail_start } else { rail_end })
      :fan => hanging.is_fan_on = true
      :frame(length) => hanging.advance((F64(length) + 1.0) / 2560.0, true)
    }

    expect nearest <= hanging.pose().distance <= farthest
  }
}

test "however it's handled, it settles under its hook once it's left alone" (moves: List<Move>) {
  var hanging = at_80_centimeters()
  handle(edit hanging, moves)
  hanging.let_go()
  _ = watch(edit hanging, 40)
  expect hanging.pose().distance.is_near(hanging.hook, 0.002)
}

// The furthest that it goes in any frame of the tenth of a second after it's let go from `hand`.
fn longest_step_from(edit hanging: Hanging, hand: F64) -> F64 {
  hanging.let_go()
  var last = hand, longest = 0.0
  for _ in 0..6 {
    hanging.advance(1.0 / 60.0, true)
    longest = max(longest, (hanging.pose().distance - last).abs())
    last = hanging.pose().distance
  }

  longest
}

test "however it's thrown, it leaves the hand at under a meter a second" (
  before: List<Move>,
  from: u8,
  to: u8,
  frames: u8,
  is_let_go_between_frames: Bool,
) {
  var hanging = at_80_centimeters()
  handle(edit hanging, before)
  (start, end, steps) = (0.25 + F64(from) / 128.0, 0.25 + F64(to) / 128.0, 1 + frames % 64)
  for step in 0..=steps {
    hanging.hold(start + (end - start) * F64(step) / F64(steps))
    if step < steps or not is_let_go_between_frames { hanging.advance(1.0 / 60.0, true) }
  }

  expect longest_step_from(edit hanging, end) < 1.0 / 60.0
}

// A glide goes a seventh of the way in its first frame, and the swing may add a little.
test "wherever its hook is sent while it's held, it stays, and then glides there" (
  before: List<Move>,
  at: u8,
  hook: Hook,
  is_parked: Bool,
  seconds: u8,
) {
  var hanging = at_80_centimeters()
  handle(edit hanging, before)
  hand = 0.25 + F64(at) / 128.0
  hanging.hold(hand)
  way = (hook - hanging.hook).abs()
  if is_parked { hanging.park(hook) } else { hanging.hook = hook }
  expect watch(edit hanging, seconds % 3).all(distance => distance.is_near(hand, 1e-9))
  expect longest_step_from(edit hanging, hand) < way / 7.0 + 1.0 / 60.0
}

test "parked while it's held, it then travels just as if it had been parked as it was let go" (
  before: List<Move>,
  at: u8,
  hook: Hook,
) {
  var early = at_80_centimeters()
  handle(edit early, before)
  early.hold(0.25 + F64(at) / 128.0)
  var late = copy early
  early.park(hook)
  expect watch(edit early, 1) == watch(edit late, 1)
  early.let_go()
  late.let_go()
  late.park(hook)
  expect watch(edit early, 2) == watch(edit late, 2)
}

fn is_parking_after(moves: [Move]) -> Bool {
  var hanging = at_80_centimeters()
  handle(edit hanging, moves)
  hanging.is_parking_at(rail_start)
}

test is_parking_after {
  [:park(true)]                                 => true
  [:hold(90), :park(true)]                      => false
  [:hold(90), :park(true), :frame(40), :let_go] => true
  [:hold(90), :park(true), :hold(95), :let_go]  => false
  [:hold(90), :park(true), :shove, :let_go]     => false
  [:park(true), :hold(60), :let_go]             => false
  [:park(true), :shove]                         => false
  [:park(true), :fan]                           => false
  [:park(true), :park(false)]                   => false
}
