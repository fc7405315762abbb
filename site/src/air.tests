// At this rate, sound travels one centimeter in each sample.
const rate = 34300

// The samples at which a click is heard, each with its pressure in hundredths.
fn echoes(edit air: Air) -> List<(Int, Int)> {
  var heard = List<(Int, Int)>()
  for i in 0..3000 {
    hundredths = (air.returning() * 100.0).round().to_int() else panic("the pressure is a number")
    if hundredths != 0 { heard.push((i, hundredths)) }
    air.send(if i == 0 { 1.0 } else { 0.0 })
  }

  heard
}

fn echoes_at(distance: Distance, degrees: F64) -> List<(Int, Int)> {
  var air = Air(Pose { distance, degrees }, rate)
  echoes(edit air)
}

test "a click comes back once, later and fainter from further off" {
  expect echoes_at(0.25, 0.0) == [(25, 160)]
  expect echoes_at(1.0, 0.0) == [(100, 100)]
  expect echoes_at(2.25, 0.0) == [(225, 62)]
}

test "a delay that falls between two samples is shared between them" {
  expect echoes_at(1.0025, 0.0) == [(100, 75), (101, 25)]
}

test "a turned guitar hears it twice, edge on not at all, and from behind upside down" {
  expect echoes_at(1.0, 30.0) == [(94, 43), (106, 43)]
  expect echoes_at(1.0, 90.0) == []
  expect echoes_at(1.0, 180.0) == [(100, -100)]
}

test "the delay follows the guitar when it moves" {
  var air = Air(Pose { distance: 2.0, degrees: 0.0 }, rate)
  air.move_guitar(Pose { distance: 1.0, degrees: 0.0 })
  for _ in 0..rate / 2 { air.send(0.0) }
  expect echoes(edit air) == [(100, 100)]
}

test "the longest path fits at the highest rate" {
  var air = Air(Pose { distance: farthest, degrees: 60.0 }, 96000)
  expect echoes(edit air).map(echo => echo.0) == [600, 601, 658, 659]
}
