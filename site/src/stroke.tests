// Strings are given by their numbers here, so 0 is above them all and 7 is below.
fn plucks(pressed: Int, moves: [Int]) -> List<Int> {
  var stroke = Stroke(pressed - 1), strings = List<Int>()
  for number in moves {
    for string in stroke.move_to(number - 1) { strings.push(string + 1) }
  }

  strings
}

test plucks {
  5, [5, 4, 4, 3, 2, 3, 4] => [5, 4, 3, 2, 3, 4]
  6, [1]                   => [6, 5, 4, 3, 2, 1]
  3, [3, 3]                => []
  3, [4, 3]                => [3, 4, 3]
  2, [0, 0, 2]             => [2, 1, 1, 2]
  5, [7, 0]                => [5, 6, 6, 5, 4, 3, 2, 1]
  1, [0, 1, 0]             => []
  6, [7, 5]                => [6, 5]
}

test "a quick stroke plucks what it would if it went a row at a time" (
  pressed: StringIndex,
  rows: List<Row>,
) {
  var at: Int = pressed, slowly = List<Int>()
  for row in rows {
    while at != row {
      at += if row > at { 1 } else { -1 }
      if at is not 0..=5 or (slowly.is_empty() and at == pressed) { continue }
      if slowly.is_empty() { slowly.push(pressed + 1) }
      slowly.push(at + 1)
    }
  }

  expect plucks(pressed + 1, rows.map(row => row + 1)) == slowly
}
