// Which strings a pointer passes as it's dragged across them.
import ./pitch { StringIndex, string_count }

// A string's row. -1 is all that's above the strings, and 6 is all that's below them.
pub type Row = Int where -1 <= it <= string_count

// Until it's a strum it's only a press, and `row` is the string that was pressed.
pub type Stroke { pub readonly row: Row, pub readonly is_strum: Bool = false }
  claim @is_strum or 0 <= @row < string_count

pub fn Stroke.new(pressed: StringIndex) -> Stroke {
  claim result.row == pressed and not result.is_strum

  Stroke { row: pressed }
}

// Whether a pointer that goes from one row to another arrives at this string.
spec fn arrives_at(string: Int, from: Row, to: Row) -> Bool {
  from < string <= to or to <= string < from
}

// Returns the strings to pluck, in order.
pub fn Stroke.move_to(edit self, row: Row) -> List<StringIndex> {
  spec from = old @row
  spec begins = not old @is_strum
    and any string in 0..string_count { arrives_at(string, from, row) }
  claim @is_strum == (old @is_strum or begins) and @row == if @is_strum { row } else { from }

  // It's each string that it arrives at and, as the strum begins, the one that was pressed.
  claim every string in 0..string_count {
    result.has(string) == (arrives_at(string, from, row) or (begins and string == from))
  }

  // Each is the next one along, so none comes twice or out of turn.
  claim every i in 1..result.size {
    result[i] == result[i - 1] + if row > from { 1 } else { -1 }
  }

  // The harm: a pointer that stays on its string makes no sound.
  claim if row == from { result.is_empty() }

  if not @is_strum and row.clamp(0, string_count - 1) == @row { return [] }
  var strings = List<StringIndex>()
  for string in max(min(@row, row), 0)..=min(max(@row, row), string_count - 1) {
    if string != @row or not @is_strum { strings.push(string) }
  }

  if row < @row { strings.reverse() }
  self = Stroke { row, is_strum: true }
  strings
}
