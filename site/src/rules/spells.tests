// The hours at which explanations begin, if the readings start at `start` and the air is moved at
// those hours. All are counted from the handover.
fn beginnings(readings: [F64], moved: [Int], start: Int = 0) -> List<Int> {
  changes = moved.map(hours => Change { hour: handover + hours, control: :air, value: 20 })
  to_explain(List.filled(handover + start, 8.0) + readings, changes)
    .map(entry => entry.first - handover)
}

fn with_lull(hours: Size) -> List<F64> { [35.0, 35.0] + List.filled(hours, 30.0) + [35.0] }

test "water that clouds again is explained again after six clear hours, but not after five" {
  expect beginnings(with_lull(6), [3]) == [0, 8] and beginnings(with_lull(5), [3]) == [0]
}

test "her move counts from the hour when the last explanation began, up to the hour before this" {
  expect [1, 2, 9, 10].map(hour => beginnings(with_lull(6), [hour], start: 2))
    == [[2], [2, 10], [2, 10], [2]]
}

test "a move of Sam's doesn't count" {
  expect beginnings(with_lull(6), [-1], start: -2) == [-2]
  expect beginnings(with_lull(6), [0], start: -2) == [-2, 6]
}

test "one move earns one explanation, and the three days count from that" {
  readings = with_lull(6) + with_lull(6) + List.filled(70, 35.0)
  expect beginnings(readings, [3]) == [0, 8, 80] and beginnings(readings, [3, 8]) == [0, 8, 17]
  expect find(readings).size == 1
}
