fn targets(position: Position) -> List<Position> {
  List.filled_by(count(position), level => target(position, level))
}

expect targets(0).is_empty()
expect targets(1) == [0]
expect targets(7) == [6]
expect targets(8) == [7, 6, 4, 0]
expect targets(12) == [11, 10, 8]
expect count(1 << 62) == 63 and target(1 << 62, 62) == 0
expect targets(Int.max_value()) == [Int.max_value() - 1]

fn route(from: Position, goal: Position) -> List<Position> {
  var at = from, visited: List<Position> = [from]
  while at > goal {
    at = target(at, longest_toward(at, goal))
    visited.push(at)
  }

  visited
}

expect route(5, 5) == [5]
expect route(16, 0) == [16, 0]
expect route(15, 1) == [15, 14, 12, 8, 4, 2, 1]
expect route(Int.max_value(), 1).size == 125

expect targets_before(0, 12).is_empty()
expect targets_before(5, 7) == [4]
expect targets_before(7, 12) == [6, 4, 0]
expect targets_before(1 << 62, 1 << 62).size == 63
expect targets_before(Int.max_value(), Int.max_value()) == [Int.max_value() - 1]

test "a stretch's targets are just what its entries link to before it" {
  first = each(0..70) + each(0, (1 << 62) - 35, Int.max_value() - 140)
  var expected = List<Position>()
  for last in first..first + 70 {
    for to in targets(last) {
      if to < first and not expected.has(to) { expected.push(to) }
    }

    expect targets_before(first, last) == expected
  }
}
