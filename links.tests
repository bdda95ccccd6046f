fn targets(position: Position) -> List<Position> {
  List.filled_by(count(position), level => target(position, level))
}

expect targets(0).is_empty()
expect targets(1) == [0]
expect targets(7) == [6]
expect targets(8) == [7, 6, 4, 0]
expect targets(12) == [11, 10, 8]
expect count(1 << 62) == 63 and target(1 << 62, 62) == 0
expect targets(Int.max_value()) == [Int.max_value() - 1]

fn route(from: Position, goal: Position) -> List<Position> {
  var at = from, visited: List<Position> = [from]
  while at > goal {
    at = target(at, longest_toward(at, goal))
    visited.push(at)
  }

  visited
}

expect route(5, 5) == [5]
expect route(16, 0) == [16, 0]
expect route(15, 1) == [15, 14, 12, 8, 4, 2, 1]
expect route(Int.max_value(), 1).size == 125
