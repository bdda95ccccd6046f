// The arithmetic of back-links: which entries an entry links to, and the way back from one entry
// to another. Nothing here depends on hashes or storage.

// An entry's place in a log. The first entry is at 0.
pub type Position = Int where it >= 0

// An entry's link at level k goes back 2^k positions.
pub type Level = Int where 0 <= it <= 62

// Returns how many links the entry at this position has.
pub fn count(position: Position) -> Size {
  claim result <= 63

  // A number has at least k trailing zero bits exactly when 2^k divides it.
  claim every level in 0..63 {
    (level < result) == (position > 0 and position % (1 << level) == 0)
  }

  if position == 0 { 0 } else { position.trailing_zeros() + 1 }
}

// Returns the position that one of an entry's links goes to.
pub fn target(position: Position, level: Level) -> Position {
  proved require level < count(position)
  claim result < position

  position - (1 << level)
}

// Returns the level of the longest link of `from` that doesn't go past `goal`.
pub fn longest_toward(from: Position, goal: Position) -> Level {
  proved require goal < from
  claim result < count(from) and target(from, result) >= goal
  claim hop_budget(target(from, result), goal) < hop_budget(from, goal)

  zeros = from.trailing_zeros()
  width = (from - goal).bit_width()
  level = min(zeros, width - 1)
  spec next = target(from, level)
  prove (next - goal).bit_width() <= width by bits
  prove next.trailing_zeros() >= level

  // The budget shrinks in one of two ways. An entry's longest link gains a trailing zero bit.
  prove if level == zeros { next.trailing_zeros() > zeros } by bits

  // Any other takes the top bit off the distance. This step is only here for the reader.
  prove if level == width - 1 { (next - goal).bit_width() < width } by bits
  level
}

// Returns the positions before `first` that the entries from `first` to `last` link to, nearest
// first. Links never cross, so they're all on the way back from `first - 1` by longest links.
pub fn targets_before(first: Position, last: Position) -> List<Position> {
  claim never panics
  claim terminates
  claim result.size <= 64
  claim every position in result { position < first }
  claim every from in first..=last {
    every level in 0..count(from) {
      target(from, level) >= first or result.has(target(from, level))
    }
  }

  if first == 0 { return [] }

  var position: Position = first - 1
  var found: List<Position> = [position]
  while position > 0 {
    decreases position

    // Each position has more links than the one before it, and none has more than 63.
    invariant position == 0 or count(position) >= found.size
    invariant every from in first..=last {
      every level in 0..count(from) {
        not position <= target(from, level) < first or found.has(target(from, level))
      }
    }

    // The first entry whose links jump over this one is as far ahead as its own links reach back.
    reach = 1 << position.trailing_zeros()
    prove position - reach == farthest(position)
    prove every from in first..=last {
      every level in 0..count(from) {
        if target(from, level) < position {
          from - position >= reach and target(from, level) <= farthest(position)
        }
      }
    } by {
      if target(from, level) < position { jumps_over(from, level, position) }
    }

    if reach > last - position { break }
    position -= reach
    found.push(position)
  }

  found
}

// At most this many hops lead from `from` back to `goal`. Each hop either gains a trailing zero
// bit, until the position has as many as the distance has bits, or takes the top bit off the
// distance.
pub spec fn hop_budget(from: Position, goal: Position) -> Int {
  claim result >= 0
  claim if goal <= from { result <= 2 * ceil_log2(from - goal + 1) }

  if from <= goal { return 0 }
  width = (from - goal).bit_width()
  width + max(0, width - from.trailing_zeros())
}

// ⌈log2(n)⌉, which is the least k for which 2^k is n or more.
pub spec fn ceil_log2(n: Int) -> Int {
  require 1 <= n <= 1 << 63
  claim 0 <= result <= 63 and n <= 1 << result
  claim result == 0 or n > 1 << (result - 1)

  (n - 1).bit_width()
}

// Where an entry's longest link goes. Unless that's entry 0, it has more links than this one.
pub spec fn farthest(from: Position) -> Position {
  require from > 0
  claim is_link(from, result) and result < from
  claim every level in 0..count(from) { target(from, level) >= result }
  claim result == 0 or count(result) > count(from)

  zeros = from.trailing_zeros()
  next = target(from, zeros)
  prove next == 0 or next.trailing_zeros() > zeros by bits
  next
}

pub spec fn is_link(from: Position, to: Position) -> Bool {
  any level in 0..count(from) { to == from - (1 << level) }
}

// A link that starts between the two ends of another doesn't reach past the lower one.
pub proof fn links_never_cross(top: Position, bottom: Position, from: Position, to: Position) {
  require is_link(top, bottom), is_link(from, to), bottom < from < top
  claim to >= bottom

  prove every long in 0..count(top) {
    every short in 0..count(from) {
      if bottom == top - (1 << long) { from - (1 << short) >= bottom }
    }
  } by {
    if bottom == top - (1 << long) { levels_nest(top, long, from, short) }
  }
}

// A link that jumps over an entry has at least that entry's longest step on each side of it.
proof fn jumps_over(from: Position, level: Level, over: Position) {
  require level < count(from), target(from, level) < over < from
  claim from - over >= 1 << over.trailing_zeros() and target(from, level) <= farthest(over)

  zeros = over.trailing_zeros()
  levels_nest(from, level, over, zeros)
  prove zeros < level
  prove from % (1 << zeros) == 0 by bits
  multiples_are_apart(from, over, 0, zeros)
}

proof fn levels_nest(top: Position, long: Level, from: Position, short: Level) {
  require long < count(top), short < count(from)
  require top - (1 << long) < from < top
  claim from - (1 << short) >= top - (1 << long)

  prove top % (1 << long) == 0 and from % (1 << short) == 0

  if short >= long {
    // This can't happen, since no multiple of the long step lies strictly between its two ends.
    prove from % (1 << long) == 0 by bits
  } else {
    multiples_are_apart(from, top, 1 << long, short)
  }
}

proof fn multiples_are_apart(from: Position, top: Position, step: Position, level: Level) {
  require from % (1 << level) == 0, top % (1 << level) == 0, step % (1 << level) == 0
  require top - step < from
  claim from - (1 << level) >= top - step
}
