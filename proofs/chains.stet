// The lemmas behind the laws in proved.stet.

part of proved

proof fn hash_fixes_header(a: Header, b: Header, hash: Hash) {
  require a.has_hash(hash), b.has_hash(hash), not collide(a, b)
  claim a == b

  header.hashed_bytes_are_distinct(a, b)
}

// Each header is the log's own, because the one before it is, and so carries its real hash.
proof fn is_genuine(log: SkipLog, chain: [Header], earlier: Int, later: Int, at: Int) {
  require log.hash(later) is some(trusted) and is_valid(chain, earlier, trusted)
  require every shown in chain {
    every position in 0..log.size() {
      log.header(position) is some(real) and not collide(shown, real)
    }
  }

  require 0 <= at < chain.size
  decreases at
  claim log.header(chain[at].position) == chain[at]
  claim at > 0 or chain[at].position == later

  if at > 0 {
    is_genuine(log, chain, earlier, later, at - 1)
    prove verifier.is_hop(chain[at - 1], chain[at])
  }

  position = if at == 0 { later } else { chain[at].position }
  prove log.hash(position) is some(hash) and chain[at].has_hash(hash)
  if log.header(position) is some(real) and log.hash(position) is some(hash) {
    hash_fixes_header(chain[at], real, hash)
  }
}

// Two chains to the same position that share a header go on to share their last one.
proof fn end_alike(a: [Header], b: [Header], i: Int, j: Int) {
  require is_chain(a), is_chain(b), never_collide(a, b)
  require a[a.size - 1].position == b[b.size - 1].position
  require 0 <= i < a.size, 0 <= j < b.size, a[i] == b[j]
  decreases a.size - i + b.size - j
  claim a[a.size - 1] == b[b.size - 1]

  descends(a, i, a.size - 1)
  descends(b, j, b.size - 1)
  if i + 1 < a.size and j + 1 < b.size {
    descends(a, i + 1, a.size - 1)
    descends(b, j + 1, b.size - 1)
    if a[i + 1].position <= b[j + 1].position {
      meets(a, b, i, j)
      end_alike(a, b, i + 1, arrival(b, j + 1, a[i + 1].position))
    } else {
      meets(b, a, j, i)
      end_alike(a, b, arrival(a, i + 1, b[j + 1].position), j + 1)
    }
  }
}

// If `a` takes the longer hop from a shared header, `b` comes to the very header that `a` lands on.
// It can't jump over that entry, and there their links have to agree.
proof fn meets(a: [Header], b: [Header], i: Int, j: Int) {
  require is_chain(a), is_chain(b), never_collide(a, b)
  require 0 <= i < a.size - 1, 0 <= j < b.size - 1, a[i] == b[j]
  require b[b.size - 1].position <= a[i + 1].position <= b[j + 1].position
  claim b[arrival(b, j + 1, a[i + 1].position)] == a[i + 1]

  goal = a[i + 1].position
  hop_is_a_link(a[i], a[i + 1])
  hop_is_a_link(b[j], b[j + 1])
  arrives(b, j + 1, a[i].position, goal)
  at = arrival(b, j + 1, goal)
  prove every link in b[j].links {
    if link.position == goal and a[i + 1].has_hash(link.hash) { b[at] == a[i + 1] }
  } by {
    if link.position == goal and a[i + 1].has_hash(link.hash) {
      hash_fixes_header(a[i + 1], b[at], link.hash)
    }
  }
}

// The index of the first header, from `at` on, that's at or before this position.
spec fn arrival(chain: [Header], at: Int, position: Int) -> Int {
  require 0 <= at < chain.size
  decreases chain.size - at
  claim at <= result < chain.size

  if at == chain.size - 1 or chain[at].position <= position {
    at
  } else {
    arrival(chain, at + 1, position)
  }
}

// A chain that's between the two ends of a link can't get past the lower end without visiting it.
proof fn arrives(chain: [Header], at: Int, top: Position, goal: Position) {
  require is_chain(chain), 0 <= at < chain.size
  require is_link(top, goal), chain[chain.size - 1].position <= goal <= chain[at].position < top
  decreases chain.size - at
  claim chain[arrival(chain, at, goal)].position == goal

  if chain[at].position > goal {
    links_never_cross(top, goal, chain[at].position, chain[at + 1].position)
    arrives(chain, at + 1, top, goal)
  }
}

// Each hop goes back by at least one position.
proof fn descends(chain: [Header], from: Int, to: Int) {
  require is_chain(chain), 0 <= from <= to < chain.size
  decreases to - from
  claim chain[from].position >= chain[to].position + (to - from)

  if from < to { descends(chain, from + 1, to) }
}
