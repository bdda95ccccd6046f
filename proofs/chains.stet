// The lemmas behind the laws in proved.stet.

part of proved

proof fn hash_fixes_header(a: Header, b: Header, hash: Hash) {
  require a.has_hash(hash), b.has_hash(hash), not collide(a, b)
  claim a == b

  header.hashed_bytes_are_distinct(a, b)
}

// Each header is the log's own, because the one before it is, and so carries its real hash.
proof fn is_genuine(log: SkipLog, chain: [Header], earlier: Int, later: Int, at: Int) {
  require log.hash(later) is some(trusted) and is_valid(chain, earlier, trusted)
  require never_collide_with(log, chain), 0 <= at < chain.size
  decreases at
  claim log.header(chain[at].position) == chain[at]
  claim at > 0 or chain[at].position == later

  if at > 0 { is_genuine(log, chain, earlier, later, at - 1) }

  position = if at == 0 { later } else { chain[at].position }
  prove log.hash(position) is some(hash) and chain[at].has_hash(hash)
  if log.header(position) is some(real) and log.hash(position) is some(hash) {
    hash_fixes_header(chain[at], real, hash)
  }
}

// Two chains to the same position that share a header go on to share their last one.
proof fn end_alike(a: [Header], b: [Header], i: Int, j: Int) {
  require is_chain(a), is_chain(b), never_collide(a, b)
  require a[a.size - 1].position == b[b.size - 1].position
  require 0 <= i < a.size, 0 <= j < b.size, a[i] == b[j]
  decreases a.size - i + b.size - j
  claim a[a.size - 1] == b[b.size - 1]

  descends(a, i, a.size - 1)
  if i + 1 < a.size and j + 1 < b.size {
    if a[i + 1].position <= b[j + 1].position {
      meets(a, b, i, j)
      end_alike(a, b, i + 1, arrival(b, j + 1, a[i + 1].position))
    } else {
      meets(b, a, j, i)
      end_alike(a, b, arrival(a, i + 1, b[j + 1].position), j + 1)
    }
  }
}

// If `a` takes the longer hop from a shared header, `b` comes to the very header that `a` lands on.
// It can't jump over that entry, and there their links have to agree.
proof fn meets(a: [Header], b: [Header], i: Int, j: Int) {
  require is_chain(a), is_chain(b), never_collide(a, b)
  require 0 <= i < a.size - 1, 0 <= j < b.size - 1, a[i] == b[j]
  require b[b.size - 1].position <= a[i + 1].position <= b[j + 1].position
  claim b[arrival(b, j + 1, a[i + 1].position)] == a[i + 1]

  goal = a[i + 1].position
  arrives(b, j + 1, a[i].position, goal)
  at = arrival(b, j + 1, goal)
  prove every link in b[j].links {
    if link.position == goal and a[i + 1].has_hash(link.hash) { b[at] == a[i + 1] }
  } by {
    if link.position == goal and a[i + 1].has_hash(link.hash) {
      hash_fixes_header(a[i + 1], b[at], link.hash)
    }
  }
}

// The index of the first header, from `at` on, that's at or before this position.
spec fn arrival(chain: [Header], at: Int, position: Int) -> Int {
  require 0 <= at < chain.size
  decreases chain.size - at
  claim at <= result < chain.size

  if at == chain.size - 1 or chain[at].position <= position {
    at
  } else {
    arrival(chain, at + 1, position)
  }
}

// A chain that's between the two ends of a link can't get past the lower end without visiting it.
proof fn arrives(chain: [Header], at: Int, top: Position, goal: Position) {
  require is_chain(chain), 0 <= at < chain.size
  require is_link(top, goal), chain[chain.size - 1].position <= goal <= chain[at].position < top
  decreases chain.size - at
  claim chain[arrival(chain, at, goal)].position == goal

  if chain[at].position > goal {
    links_never_cross(top, goal, chain[at].position, chain[at + 1].position)
    arrives(chain, at + 1, top, goal)
  }
}

// Each hop goes back by at least one position.
proof fn descends(chain: [Header], from: Int, to: Int) {
  require is_chain(chain), 0 <= from <= to < chain.size
  decreases to - from
  claim chain[from].position >= chain[to].position + (to - from)

  if from < to { descends(chain, from + 1, to) }
}

spec fn is_among(chain: [Header], seen: [Header]) -> Bool {
  every shown in chain { seen.has(shown) }
}

// Whether two chains have a header in common.
spec fn touches(a: [Header], b: [Header]) -> Bool {
  any i in 0..a.size {
    any j in 0..b.size { a[i] == b[j] }
  }
}

// A chain that touches an auditor's new history, and goes on to an entry that the auditor had
// already accepted, touches its old history too.
proof fn touches_older_history(
  chain: [Header],
  was: Auditor,
  growth: [Header],
  now: Auditor,
  seen: [Header],
) {
  spec history = was.history.headers
  spec joined = growth + history[1..]

  require never_collide(seen, seen), is_among(chain, seen), is_among(growth, seen)
  require is_among(history, seen)
  require is_chain(chain), chain[chain.size - 1].position <= was.latest.position
  require growth.size > 0, growth[growth.size - 1].has_hash(was.latest.hash)
  require is_valid(joined, 0, now.latest.hash), is_among(now.history.headers, joined)
  require touches(chain, now.history.headers)

  claim touches(chain, history)

  hash_fixes_header(growth[growth.size - 1], history[0], was.latest.hash)
  prove is_among(joined, seen)
  prove never_collide(chain, joined)
  prove touches(chain, joined)
  prove every i in 0..chain.size {
    every j in 0..joined.size {
      if chain[i] == joined[j] { touches(chain, history) }
    }
  } by {
    if chain[i] == joined[j] { touches_tail(chain, joined, i, j, growth.size - 1) }
  }
}

// If `a` touches a chain to entry 0, it also touches each tail of it that starts no lower than
// where `a` ends.
proof fn touches_tail(a: [Header], b: [Header], i: Int, j: Int, tail: Int) {
  require is_chain(a), is_chain(b), never_collide(a, b), b[b.size - 1].position == 0
  require 0 <= tail < b.size, a[a.size - 1].position <= b[tail].position
  require 0 <= i < a.size, 0 <= j < b.size, a[i] == b[j]
  decreases b.size - j
  claim touches(a, b[tail..])

  if j < tail {
    descends(b, j, tail)
    if a[i + 1].position <= b[j + 1].position {
      meets(a, b, i, j)
      touches_tail(a, b, i + 1, arrival(b, j + 1, a[i + 1].position), tail)
    } else {
      meets(b, a, j, i)
      touches_tail(a, b, arrival(a, i + 1, b[j + 1].position), j + 1, tail)
    }
  }
}

// Two chains that touch an auditor's history, and end at one position, show the same entry.
proof fn history_fixes_each_entry(holder: Auditor, a: [Header], b: [Header], seen: [Header]) {
  spec history = holder.history.headers

  require never_collide(seen, seen), is_among(a, seen), is_among(b, seen), is_among(history, seen)
  require is_chain(a), is_chain(b), a[a.size - 1].position == b[b.size - 1].position
  require touches(a, history), touches(b, history)

  claim a[a.size - 1] == b[b.size - 1]

  prove never_collide(history, a) and never_collide(history, b)
  prove never_collide(a, b) and never_collide(b, a)
  prove every j in 0..history.size {
    every k in 0..history.size {
      if a.has(history[j]) and b.has(history[k]) { a[a.size - 1] == b[b.size - 1] }
    }
  } by {
    if a.has(history[j]) and b.has(history[k]) {
      if j <= k { joins_lower(history, a, b, j, k) } else { joins_lower(history, b, a, k, j) }
    }
  }
}

// The chain that touches the history higher up comes to the header where the other one does.
proof fn joins_lower(history: [Header], a: [Header], b: [Header], high: Int, low: Int) {
  require is_chain(history), auditor.takes_longest_links(history), is_chain(a), is_chain(b)
  require never_collide(history, a), never_collide(a, b)
  require a[a.size - 1].position == b[b.size - 1].position
  require 0 <= high <= low < history.size, a.has(history[high]), b.has(history[low])
  claim a[a.size - 1] == b[b.size - 1]

  in_b = b.find(history[low]) else 0
  descends(b, in_b, b.size - 1)
  visits_history(history, a, high, a.find(history[high]) else 0, low)
  end_alike(a, b, a.find(history[low]) else 0, in_b)
}

// No link jumps over a header of a history, so a chain that has joined one visits all of its
// headers, as far back as that chain goes.
proof fn visits_history(history: [Header], chain: [Header], i: Int, j: Int, goal: Int) {
  require is_chain(history), auditor.takes_longest_links(history), is_chain(chain)
  require never_collide(history, chain)
  require 0 <= i <= goal < history.size, 0 <= j < chain.size, history[i] == chain[j]
  require chain[chain.size - 1].position <= history[goal].position
  decreases goal - i
  claim chain.has(history[goal])

  if i < goal {
    descends(history, i + 1, goal)
    hop_is_a_link(chain[j], chain[j + 1])
    meets(history, chain, i, j)
    visits_history(history, chain, i + 1, arrival(chain, j + 1, history[i + 1].position), goal)
  }
}

// Each link in a log's own headers has the hash of the log's entry, so no two of them conflict.
proof fn own_links_agree(log: SkipLog, headers: [Header]) {
  require log.has_all(headers)
  claim verifier.links_agree(headers)
}
