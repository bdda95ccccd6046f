// Lemmas about chains that pass the check, whoever made their headers.

part of proved

// Lets `every` and `any` range over all lists of headers.
spec data AnyChain { headers: List<Header> }

spec fn is_among(chain: [Header], seen: [Header]) -> Bool {
  every shown in chain { seen.has(shown) }
}

// Whether two chains have a header in common.
spec fn touches(a: [Header], b: [Header]) -> Bool {
  any i in 0..a.size {
    any j in 0..b.size { a[i] == b[j] }
  }
}

proof fn hash_fixes_header(a: Header, b: Header, hash: Hash) {
  require a.has_hash(hash), b.has_hash(hash), not collide(a, b)
  claim a == b

  header.hashed_bytes_are_distinct(a, b)
}

proof fn listed_is_a_link(from: Header, link: Link) {
  require from.is_well_formed(), from.links.has(link)
  claim is_link(from.position, link.position) and link.position < from.position
}

// Each hop goes back by at least one position.
proof fn descends(chain: [Header], from: Int, to: Int) {
  require is_chain(chain), 0 <= from <= to < chain.size
  decreases to - from
  claim chain[from].position >= chain[to].position + (to - from)

  if from < to { descends(chain, from + 1, to) }
}

// Two chains to the same position that share a header go on to share their last one.
proof fn end_alike(a: [Header], b: [Header], i: Int, j: Int) {
  require is_chain(a), is_chain(b), never_collide(a, b)
  require a[a.size - 1].position == b[b.size - 1].position
  require 0 <= i < a.size, 0 <= j < b.size, a[i] == b[j]
  decreases a.size - i + b.size - j
  claim a[a.size - 1] == b[b.size - 1]

  descends(a, i, a.size - 1)
  if i + 1 < a.size and j + 1 < b.size {
    if a[i + 1].position <= b[j + 1].position {
      meets(a, b, i, j)
      end_alike(a, b, i + 1, arrival(b, j + 1, a[i + 1].position))
    } else {
      meets(b, a, j, i)
      end_alike(a, b, arrival(a, i + 1, b[j + 1].position), j + 1)
    }
  }
}

// If `a` takes the longer hop from a shared header, `b` comes to the very header that `a` lands on.
// It can't jump over that entry, and there their links have to agree.
proof fn meets(a: [Header], b: [Header], i: Int, j: Int) {
  require is_chain(a), is_chain(b), never_collide(a, b)
  require 0 <= i < a.size - 1, 0 <= j < b.size - 1, a[i] == b[j]
  require b[b.size - 1].position <= a[i + 1].position <= b[j + 1].position
  claim b[arrival(b, j + 1, a[i + 1].position)] == a[i + 1]

  goal = a[i + 1].position
  arrives(b, j + 1, a[i].position, goal)
  at = arrival(b, j + 1, goal)
  prove every link in b[j].links {
    if link.position == goal and a[i + 1].has_hash(link.hash) { b[at] == a[i + 1] }
  } by {
    if link.position == goal and a[i + 1].has_hash(link.hash) {
      hash_fixes_header(a[i + 1], b[at], link.hash)
    }
  }
}

// The index of the first header, from `at` on, that's at or before this position.
spec fn arrival(chain: [Header], at: Int, position: Int) -> Int {
  require 0 <= at < chain.size
  decreases chain.size - at
  claim at <= result < chain.size

  if at == chain.size - 1 or chain[at].position <= position {
    at
  } else {
    arrival(chain, at + 1, position)
  }
}

// A chain that's between the two ends of a link can't get past the lower end without visiting it.
proof fn arrives(chain: [Header], at: Int, top: Position, goal: Position) {
  require is_chain(chain), 0 <= at < chain.size
  require is_link(top, goal), chain[chain.size - 1].position <= goal <= chain[at].position < top
  decreases chain.size - at
  claim chain[arrival(chain, at, goal)].position == goal

  if chain[at].position > goal {
    links_never_cross(top, goal, chain[at].position, chain[at + 1].position)
    arrives(chain, at + 1, top, goal)
  }
}

// If `a` touches a chain to entry 0, it also touches each tail of it that starts no lower than
// where `a` ends.
proof fn touches_tail(a: [Header], b: [Header], i: Int, j: Int, tail: Int) {
  require is_chain(a), is_chain(b), never_collide(a, b), b[b.size - 1].position == 0
  require 0 <= tail < b.size, a[a.size - 1].position <= b[tail].position
  require 0 <= i < a.size, 0 <= j < b.size, a[i] == b[j]
  decreases b.size - j
  claim touches(a, b[tail..])

  if j < tail {
    descends(b, j, tail)
    if a[i + 1].position <= b[j + 1].position {
      meets(a, b, i, j)
      touches_tail(a, b, i + 1, arrival(b, j + 1, a[i + 1].position), tail)
    } else {
      meets(b, a, j, i)
      touches_tail(a, b, arrival(a, i + 1, b[j + 1].position), j + 1, tail)
    }
  }
}

// The proof of one entry of a checked excerpt, which is its chain as far as that entry.
spec fn chain_to(checked: CheckedExcerpt, entry: CheckedEntry) -> [Header] {
  require checked.entries.has(entry)
  claim is_valid(result, entry.position, checked.later.hash)
  claim entry.describes(result[result.size - 1]) and is_among(result, checked.chain)

  chain_through(checked.chain, entry, checked.later.hash)
}

// The same for any chain that has the entry, such as a stored one that's joined to a fresh one.
spec fn chain_through(whole: [Header], entry: CheckedEntry, trusted: Hash) -> [Header] {
  require is_chain(whole), whole[0].has_hash(trusted)
  require any found in whole { entry.describes(found) }
  claim is_valid(result, entry.position, trusted)
  claim entry.describes(result[result.size - 1]) and is_among(result, whole)

  at = whole.find_where(found => entry.describes(found)) else return []
  whole[..at + 1]
}
