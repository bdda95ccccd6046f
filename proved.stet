// Laws about what an attacker can't do. Nothing here runs. Each law supposes that the headers in
// question aren't a SHA-256 collision, which no proof can rule out.

import sha256
import ./header { Hash, Header, hashed_bytes }
import ./links { Position, is_link, links_never_cross }
import ./log { SkipLog }
import ./verifier { Proof, hop_is_a_link, is_valid }

spec fn collide(a: Header, b: Header) -> Bool {
  hashed_bytes(a) != hashed_bytes(b)
    and sha256.sha256_of(hashed_bytes(a)) == sha256.sha256_of(hashed_bytes(b))
}

spec fn payloads_collide(a: [u8], b: [u8]) -> Bool {
  a != b and sha256.sha256_of([0] + a) == sha256.sha256_of([0] + b)
}

proof fn hash_fixes_header(a: Header, b: Header, hash: Hash) {
  require a.has_hash(hash), b.has_hash(hash), not collide(a, b)
  claim a == b

  header.hashed_bytes_are_distinct(a, b)
}

// A proof that passes against one of a log's hashes has only that log's own headers.
pub proof fn no_entry_can_be_forged(log: SkipLog, chain: [Header], earlier: Int, later: Int) {
  require log.hash(later) is some(trusted) and is_valid(chain, earlier, trusted)
  require every shown in chain {
    every position in 0..log.size() {
      log.header(position) is some(real) and not collide(shown, real)
    }
  }

  claim chain[0].position == later
  claim every shown in chain { log.header(shown.position) == shown }

  prove every at in 0..chain.size { log.header(chain[at].position) == chain[at] } by {
    is_genuine(log, chain, earlier, later, at)
  }
}

// What an auditor acts on is true of the log. A result that was checked against one of its hashes
// gives the earlier entry's real hash, and accepts that entry's payload and no other.
pub proof fn checked_results_are_true(
  log: SkipLog,
  chain: Proof,
  earlier: Int,
  later: Int,
  trusted: Hash,
  payload: [u8],
) {
  require log.hash(later) == trusted
  require every shown in chain.headers {
    every position in 0..log.size() {
      log.header(position) is some(real) and not collide(shown, real)
    }
  }

  require if log.payload(earlier) is some(real) { not payloads_collide(payload, real) }
  claim if chain.verify(earlier, trusted) returns checked {
    checked.later().position == later
      and checked.earlier().hash == log.hash(earlier)
      and checked.has_payload(payload) == (log.payload(earlier) == payload)
  }

  if is_valid(chain.headers, earlier, trusted) {
    no_entry_can_be_forged(log, chain.headers, earlier, later)
    prove log.header(earlier) == chain.headers[chain.headers.size - 1]
  }
}

// Each header is the log's own, because the one before it is, and so carries its real hash.
proof fn is_genuine(log: SkipLog, chain: [Header], earlier: Int, later: Int, at: Int) {
  require log.hash(later) is some(trusted) and is_valid(chain, earlier, trusted)
  require every shown in chain {
    every position in 0..log.size() {
      log.header(position) is some(real) and not collide(shown, real)
    }
  }

  require 0 <= at < chain.size
  decreases at
  claim log.header(chain[at].position) == chain[at]
  claim at > 0 or chain[at].position == later

  if at > 0 {
    is_genuine(log, chain, earlier, later, at - 1)
    prove verifier.is_hop(chain[at - 1], chain[at])
  }

  position = if at == 0 { later } else { chain[at].position }
  prove log.hash(position) is some(hash) and chain[at].has_hash(hash)
  if log.header(position) is some(real) and log.hash(position) is some(hash) {
    hash_fixes_header(chain[at], real, hash)
  }
}

// Even an operator who made up every header can't show two versions of an entry under one hash.
pub proof fn one_hash_fixes_each_entry(a: [Header], b: [Header], earlier: Int, trusted: Hash) {
  require is_valid(a, earlier, trusted), is_valid(b, earlier, trusted)
  require every x in a {
    every y in b { not collide(x, y) }
  }

  claim a[a.size - 1] == b[b.size - 1]

  hash_fixes_header(a[0], b[0], trusted)
  end_alike(a, b, earlier, trusted, 0, 0)
}

// Two chains that share a header go on to share their last one. The one that takes the longer hop
// lands on an entry that the other can't jump over, and there their links have to agree.
proof fn end_alike(a: [Header], b: [Header], earlier: Int, trusted: Hash, i: Int, j: Int) {
  require is_valid(a, earlier, trusted), is_valid(b, earlier, trusted)
  require every x in a {
    every y in b { not collide(x, y) }
  }

  require 0 <= i < a.size, 0 <= j < b.size, a[i] == b[j]
  decreases a.size - i + b.size - j
  claim a[a.size - 1] == b[b.size - 1]

  stays_above_end(a, earlier, trusted, i)
  if i + 1 < a.size and j + 1 < b.size {
    if a[i + 1].position <= b[j + 1].position {
      meets(a, b, earlier, trusted, i, j)
      end_alike(a, b, earlier, trusted, i + 1, arrival(b, j + 1, a[i + 1].position))
    } else {
      meets(b, a, earlier, trusted, j, i)
      end_alike(a, b, earlier, trusted, arrival(a, i + 1, b[j + 1].position), j + 1)
    }
  }
}

// If `a` takes the longer hop from a shared header, `b` comes to the very header that `a` lands on.
proof fn meets(a: [Header], b: [Header], earlier: Int, trusted: Hash, i: Int, j: Int) {
  require is_valid(a, earlier, trusted), is_valid(b, earlier, trusted)
  require every x in a {
    every y in b { not collide(x, y) }
  }

  require 0 <= i < a.size - 1, 0 <= j < b.size - 1, a[i] == b[j]
  require earlier <= a[i + 1].position <= b[j + 1].position
  claim b[arrival(b, j + 1, a[i + 1].position)] == a[i + 1]

  goal = a[i + 1].position
  hop_is_a_link(a[i], a[i + 1])
  hop_is_a_link(b[j], b[j + 1])
  arrives(b, earlier, trusted, j + 1, a[i].position, goal)
  at = arrival(b, j + 1, goal)
  prove every link in b[j].links {
    if link.position == goal and a[i + 1].has_hash(link.hash) { b[at] == a[i + 1] }
  } by {
    if link.position == goal and a[i + 1].has_hash(link.hash) {
      hash_fixes_header(a[i + 1], b[at], link.hash)
    }
  }
}

// The index of the first header, from `at` on, that's at or before this position.
spec fn arrival(chain: [Header], at: Int, position: Int) -> Int {
  require 0 <= at < chain.size
  decreases chain.size - at
  claim at <= result < chain.size

  if at == chain.size - 1 or chain[at].position <= position {
    at
  } else {
    arrival(chain, at + 1, position)
  }
}

// A chain that's between the two ends of a link can't get past the lower end without visiting it.
proof fn arrives(
  chain: [Header],
  earlier: Int,
  trusted: Hash,
  at: Int,
  top: Position,
  goal: Position,
) {
  require is_valid(chain, earlier, trusted), 0 <= at < chain.size
  require is_link(top, goal), earlier <= goal <= chain[at].position < top
  decreases chain.size - at
  claim chain[arrival(chain, at, goal)].position == goal

  if chain[at].position > goal {
    links_never_cross(top, goal, chain[at].position, chain[at + 1].position)
    arrives(chain, earlier, trusted, at + 1, top, goal)
  }
}

proof fn stays_above_end(chain: [Header], earlier: Int, trusted: Hash, at: Int) {
  require is_valid(chain, earlier, trusted), 0 <= at < chain.size
  decreases chain.size - at
  claim chain[at].position >= earlier + (chain.size - 1 - at)

  if at + 1 < chain.size { stays_above_end(chain, earlier, trusted, at + 1) }
}
