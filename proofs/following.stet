// Lemmas about one auditor as it moves on. It keeps to its history, so it never shows a second
// version of an entry.

part of proved

// Whether `now` has kept to the history of `was`. A chain that touches the new history, and goes on
// to an entry that was already accepted, touches the old one too.
spec fn follows(now: Auditor, was: Auditor, seen: [Header]) -> Bool {
  is_among(now.history.headers, seen)
    and now.latest.position >= was.latest.position
    and every chain: AnyChain {
      if leads_into(chain.headers, was, seen) and touches(chain.headers, now.history.headers) {
        touches(chain.headers, was.history.headers)
      }
    }
}

spec fn leads_into(chain: [Header], holder: Auditor, seen: [Header]) -> Bool {
  is_chain(chain)
    and is_among(chain, seen)
    and chain[chain.size - 1].position <= holder.latest.position
}

proof fn growth_follows(was: Auditor, growth: [Header], now: Auditor, seen: [Header]) {
  require never_collide(seen, seen), is_among(was.history.headers, seen), is_among(growth, seen)
  require was.accepts(growth, now.latest.hash), now.latest.position >= was.latest.position
  require is_among(now.history.headers, joined(growth, was.history.headers))
  claim follows(now, was, seen)

  prove every chain: AnyChain {
    if leads_into(chain.headers, was, seen) and touches(chain.headers, now.history.headers) {
      touches(chain.headers, was.history.headers)
    }
  } by {
    if leads_into(chain.headers, was, seen) and touches(chain.headers, now.history.headers) {
      touches_older_history(chain.headers, was, growth, now, seen)
    }
  }
}

// A chain that touches an auditor's new history, and goes on to an entry that the auditor had
// already accepted, touches its old history too.
proof fn touches_older_history(
  chain: [Header],
  was: Auditor,
  growth: [Header],
  now: Auditor,
  seen: [Header],
) {
  spec history = was.history.headers

  require never_collide(seen, seen), is_among(chain, seen), is_among(growth, seen)
  require is_among(history, seen)
  require is_chain(chain), chain[chain.size - 1].position <= was.latest.position
  require growth.size > 0, growth[growth.size - 1].has_hash(was.latest.hash)
  require is_valid(joined(growth, history), 0, now.latest.hash)
  require is_among(now.history.headers, joined(growth, history))
  require touches(chain, now.history.headers)

  claim touches(chain, history)

  whole = joined(growth, history)
  prove is_among(whole, seen)
  prove never_collide(chain, whole)
  prove touches(chain, whole)
  prove every i in 0..chain.size {
    every j in 0..whole.size {
      if chain[i] == whole[j] { touches(chain, history) }
    }
  } by {
    if chain[i] == whole[j] { touches_tail(chain, whole, i, j, growth.size - 1) }
  }
}

proof fn followers_agree(
  now: Auditor,
  was: Auditor,
  before: [Header],
  after: [Header],
  position: Int,
  seen: [Header],
) {
  require never_collide(seen, seen), is_among(was.history.headers, seen), follows(now, was, seen)
  require is_valid(before, position, was.latest.hash), is_among(before, seen)
  require is_valid(after, position, now.latest.hash), is_among(after, seen)
  claim before[before.size - 1] == after[after.size - 1]

  hash_fixes_header(before[0], was.history.headers[0], was.latest.hash)
  descends(before, 0, before.size - 1)
  hash_fixes_header(after[0], now.history.headers[0], now.latest.hash)
  history_fixes_each_entry(was, before, after, seen)
}

// Two chains that touch an auditor's history, and end at one position, show the same entry.
proof fn history_fixes_each_entry(holder: Auditor, a: [Header], b: [Header], seen: [Header]) {
  spec history = holder.history.headers

  require never_collide(seen, seen), is_among(a, seen), is_among(b, seen), is_among(history, seen)
  require is_chain(a), is_chain(b), a[a.size - 1].position == b[b.size - 1].position
  require touches(a, history), touches(b, history)

  claim a[a.size - 1] == b[b.size - 1]

  prove never_collide(history, a) and never_collide(history, b)
  prove never_collide(a, b) and never_collide(b, a)
  prove every j in 0..history.size {
    every k in 0..history.size {
      if a.has(history[j]) and b.has(history[k]) { a[a.size - 1] == b[b.size - 1] }
    }
  } by {
    if a.has(history[j]) and b.has(history[k]) {
      if j <= k { joins_lower(history, a, b, j, k) } else { joins_lower(history, b, a, k, j) }
    }
  }
}

// The chain that touches the history higher up comes to the header where the other one does.
proof fn joins_lower(history: [Header], a: [Header], b: [Header], high: Int, low: Int) {
  require is_chain(history), takes_longest_links(history), is_chain(a), is_chain(b)
  require never_collide(history, a), never_collide(a, b)
  require a[a.size - 1].position == b[b.size - 1].position
  require 0 <= high <= low < history.size, a.has(history[high]), b.has(history[low])
  claim a[a.size - 1] == b[b.size - 1]

  in_b = b.find(history[low]) else 0
  descends(b, in_b, b.size - 1)
  visits_history(history, a, high, a.find(history[high]) else 0, low)
  end_alike(a, b, a.find(history[low]) else 0, in_b)
}

// No link jumps over a header of a history, so a chain that has joined one visits all of its
// headers, as far back as that chain goes.
proof fn visits_history(history: [Header], chain: [Header], i: Int, j: Int, goal: Int) {
  require is_chain(history), takes_longest_links(history), is_chain(chain)
  require never_collide(history, chain)
  require 0 <= i <= goal < history.size, 0 <= j < chain.size, history[i] == chain[j]
  require chain[chain.size - 1].position <= history[goal].position
  decreases goal - i
  claim chain.has(history[goal])

  if i < goal {
    descends(history, i + 1, goal)
    hop_is_a_link(chain[j], chain[j + 1])
    meets(history, chain, i, j)
    visits_history(history, chain, i + 1, arrival(chain, j + 1, history[i + 1].position), goal)
  }
}
