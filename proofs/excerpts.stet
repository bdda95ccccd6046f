// The lemmas behind the laws about excerpts in proved.stet.

part of proved

// Continues an honest excerpt's chain with the log's own headers. That's the proof it stands for.
fn own_chain(log: SkipLog, sent: Excerpt, first: Position, last: Position, trusted: Hash) -> Proof {
  proved require first <= last < log.size() and log.is_source_of(sent, first, last)
  proved require is_valid(sent.chain.headers, last, trusted) and log.has_all(sent.chain.headers)
  claim never panics
  claim sent.stands_for(result.headers, first, last)
  claim is_valid(result.headers, first, trusted) and log.has_all(result.headers)

  spec lead = sent.chain.headers

  var headers = copy sent.chain.headers
  for position in reverse first..last {
    invariant log.has_all(headers)
    invariant every at in lead.size - 1..headers.size {
      headers[at].position == last - (at - (lead.size - 1))
    }

    headers.push(log.header(position) else panic("the stretch is in the log"))
  }

  prove every at in lead.size..headers.size { verifier.is_hop(headers[at - 1], headers[at]) } by {
    own_hop(log, headers[at - 1], headers[at])
  }

  proof own_links_agree(log, headers)
  proof own_stretch(log, sent, sent.stretch_in(headers), first, last)
  Proof { headers }
}

proof fn own_header(log: SkipLog, found: Header) {
  require log.header(found.position) == found
  claim found.is_well_formed()
}

// Each of a log's entries links to the one just before it.
proof fn own_hop(log: SkipLog, from: Header, to: Header) {
  require log.header(from.position) == from, log.header(to.position) == to
  require to.position == from.position - 1
  claim verifier.is_hop(from, to)

  prove from.links.size > 0 and from.links[0].position == to.position
}

// The log's own headers are the ones that its excerpt gives.
proof fn own_stretch(
  log: SkipLog,
  sent: Excerpt,
  stretch: [Header],
  first: Position,
  last: Position,
) {
  require first <= last, log.is_source_of(sent, first, last), stretch.size == last - first + 1
  require every at, found in stretch {
    found.position == first + at and log.header(first + at) == found
  }

  claim sent.are_rebuilt(stretch, first, last)

  prove every found in stretch { found.is_well_formed() } by { own_header(log, found) }
  prove every found in stretch {
    every level, link in found.links {
      level < links.count(found.position) and link.position == links.target(found.position, level)
    }
  }
}

// The proof of one entry of a checked excerpt, which is its chain as far as that entry.
spec fn chain_to(checked: CheckedExcerpt, entry: CheckedEntry) -> [Header] {
  require checked.entries.has(entry)
  claim is_valid(result, entry.position, checked.later.hash)
  claim entry.describes(result[result.size - 1]) and is_among(result, checked.chain)

  chain_through(checked.chain, entry, checked.later.hash)
}

// The same for any chain that has the entry, such as a stored one that's joined to a fresh one.
spec fn chain_through(whole: [Header], entry: CheckedEntry, trusted: Hash) -> [Header] {
  require is_chain(whole), whole[0].has_hash(trusted)
  require any found in whole { entry.describes(found) }
  claim is_valid(result, entry.position, trusted)
  claim entry.describes(result[result.size - 1]) and is_among(result, whole)

  at = whole.find_where(found => entry.describes(found)) else return []
  whole[..at + 1]
}

spec fn Sighting.ends_its_chain(self) -> Bool {
  @chain.last() is some(end) and end.has_hash(@hash) and end.payload_hash == @payload_hash
}

// Whether `now` has kept to the history of `was`. A chain that touches the new history, and goes on
// to an entry that was already accepted, touches the old one too.
spec fn follows(now: Auditor, was: Auditor, seen: [Header]) -> Bool {
  is_among(now.history.headers, seen)
    and now.latest.position >= was.latest.position
    and every chain: AnyChain {
      if leads_into(chain.headers, was, seen) and touches(chain.headers, now.history.headers) {
        touches(chain.headers, was.history.headers)
      }
    }
}

spec fn leads_into(chain: [Header], holder: Auditor, seen: [Header]) -> Bool {
  is_chain(chain)
    and is_among(chain, seen)
    and chain[chain.size - 1].position <= holder.latest.position
}

proof fn growth_follows(was: Auditor, growth: [Header], now: Auditor, seen: [Header]) {
  require never_collide(seen, seen), is_among(was.history.headers, seen), is_among(growth, seen)
  require was.accepts(growth, now.latest.hash), now.latest.position >= was.latest.position
  require is_among(now.history.headers, growth + was.history.headers[1..])
  claim follows(now, was, seen)

  prove every chain: AnyChain {
    if leads_into(chain.headers, was, seen) and touches(chain.headers, now.history.headers) {
      touches(chain.headers, was.history.headers)
    }
  } by {
    if leads_into(chain.headers, was, seen) and touches(chain.headers, now.history.headers) {
      touches_older_history(chain.headers, was, growth, now, seen)
    }
  }
}

proof fn followers_agree(
  now: Auditor,
  was: Auditor,
  before: [Header],
  after: [Header],
  position: Int,
  seen: [Header],
) {
  require never_collide(seen, seen), is_among(was.history.headers, seen), follows(now, was, seen)
  require is_valid(before, position, was.latest.hash), is_among(before, seen)
  require is_valid(after, position, now.latest.hash), is_among(after, seen)
  claim before[before.size - 1] == after[after.size - 1]

  hash_fixes_header(before[0], was.history.headers[0], was.latest.hash)
  descends(before, 0, before.size - 1)
  hash_fixes_header(after[0], now.history.headers[0], now.latest.hash)
  history_fixes_each_entry(was, before, after, seen)
}
