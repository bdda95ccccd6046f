// Lemmas about an honest log: only its own headers pass against its hashes, and those always do.

part of proved

// Each header is the log's own, because the one before it is, and so carries its real hash.
proof fn is_genuine(log: SkipLog, chain: [Header], earlier: Int, later: Int, at: Int) {
  require log.hash(later) is some(trusted) and is_valid(chain, earlier, trusted)
  require never_collide_with(log, chain), 0 <= at < chain.size
  decreases at
  claim log.header(chain[at].position) == chain[at]
  claim at > 0 or chain[at].position == later

  if at > 0 { is_genuine(log, chain, earlier, later, at - 1) }

  position = if at == 0 { later } else { chain[at].position }
  prove log.hash(position) is some(hash) and chain[at].has_hash(hash)
  if log.header(position) is some(real) and log.hash(position) is some(hash) {
    hash_fixes_header(chain[at], real, hash)
  }
}

proof fn own_header(log: SkipLog, found: Header) {
  require log.header(found.position) == found
  claim found.is_well_formed()
}

// Each of a log's entries links to the one just before it.
proof fn own_hop(log: SkipLog, from: Header, to: Header) {
  require log.header(from.position) == from, log.header(to.position) == to
  require to.position == from.position - 1
  claim verifier.is_hop(from, to)

  prove from.links.size > 0 and from.links[0].position == to.position
}

// Each link in a log's own headers has the hash of the log's entry, so no two of them conflict.
proof fn own_links_agree(log: SkipLog, headers: [Header]) {
  require log.has_all(headers)
  claim verifier.links_agree(headers)
}

// Two chains of a log's own headers that meet at one position pass as one chain too.
proof fn own_chains_join(
  log: SkipLog,
  follower: Auditor,
  stored: [Header],
  earlier: Int,
  fresh: [Header],
  hash: Hash,
) {
  require log.has_all(stored), is_valid(stored, earlier, hash)
  require log.has_all(fresh), is_valid(fresh, stored[0].position, follower.latest.hash)
  claim follower.accepts_stored(stored, earlier, fresh, hash)

  // The log has only one header at the position where they meet.
  prove fresh[fresh.size - 1] == stored[0]

  own_links_agree(log, joined(fresh, stored))
}

// Continues an honest excerpt's chain with the log's own headers. That's the proof it stands for.
fn own_chain(log: SkipLog, sent: Excerpt, first: Position, last: Position, trusted: Hash) -> Proof {
  proved require first <= last < log.size() and log.is_source_of(sent, first, last)
  proved require is_valid(sent.chain.headers, last, trusted) and log.has_all(sent.chain.headers)
  claim never panics
  claim sent.stands_for(result.headers, first, last)
  claim is_valid(result.headers, first, trusted) and log.has_all(result.headers)

  spec lead = sent.chain.headers

  var headers = copy sent.chain.headers
  for position in reverse first..last {
    invariant log.has_all(headers)
    invariant every at in lead.size - 1..headers.size {
      headers[at].position == last - (at - (lead.size - 1))
    }

    headers.push(log.header(position) else panic("the stretch is in the log"))
  }

  prove every at in lead.size..headers.size { verifier.is_hop(headers[at - 1], headers[at]) } by {
    own_hop(log, headers[at - 1], headers[at])
  }

  proof own_links_agree(log, headers)
  proof own_stretch(log, sent, sent.stretch_in(headers), first, last)
  Proof { headers }
}

// The log's own headers are the ones that its excerpt gives.
proof fn own_stretch(
  log: SkipLog,
  sent: Excerpt,
  stretch: [Header],
  first: Position,
  last: Position,
) {
  require first <= last, log.is_source_of(sent, first, last), stretch.size == last - first + 1
  require every at, found in stretch {
    found.position == first + at and log.header(first + at) == found
  }

  claim sent.are_rebuilt(stretch, first, last)

  prove every found in stretch { found.is_well_formed() } by { own_header(log, found) }
  prove every found in stretch {
    every level, link in found.links {
      level < links.count(found.position) and link.position == links.target(found.position, level)
    }
  }
}
