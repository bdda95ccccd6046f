// The lemmas behind the laws about excerpts in proved.stet.

part of proved

// Continues an honest excerpt's chain with the log's own headers. That's the proof it stands for.
fn own_chain(log: SkipLog, sent: Excerpt, first: Position, last: Position, trusted: Hash) -> Proof {
  proved require first <= last < log.size() and log.is_source_of(sent, first, last)
  proved require is_valid(sent.chain.headers, last, trusted) and log.has_all(sent.chain.headers)
  claim never panics
  claim sent.stands_for(result.headers, first, last)
  claim is_valid(result.headers, first, trusted) and log.has_all(result.headers)

  spec lead = sent.chain.headers

  var headers = copy sent.chain.headers
  for position in reverse first..last {
    invariant headers.size == lead.size + last - position and headers[..lead.size] == lead
    invariant log.has_all(headers)
    invariant every at in lead.size - 1..headers.size {
      headers[at].position == last - (at - (lead.size - 1))
    }

    headers.push(log.header(position) else panic("the stretch is in the log"))
  }

  prove every at in lead.size..headers.size { verifier.is_hop(headers[at - 1], headers[at]) } by {
    own_hop(log, headers[at - 1], headers[at])
  }

  prove every found in headers { found.is_well_formed() } by { own_header(log, found) }
  proof own_links_agree(log, headers)
  proof own_stretch(log, sent, sent.stretch_in(headers), first, last)
  Proof { headers }
}

proof fn own_header(log: SkipLog, found: Header) {
  require log.header(found.position) == found
  claim found.is_well_formed()
}

// Each of a log's entries links to the one just before it.
proof fn own_hop(log: SkipLog, from: Header, to: Header) {
  require log.header(from.position) == from, log.header(to.position) == to
  require to.position == from.position - 1
  claim verifier.is_hop(from, to)

  prove from.links.size > 0 and from.links[0].position == to.position
}

// The log's own headers are the ones that its excerpt gives.
proof fn own_stretch(
  log: SkipLog,
  sent: Excerpt,
  stretch: [Header],
  first: Position,
  last: Position,
) {
  require first <= last, log.is_source_of(sent, first, last), stretch.size == last - first + 1
  require every at, found in stretch {
    found.position == first + at and log.header(first + at) == found
  }

  claim sent.are_rebuilt(stretch, first, last)

  prove every found in stretch { found.is_well_formed() } by { own_header(log, found) }
  prove every found in stretch {
    every level, link in found.links {
      level < links.count(found.position) and link.position == links.target(found.position, level)
    }
  }
}
