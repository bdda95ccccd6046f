// Shortens a proof of entry 0 to the history that an Auditor keeps, which takes the longest link at
// every hop. So it has at most 64 headers, however long the log is.

import ./header { Header }
import ./links { Position, farthest }
import ./verifier { is_chain, is_hop }

// Keeps the headers that are reached by always taking the longest link. Links never cross, so every
// chain that ends at 0 has them all.
internal fn shortened(chain: [Header]) -> List<Header> {
  // The sizes are stated separately, since only short clauses remove guards in an importer's build.
  require chain.size > 0
  claim result.size > 0

  proved require is_chain(chain) and chain[chain.size - 1].position == 0
  claim is_chain(result) and result[0] == chain[0] and result[result.size - 1].position == 0
  claim takes_longest_links(result) and result.size <= 64
  claim every header in result { chain.has(header) }
  claim if takes_longest_links(chain) { result == chain }

  var kept: List<Header> = [chain[0]]
  for done, header in chain[1..] {
    invariant 1 <= kept.size <= 64 and kept[0] == chain[0]
    invariant every found in kept { chain.has(found) }
    invariant every at in 1..kept.size { is_hop(kept[at - 1], kept[at]) }

    // The chain hasn't got past the last kept header's longest link.
    invariant is_under(kept[kept.size - 1].position, chain[done].position)

    // Each kept header has more links than the one before it, and none has more than 63.
    invariant kept[kept.size - 1].position == 0
      or links.count(kept[kept.size - 1].position) >= kept.size

    proof next_hop(chain, done, kept[kept.size - 1])
    if kept[kept.size - 1].links.last()?.position == header.position { kept.push(header) }
  }

  kept
}

// Whether each hop uses its header's longest link.
pub spec fn takes_longest_links(chain: [Header]) -> Bool {
  every at in 1..chain.size {
    chain[at - 1].position > 0 and chain[at].position == farthest(chain[at - 1].position)
  }
}

// Whether this position is `top`, or one that its longest link jumps over.
spec fn is_under(top: Position, position: Position) -> Bool {
  position == top or (position < top and farthest(top) < position)
}

// A chain that's under a header's longest link stays there, until it comes to the very header that
// the link names.
proof fn next_hop(chain: [Header], at: Int, top: Header) {
  require is_chain(chain), 0 <= at < chain.size - 1, chain.has(top)
  require is_under(top.position, chain[at].position)
  claim top.position > 0 and top.links.last()?.position == farthest(top.position)
  claim farthest(top.position) <= chain[at + 1].position < top.position
  claim if chain[at + 1].position == farthest(top.position) { is_hop(top, chain[at + 1]) }

  verifier.hop_is_a_link(chain[at], chain[at + 1])
  if chain[at].position < top.position {
    links.links_never_cross(
      top.position,
      farthest(top.position),
      chain[at].position,
      chain[at + 1].position,
    )
  }
}
