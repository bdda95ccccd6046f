// Helpers for making what a cheating operator would send.

import ./excerpt { Content, Excerpt }
import ./header { Hash, Header, Link, hash_payload }
import ./links
import ./verifier { Proof }

// Returns another version of the entry, which holds "forged".
pub fn forged_version(real: Header) -> Header {
  Header { ..real, payload_hash: hash_payload("forged") }
}

// Returns the headers of `log_of(size)`, except that entry `from` links to the forged version of
// entry `to`, and all the later hashes are made to fit. Every other link to `to` names the real
// one.
pub fn two_faced_headers(size: Size, from: Int, to: Int) -> List<Header> {
  var headers = List<Header>()
  for position in 0..size {
    listed = List.filled_by(links.count(position), level => {
      real = headers[position - (1 << level)]
      named = if position == from and real.position == to { forged_version(real) } else { real }
      Link { position: named.position, hash: named.hash() }
    })

    headers.push(Header { position, payload_hash: hash_payload("e{position}"), links: listed })
  }

  headers
}

// Returns the excerpt that an operator would send, given its headers for `log_of`'s payloads.
pub fn excerpt_from(headers: [Header], first: Int, last: Int, later: Int) -> Excerpt {
  var chain: List<Header> = [headers[later]], position = later
  while position > last {
    position = links.target(position, links.longest_toward(position, last))
    chain.push(headers[position])
  }

  stretch = headers[first..last + 1]
  Excerpt {
    chain: Proof { headers: chain },
    earlier_hashes: earlier_hashes_of(stretch),
    contents: stretch.map(header => Content.payload(copy "e{header.position}".bytes)),
  }
}

// Returns a hash for each entry before the stretch that it links to, from its first such link.
pub fn earlier_hashes_of(stretch: [Header]) -> List<Hash> {
  var earlier = Map<Int, Hash>()
  for link in stretch.flat_map(header => header.links) {
    if link.position < stretch[0].position { _ = earlier.get_or_insert(link.position, link.hash) }
  }

  earlier.values()
}
