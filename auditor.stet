// Follows a log as it grows, and refuses any growth that rewrites what it has accepted.
//
// A proof from the old latest entry to the new one isn't enough for that. From 7 to 8, say, it
// doesn't show whether 8's long link names the same entry 4 that 7 leads back to. A link that jumps
// over an entry always lands on that entry's shortest chain back to 0, so an auditor keeps that
// chain, and compares the new links with it.

import ./header { Hash, Header, Link }
import ./verifier { Checked, Proof, Rejection, is_valid }

pub type Auditor {
  // The newest entry that has been accepted.
  pub readonly latest: Link,
  // The shortest proof from entry 0 to `latest`. To resume later, save both and call `new`.
  pub readonly history: Proof,
}
  claim @history.headers.size > 0
    and @history.headers[0].position == @latest.position
    and @history.headers[0].has_hash(@latest.hash)

// Starts from a trusted hash, and a proof from entry 0 to the entry that has it.
pub fn Auditor.new(history: Proof, trusted: Hash) -> Auditor fails Rejection {
  claim succeeds == is_valid(history.headers, 0, trusted)
  claim if succeeds { result.latest.hash == trusted }

  checked = history.verify(0, trusted)
  Auditor { latest: checked.later(), history: Proof { headers: shortened(history.headers) } }
}

// Moves on to the entry with this hash, given a proof from `latest` to it.
pub fn Auditor.advance(edit self, growth: Proof, new_hash: Hash) fails Rejection {
  spec before = old self

  claim if fails { identical(self, before) }
  claim if succeeds {
    @latest.hash == new_hash and @latest.position >= before.latest.position
  }

  // The new chain has to lead to the entry that was accepted, and agree with its history.
  claim succeeds
    == (is_valid(growth.headers, before.latest.position, new_hash)
      and growth.headers[growth.headers.size - 1].has_hash(before.latest.hash)
      and is_valid(growth.headers + before.history.headers[1..], 0, new_hash))

  checked = growth.verify(@latest.position, new_hash)
  if checked.earlier() != @latest { fail :hash_mismatch(@latest.position) }
  self = Auditor.new(Proof { headers: growth.headers + @history.headers[1..] }, new_hash)
}

// Checks that the entry at position `earlier` is, or precedes, `latest`.
pub fn Auditor.verify(self, chain: Proof, earlier: Int) -> Checked fails Rejection {
  claim succeeds == is_valid(chain.headers, earlier, @latest.hash)
  claim if succeeds {
    result.describes(chain.headers, @latest.hash) and result.earlier().position == earlier
  }

  chain.verify(earlier, @latest.hash)
}

// Keeps the headers that are reached by always taking the longest link. Links never cross, so every
// chain that ends at 0 has them all.
fn shortened(chain: [Header]) -> List<Header> {
  proved require chain.size > 0
  claim result.size > 0 and result[0] == chain[0]

  var kept: List<Header> = [chain[0]]
  for header in chain[1..] {
    if kept[kept.size - 1].links.last()?.position == header.position { kept.push(header) }
  }

  kept
}
