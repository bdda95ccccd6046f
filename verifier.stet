// Checks a proof against a trusted hash. It needs no log, and trusts nothing in the proof.

import json { Json }
import ./header { Hash, Header, Link, hash_payload, is_payload_hash }
import ./links { Position }

// A chain of headers that leads from a later entry, which comes first, back to an earlier one.
pub data Proof { headers: List<Header> }

pub Proof is Json

// Why a proof was rejected. Apart from `wanted`, positions are the ones that its headers give.
pub type Rejection =
  | empty
  // The chain ends at `position`, but had to end at `wanted`.
  | wrong_end(position: Position, wanted: Int)
  // The first header doesn't have the trusted hash.
  | untrusted_start
  // A header doesn't list just the links that its position calls for.
  | malformed_header(position: Position)
  // A hop uses a link that its header doesn't list.
  | unlisted_hop(from: Position, to: Position)
  // A header doesn't have the hash that the link to it carries.
  | hash_mismatch(position: Position)
  // Two links name the same entry by different hashes, so one of them was tampered with.
  | conflicting_links(position: Position)

pub Rejection is Shown {
  fn text(self) -> Text {
    match self {
      :empty => "the proof has no headers"
      :wrong_end(position, wanted) =>
        "the proof ends at entry {position}, but had to end at entry {wanted}"
      :untrusted_start => "the proof's first header doesn't have the trusted hash"
      :malformed_header(position) => "the header of entry {position} lists the wrong links"
      :unlisted_hop(from, to) => "entry {from} doesn't link to entry {to}"
      :hash_mismatch(position) => "the header of entry {position} doesn't match the link to it"
      :conflicting_links(position) => "links to entry {position} carry different hashes"
    }
  }
}

sealed Sealed

type Findings { earlier: Link, later: Link, payload_hash: Hash }

// What a proof showed. It's sealed, and `Proof.verify` is the only function that makes one.
pub type Checked { findings: Sealed<Findings>, chain: ProofOnly<List<Header>> }
  // Even this module can't make one that no valid chain supports.
  claim is_valid(@chain, @earlier().position, @later().hash) and @describes(@chain, @later().hash)

// Returns the entry that was asked about. Don't check further proofs against its hash if the
// operator might cheat, since they could contradict what the trusted hash shows.
pub fn Checked.earlier(self) -> Link { reveal @findings.earlier }

// Returns the entry whose hash was trusted.
pub fn Checked.later(self) -> Link { reveal @findings.later }

// Returns the hash of the earlier entry's payload.
pub fn Checked.payload_hash(self) -> Hash { reveal @findings.payload_hash }

// Returns true if this is what the earlier entry holds.
pub fn Checked.has_payload(self, payload: [u8]) -> Bool {
  claim result == is_payload_hash(@payload_hash(), payload)

  @payload_hash() == hash_payload(payload)
}

// Whether this result is about the two ends of the chain, and the hash that it was checked against.
pub spec fn Checked.describes(self, chain: [Header], trusted: Hash) -> Bool {
  chain.size > 0
    and @later() == Link { position: chain[0].position, hash: trusted }
    and @earlier().position == chain[chain.size - 1].position
    and chain[chain.size - 1].has_hash(@earlier().hash)
    and @payload_hash() == chain[chain.size - 1].payload_hash
}

// Checks that the entry at position `earlier` is, or precedes, the one whose hash is `trusted`.
pub fn Proof.verify(self, earlier: Int, trusted: Hash) -> Checked fails Rejection {
  claim succeeds == is_valid(@headers, earlier, trusted)
  claim if succeeds {
    result.describes(@headers, trusted)
      and result.earlier().position == earlier
      and earlier <= result.later().position
  }

  // This follows from the above, but only a short claim can remove a caller's guard.
  claim if succeeds { @headers.size > 0 }

  first = @headers.first() else fail :empty
  last = @headers[@headers.size - 1]
  if first.hash() != trusted { fail :untrusted_start }
  if last.position != earlier { fail :wrong_end(last.position, earlier) }
  for header in @headers {
    if not header.is_well_formed() { fail :malformed_header(header.position) }
  }

  for at in 1..@headers.size {
    invariant @headers[at - 1].position <= first.position

    check_hop(@headers[at - 1], @headers[at])
  }

  check_links_agree(@headers)

  findings = Findings {
    earlier: Link { position: last.position, hash: last.hash() },
    later: Link { position: first.position, hash: trusted },
    payload_hash: last.payload_hash,
  }

  Checked { findings: Sealed(findings), chain: proof_only(@headers) }
}

fn check_hop(from: Header, to: Header) fails Rejection {
  proved require from.is_well_formed()
  claim succeeds == is_hop(from, to)
  claim if succeeds { to.position < from.position }

  hash = to.hash()
  if from.links.has(Link { position: to.position, hash }) { return }
  if from.links.any(link => link.position == to.position) { fail :hash_mismatch(to.position) }
  fail :unlisted_hop(from.position, to.position)
}

// Links that the chain doesn't follow are compared too. Otherwise an operator could point a long
// link at one version of an entry and the short links at another, and prove both from one hash.
fn check_links_agree(headers: [Header]) fails Rejection {
  proved require every header in headers { header.is_well_formed() }
  proved require every at in 1..headers.size { headers[at].position < headers[at - 1].position }
  claim succeeds == links_agree(headers)

  // Only a link that reaches past a header can name an entry that the rest of the chain links to.
  // At most one of each length does, so this stays small however long the chain is.
  var passing = List<Link>()
  for done, header in headers {
    invariant links_agree(headers[..done])
    invariant every link in passing {
      any seen in headers[..done] { seen.links.has(link) }
    }

    invariant every seen in headers[..done] {
      every link in seen.links {
        passing.has(link) or link.position >= headers[done - 1].position
      }
    }

    passing.retain(link => link.position < header.position)
    for link in header.links {
      if passing.any(other => other.position == link.position and other.hash != link.hash) {
        fail :conflicting_links(link.position)
      }
    }

    passing.extend(header.links)
  }
}

// Continues this chain with one that starts where it ends. The result has yet to be checked.
internal fn Proof.followed_by(self, older: Proof) -> Proof {
  require @headers.size > 0
  claim result.headers == joined(@headers, older.headers)

  Proof { headers: @headers[..@headers.size - 1] + older.headers[..] }
}

// The two chains as one. The header where they meet appears once, and is the older chain's.
pub spec fn joined(newer: [Header], older: [Header]) -> [Header] {
  require newer.size > 0

  newer[..newer.size - 1] + older
}

// The proofs that pass the check.
pub spec fn is_valid(headers: [Header], earlier: Int, trusted: Hash) -> Bool {
  is_chain(headers)
    and headers[0].has_hash(trusted)
    and headers[headers.size - 1].position == earlier
}

// Whether these headers make an unbroken chain, wherever it starts and ends.
pub spec fn is_chain(headers: [Header]) -> Bool {
  headers.size > 0
    and (every header in headers { header.is_well_formed() })
    and (every at in 1..headers.size { is_hop(headers[at - 1], headers[at]) })
    and links_agree(headers)
}

// Whether `from` lists a link that has the position and the hash of `to`.
pub spec fn is_hop(from: Header, to: Header) -> Bool {
  any link in from.links { link.position == to.position and to.has_hash(link.hash) }
}

pub spec fn links_agree(headers: [Header]) -> Bool {
  every a in headers {
    every b in headers {
      every x in a.links {
        every y in b.links {
          if x.position == y.position { x.hash == y.hash }
        }
      }
    }
  }
}

pub proof fn hop_is_a_link(from: Header, to: Header) {
  require from.is_well_formed(), is_hop(from, to)
  claim links.is_link(from.position, to.position) and to.position < from.position
}
