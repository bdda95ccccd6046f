// Follows a log as it grows, and refuses any growth that rewrites what it has accepted.
//
// A proof from the old latest entry to the new one isn't enough for that. From 7 to 8, say, it
// doesn't show whether 8's long link names the same entry 4 that 7 leads back to. A link that jumps
// over an entry always lands on that entry's shortest chain back to 0, so an auditor keeps that
// chain, and compares the new links with it.

import ./excerpt { BadExcerpt, CheckedExcerpt, Excerpt }
import ./header { Hash, Header, Link }
import ./links { Position, farthest }
import ./verifier { Checked, Proof, Rejection, is_chain, is_hop, is_valid, joined }

pub type Auditor {
  // The newest entry that has been accepted.
  pub readonly latest: Link,
  // The shortest proof from entry 0 to `latest`. To resume later, save both and call `new`.
  pub readonly history: Proof,
} where history.headers.size > 0
  claim is_valid(@history.headers, 0, @latest.hash)
    and @history.headers[0].position == @latest.position
  claim takes_longest_links(@history.headers) and @history.headers.size <= 64

// Why a stored proof or excerpt was rejected.
pub type BadStored =
  // The fresh proof doesn't lead from `latest` to the entry that the stored one was built against.
  | bad_fresh_proof(Rejection)
  // The stored one doesn't pass against that entry.
  | bad_stored_proof(Rejection)
  | bad_stored_excerpt(BadExcerpt)
  // Each passes alone, but not as one chain, so the operator has cheated.
  | contradiction(Rejection)

pub BadStored is Shown {
  fn text(self) -> Text {
    match self {
      :bad_fresh_proof(reason) => "the fresh proof is rejected: {reason}"
      :bad_stored_proof(reason) => "the stored proof is rejected: {reason}"
      :bad_stored_excerpt(reason) => "the stored excerpt is rejected: {reason}"
      :contradiction(reason) => "the fresh proof contradicts what was stored: {reason}"
    }
  }
}

// Starts from a trusted hash, and a proof from entry 0 to the entry that has it.
pub fn Auditor.new(history: Proof, trusted: Hash) -> Auditor fails Rejection {
  claim succeeds == is_valid(history.headers, 0, trusted)
  claim if succeeds { result.latest.hash == trusted }
  claim if succeeds {
    every kept in result.history.headers { history.headers.has(kept) }
  }

  // An auditor that's resumed from what it saved is the same as before.
  claim if succeeds and takes_longest_links(history.headers) { result.history == history }

  checked = history.verify(0, trusted)
  Auditor { latest: checked.later(), history: Proof { headers: shortened(history.headers) } }
}

// Moves on to the entry with this hash, given a proof from `latest` to it.
pub fn Auditor.advance(edit self, growth: Proof, new_hash: Hash) fails Rejection {
  spec before = old self

  claim if fails { identical(self, before) }
  claim if succeeds {
    @latest.hash == new_hash and @latest.position >= before.latest.position
  }

  claim if succeeds { @latest.position == growth.headers[0].position }

  claim succeeds == before.accepts(growth.headers, new_hash)
  claim if succeeds {
    every kept in @history.headers { joined(growth.headers, before.history.headers).has(kept) }
  }

  checked = growth.verify(@latest.position, new_hash)
  if checked.earlier() != @latest { fail :hash_mismatch(@latest.position) }
  self = Auditor.new(growth.followed_by(@history), new_hash)
}

// Checks that the entry at position `earlier` is, or precedes, `latest`.
pub fn Auditor.verify(self, chain: Proof, earlier: Int) -> Checked fails Rejection {
  claim succeeds == is_valid(chain.headers, earlier, @latest.hash)
  claim if succeeds {
    result.describes(chain.headers, @latest.hash) and result.earlier().position == earlier
  }

  chain.verify(earlier, @latest.hash)
}

// Moves on to the entry with this hash, given an excerpt that runs from `latest` to it. Returns the
// entries after the old `latest`.
pub fn Auditor.catch_up(edit self, growth: Excerpt, new_hash: Hash) -> CheckedExcerpt
    fails BadExcerpt {
  spec before = old self
  spec first = before.latest.position

  claim if fails { identical(self, before) }
  claim if succeeds {
    @latest.hash == new_hash and result.later == @latest and growth.shows(result, first, skipped: 1)
  }

  // It's accepted exactly when it ends at the new entry, and stands for a proof that `advance`
  // takes.
  claim if succeeds {
    growth.stands_for(result.chain, first, @latest.position)
      and before.accepts(result.chain, new_hash)
  }

  claim every whole: Proof {
    if before.accepts(whole.headers, new_hash)
        and growth.stands_for(whole.headers, first, whole.headers[0].position) {
      succeeds
    }
  }

  claim if succeeds {
    every kept in @history.headers { joined(result.chain, before.history.headers).has(kept) }
  }

  // The check fails unless this is the header that has the new hash.
  newest = growth.chain.headers.first() else fail :bad_chain(:empty)
  (checked, whole) = growth.verify_keeping_proof(@latest.position, newest.position, new_hash)
  @advance(whole, new_hash) catch reason { fail :bad_chain(reason) }
  checked.without_first()
}

// Checks that these are the entries from `first` to `last` of the log that leads to `latest`.
pub fn Auditor.verify_excerpt(self, sent: Excerpt, first: Int, last: Int) -> CheckedExcerpt
    fails BadExcerpt {
  claim if succeeds {
    sent.stands_for(result.chain, first, last) and is_valid(result.chain, first, @latest.hash)
  }

  claim every whole: Proof {
    if sent.stands_for(whole.headers, first, last)
        and is_valid(whole.headers, first, @latest.hash) {
      succeeds
    }
  }

  claim if succeeds {
    result.later.hash == @latest.hash and sent.shows(result, first, skipped: 0)
  }

  sent.verify(first, last, @latest.hash)
}

// Checks a proof that was built against an older entry, given a fresh proof from that entry to
// `latest`. The result names the older entry as its later one.
pub fn Auditor.verify_stored(self, stored: Proof, earlier: Int, fresh: Proof) -> Checked
    fails BadStored {
  claim if succeeds {
    @accepts_stored(stored.headers, earlier, fresh.headers, result.later().hash)
  }

  claim every hash: Hash {
    if @accepts_stored(stored.headers, earlier, fresh.headers, hash) { succeeds }
  }

  // These are all that `Proof.verify` says of its own result.
  claim if succeeds {
    result.describes(stored.headers, result.later().hash) and result.earlier().position == earlier
  }

  top = stored.headers.first() else fail :bad_stored_proof(:empty)
  hash = @hash_shown_by(fresh, top.position)
  checked = stored.verify(earlier, hash) catch reason { fail :bad_stored_proof(reason) }
  @check_as_one_chain(fresh, stored, earlier)
  checked
}

// Checks an excerpt that was built against an older entry, given a fresh proof from that entry to
// `latest`. The result names the older entry as its later one.
pub fn Auditor.verify_stored_excerpt(
  self,
  stored: Excerpt,
  first: Int,
  last: Int,
  fresh: Proof,
) -> CheckedExcerpt fails BadStored {
  // It passes exactly when it stands for a stored proof that does.
  claim if succeeds {
    stored.stands_for(result.chain, first, last)
      and @accepts_stored(result.chain, first, fresh.headers, result.later.hash)
  }

  claim every whole: Proof {
    every hash: Hash {
      if stored.stands_for(whole.headers, first, last)
          and @accepts_stored(whole.headers, first, fresh.headers, hash) {
        succeeds
      }
    }
  }

  claim if succeeds { stored.shows(result, first, skipped: 0) }

  top = stored.chain.headers.first() else fail :bad_stored_excerpt(:bad_chain(:empty))
  hash = @hash_shown_by(fresh, top.position)
  (checked, whole) = stored.verify_keeping_proof(first, last, hash) catch reason {
    fail :bad_stored_excerpt(reason)
  }

  @check_as_one_chain(fresh, whole, first)
  checked
}

// Returns the hash of the entry that the fresh proof ends at, which has to be at this position.
fn Auditor.hash_shown_by(self, fresh: Proof, position: Position) -> Hash fails BadStored {
  claim succeeds == is_valid(fresh.headers, position, @latest.hash)
  claim if succeeds { fresh.headers[fresh.headers.size - 1].has_hash(result) }

  // This follows from the above, but only a short claim can remove a caller's guard.
  claim if succeeds { fresh.headers.size > 0 }

  checked = fresh.verify(position, @latest.hash) catch reason { fail :bad_fresh_proof(reason) }
  checked.earlier().hash
}

// It isn't enough that each passes alone. A long link in the fresh proof could jump over the entry
// where they meet, to another past than the stored one has, and `verify` would show that one too.
fn Auditor.check_as_one_chain(self, fresh: Proof, stored: Proof, earlier: Int) fails BadStored {
  require fresh.headers.size > 0
  claim succeeds == is_valid(joined(fresh.headers, stored.headers), earlier, @latest.hash)

  _ = @verify(fresh.followed_by(stored), earlier) catch reason { fail :contradiction(reason) }
}

// Keeps the headers that are reached by always taking the longest link. Links never cross, so every
// chain that ends at 0 has them all.
fn shortened(chain: [Header]) -> List<Header> {
  // The sizes are stated separately, since only short clauses remove guards in an importer's build.
  require chain.size > 0
  claim result.size > 0

  proved require is_chain(chain) and chain[chain.size - 1].position == 0
  claim is_chain(result) and result[0] == chain[0] and result[result.size - 1].position == 0
  claim takes_longest_links(result) and result.size <= 64
  claim every header in result { chain.has(header) }
  claim if takes_longest_links(chain) { result == chain }

  var kept: List<Header> = [chain[0]]
  for done, header in chain[1..] {
    invariant 1 <= kept.size <= 64 and kept[0] == chain[0]
    invariant every found in kept { chain.has(found) }
    invariant every at in 1..kept.size { is_hop(kept[at - 1], kept[at]) }

    // The chain hasn't got past the last kept header's longest link.
    invariant is_under(kept[kept.size - 1].position, chain[done].position)

    // Each kept header has more links than the one before it, and none has more than 63.
    invariant kept[kept.size - 1].position == 0
      or links.count(kept[kept.size - 1].position) >= kept.size

    proof next_hop(chain, done, kept[kept.size - 1])
    if kept[kept.size - 1].links.last()?.position == header.position { kept.push(header) }
  }

  kept
}

// Whether the chain leads from the new hash to the entry that was accepted, and agrees with its
// history.
pub spec fn Auditor.accepts(self, growth: [Header], new_hash: Hash) -> Bool {
  is_valid(growth, @latest.position, new_hash)
    and growth[growth.size - 1].has_hash(@latest.hash)
    and is_valid(joined(growth, @history.headers), 0, new_hash)
}

// Whether the fresh chain leads from `latest` to an entry with this hash, the stored chain leads on
// from that entry, and the two also pass as one chain.
pub spec fn Auditor.accepts_stored(
  self,
  stored: [Header],
  earlier: Int,
  fresh: [Header],
  hash: Hash,
) -> Bool {
  is_valid(stored, earlier, hash)
    and is_valid(fresh, stored[0].position, @latest.hash)
    and fresh[fresh.size - 1].has_hash(hash)
    and is_valid(joined(fresh, stored), earlier, @latest.hash)
}

// Whether each hop uses its header's longest link.
pub spec fn takes_longest_links(chain: [Header]) -> Bool {
  every at in 1..chain.size {
    chain[at - 1].position > 0 and chain[at].position == farthest(chain[at - 1].position)
  }
}

// Whether this position is `top`, or one that its longest link jumps over.
spec fn is_under(top: Position, position: Position) -> Bool {
  position == top or (position < top and farthest(top) < position)
}

// A chain that's under a header's longest link stays there, until it comes to the very header that
// the link names.
proof fn next_hop(chain: [Header], at: Int, top: Header) {
  require is_chain(chain), 0 <= at < chain.size - 1, chain.has(top)
  require is_under(top.position, chain[at].position)
  claim top.position > 0 and top.links.last()?.position == farthest(top.position)
  claim farthest(top.position) <= chain[at + 1].position < top.position
  claim if chain[at + 1].position == farthest(top.position) { is_hop(top, chain[at + 1]) }

  verifier.hop_is_a_link(chain[at], chain[at + 1])
  if chain[at].position < top.position {
    links.links_never_cross(
      top.position,
      farthest(top.position),
      chain[at].position,
      chain[at + 1].position,
    )
  }
}
