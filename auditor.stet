// Follows a log as it grows, refuses any growth that rewrites what it has accepted, and checks
// proofs and excerpts against its latest entry. stored.stet checks those that were built against
// older ones.
//
// A proof from the old latest entry to the new one isn't enough to follow a log. From 7 to 8, say,
// it doesn't show whether 8's long link names the same entry 4 that 7 leads back to. A link that
// jumps over an entry always lands on that entry's shortest chain back to 0, so an auditor keeps
// that chain (history.stet), and compares the new links with it.

part stored

import ./excerpt { BadExcerpt, CheckedExcerpt, Excerpt }
import ./header { Hash, Header, Link }
import ./history { shortened, takes_longest_links }
import ./links { Position }
import ./verifier { Checked, Proof, Rejection, is_valid, joined }

pub type Auditor {
  // The newest entry that has been accepted.
  pub readonly latest: Link,
  // The shortest proof from entry 0 to `latest`. To resume later, save both and call `new`.
  pub readonly history: Proof,
} where history.headers.size > 0
  claim is_valid(@history.headers, 0, @latest.hash)
    and @history.headers[0].position == @latest.position
  claim takes_longest_links(@history.headers) and @history.headers.size <= 64

// Starts from a trusted hash, and a proof from entry 0 to the entry that has it.
pub fn Auditor.new(history: Proof, trusted: Hash) -> Auditor fails Rejection {
  claim succeeds == is_valid(history.headers, 0, trusted)
  claim if succeeds { result.latest.hash == trusted }
  claim if succeeds {
    every kept in result.history.headers { history.headers.has(kept) }
  }

  // An auditor that's resumed from what it saved is the same as before.
  claim if succeeds and takes_longest_links(history.headers) { result.history == history }

  checked = history.verify(0, trusted)
  Auditor { latest: checked.later(), history: Proof { headers: shortened(history.headers) } }
}

// Moves on to the entry with this hash, given a proof from `latest` to it.
pub fn Auditor.advance(edit self, growth: Proof, new_hash: Hash) fails Rejection {
  spec before = old self

  claim if fails { identical(self, before) }
  claim if succeeds {
    @latest.hash == new_hash and @latest.position >= before.latest.position
  }

  claim if succeeds { @latest.position == growth.headers[0].position }
  claim succeeds == before.accepts(growth.headers, new_hash)
  claim if succeeds {
    every kept in @history.headers { joined(growth.headers, before.history.headers).has(kept) }
  }

  checked = growth.verify(@latest.position, new_hash)
  if checked.earlier() != @latest { fail :hash_mismatch(@latest.position) }
  self = Auditor.new(growth.followed_by(@history), new_hash)
}

// Moves on to the entry with this hash, given an excerpt that runs from `latest` to it. Returns the
// entries after the old `latest`.
pub fn Auditor.catch_up(edit self, growth: Excerpt, new_hash: Hash) -> CheckedExcerpt
    fails BadExcerpt {
  spec before = old self
  spec first = before.latest.position

  claim if fails { identical(self, before) }
  claim if succeeds {
    @latest.hash == new_hash and result.later == @latest and growth.shows(result, first, skipped: 1)
  }

  // It's accepted exactly when it ends at the new entry, and stands for a proof that `advance`
  // takes.
  claim if succeeds {
    growth.stands_for(result.chain, first, @latest.position)
      and before.accepts(result.chain, new_hash)
  }

  claim every whole: Proof {
    if before.accepts(whole.headers, new_hash)
        and growth.stands_for(whole.headers, first, whole.headers[0].position) {
      succeeds
    }
  }

  claim if succeeds {
    every kept in @history.headers { joined(result.chain, before.history.headers).has(kept) }
  }

  // The check fails unless this is the header that has the new hash.
  newest = growth.chain.headers.first() else fail :bad_chain(:empty)
  (checked, whole) = growth.verify_keeping_proof(@latest.position, newest.position, new_hash)
  @advance(whole, new_hash) catch reason { fail :bad_chain(reason) }
  checked.without_first()
}

// Whether the chain leads from the new hash to the entry that was accepted, and agrees with its
// history.
pub spec fn Auditor.accepts(self, growth: [Header], new_hash: Hash) -> Bool {
  is_valid(growth, @latest.position, new_hash)
    and growth[growth.size - 1].has_hash(@latest.hash)
    and is_valid(joined(growth, @history.headers), 0, new_hash)
}

// Checks that the entry at position `earlier` is, or precedes, `latest`.
pub fn Auditor.verify(self, chain: Proof, earlier: Int) -> Checked fails Rejection {
  claim succeeds == is_valid(chain.headers, earlier, @latest.hash)
  claim if succeeds {
    result.describes(chain.headers, @latest.hash) and result.earlier().position == earlier
  }

  chain.verify(earlier, @latest.hash)
}

// Checks that these are the entries from `first` to `last` of the log that leads to `latest`.
pub fn Auditor.verify_excerpt(self, sent: Excerpt, first: Int, last: Int) -> CheckedExcerpt
    fails BadExcerpt {
  claim if succeeds {
    sent.stands_for(result.chain, first, last) and is_valid(result.chain, first, @latest.hash)
  }

  claim every whole: Proof {
    if sent.stands_for(whole.headers, first, last)
        and is_valid(whole.headers, first, @latest.hash) {
      succeeds
    }
  }

  claim if succeeds {
    result.later.hash == @latest.hash and sent.shows(result, first, skipped: 0)
  }

  sent.verify(first, last, @latest.hash)
}
