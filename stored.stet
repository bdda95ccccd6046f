// Checks a proof or an excerpt that was built against an older entry, given a fresh proof from that
// entry to the Auditor's latest. Comparing two Auditors is one such check.

part of auditor

// Why a stored proof or excerpt was rejected.
pub type BadStored =
  // The fresh proof doesn't lead from `latest` to the entry that the stored one was built against.
  | bad_fresh_proof(Rejection)
  // The stored one doesn't pass against that entry.
  | bad_stored_proof(Rejection)
  | bad_stored_excerpt(BadExcerpt)
  // Each passes alone, but not as one chain, so the operator has cheated.
  | contradiction(Rejection)

pub BadStored is Shown {
  fn text(self) -> Text {
    match self {
      :bad_fresh_proof(reason) => "the fresh proof is rejected: {reason}"
      :bad_stored_proof(reason) => "the stored proof is rejected: {reason}"
      :bad_stored_excerpt(reason) => "the stored excerpt is rejected: {reason}"
      :contradiction(reason) => "the fresh proof contradicts what was stored: {reason}"
    }
  }
}

// Checks a proof that was built against an older entry, given a fresh proof from that entry to
// `latest`. The result names the older entry as its later one.
pub fn Auditor.verify_stored(self, stored: Proof, earlier: Int, fresh: Proof) -> Checked
    fails BadStored {
  claim if succeeds {
    @accepts_stored(stored.headers, earlier, fresh.headers, result.later().hash)
  }

  claim every hash: Hash {
    if @accepts_stored(stored.headers, earlier, fresh.headers, hash) { succeeds }
  }

  // These are all that `Proof.verify` says of its own result.
  claim if succeeds {
    result.describes(stored.headers, result.later().hash) and result.earlier().position == earlier
  }

  top = stored.headers.first() else fail :bad_stored_proof(:empty)
  hash = @hash_shown_by(fresh, top.position)
  checked = stored.verify(earlier, hash) catch reason { fail :bad_stored_proof(reason) }
  @check_as_one_chain(fresh, stored, earlier)
  checked
}

// Checks an excerpt that was built against an older entry, given a fresh proof from that entry to
// `latest`. The result names the older entry as its later one.
pub fn Auditor.verify_stored_excerpt(
  self,
  stored: Excerpt,
  first: Int,
  last: Int,
  fresh: Proof,
) -> CheckedExcerpt fails BadStored {
  // It passes exactly when it stands for a stored proof that does.
  claim if succeeds {
    stored.stands_for(result.chain, first, last)
      and @accepts_stored(result.chain, first, fresh.headers, result.later.hash)
  }

  claim every whole: Proof {
    every hash: Hash {
      if stored.stands_for(whole.headers, first, last)
          and @accepts_stored(whole.headers, first, fresh.headers, hash) {
        succeeds
      }
    }
  }

  claim if succeeds { stored.shows(result, first, skipped: 0) }

  top = stored.chain.headers.first() else fail :bad_stored_excerpt(:bad_chain(:empty))
  hash = @hash_shown_by(fresh, top.position)
  (checked, whole) = stored.verify_keeping_proof(first, last, hash) catch reason {
    fail :bad_stored_excerpt(reason)
  }

  @check_as_one_chain(fresh, whole, first)
  checked
}

// Returns the hash of the entry that the fresh proof ends at, which has to be at this position.
fn Auditor.hash_shown_by(self, fresh: Proof, position: Position) -> Hash fails BadStored {
  claim succeeds == is_valid(fresh.headers, position, @latest.hash)
  claim if succeeds { fresh.headers[fresh.headers.size - 1].has_hash(result) }

  // This follows from the above, but only a short claim can remove a caller's guard.
  claim if succeeds { fresh.headers.size > 0 }

  checked = fresh.verify(position, @latest.hash) catch reason { fail :bad_fresh_proof(reason) }
  checked.earlier().hash
}

// It isn't enough that each passes alone. A long link in the fresh proof could jump over the entry
// where they meet, to another past than the stored one has, and `verify` would show that one too.
fn Auditor.check_as_one_chain(self, fresh: Proof, stored: Proof, earlier: Int) fails BadStored {
  require fresh.headers.size > 0
  claim succeeds == is_valid(joined(fresh.headers, stored.headers), earlier, @latest.hash)

  _ = @verify(fresh.followed_by(stored), earlier) catch reason { fail :contradiction(reason) }
}

// Whether the fresh chain leads from `latest` to an entry with this hash, the stored chain leads on
// from that entry, and the two also pass as one chain.
pub spec fn Auditor.accepts_stored(
  self,
  stored: [Header],
  earlier: Int,
  fresh: [Header],
  hash: Hash,
) -> Bool {
  is_valid(stored, earlier, hash)
    and is_valid(fresh, stored[0].position, @latest.hash)
    and fresh[fresh.size - 1].has_hash(hash)
    and is_valid(joined(fresh, stored), earlier, @latest.hash)
}
