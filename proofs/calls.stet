// Makes any of an auditor's calls, and reports what they showed, for the laws that are about every
// sequence of calls. `seen` is any list that has all the headers involved, so that a law can
// suppose that no two of them collide.

part of proved

// Any of the calls that an Auditor has, with any arguments.
pub type Call =
  | verify(Proof, Int)
  | verify_excerpt(Excerpt, Int, Int)
  | advance(Proof, Hash)
  | catch_up(Excerpt, Hash)
  | verify_stored(Proof, Int, Proof)
  | verify_stored_excerpt(Excerpt, Int, Int, Proof)

// Whether `seen` has each header that the call sends, or that its excerpt stands for.
spec fn Call.is_among(self, seen: [Header]) -> Bool {
  match self {
    :verify(chain, _) | :advance(chain, _) => is_among(chain.headers, seen)
    :verify_excerpt(sent, _, _) | :catch_up(sent, _) => stands_among(sent, seen)
    :verify_stored(stored, _, fresh) =>
      is_among(stored.headers, seen) and is_among(fresh.headers, seen)
    :verify_stored_excerpt(stored, _, _, fresh) =>
      stands_among(stored, seen) and is_among(fresh.headers, seen)
  }
}

spec fn stands_among(sent: Excerpt, seen: [Header]) -> Bool {
  every whole: AnyChain {
    if any first: Int {
      any last: Int { sent.stands_for(whole.headers, first, last) }
    } {
      is_among(whole.headers, seen)
    }
  }
}

// An auditor, and the calls that it makes before and after it's compared with another.
pub data Audit { start: Auditor, before: List<Call>, after: List<Call> }

spec fn Audit.is_among(self, seen: [Header]) -> Bool {
  is_among(@start.history.headers, seen)
    and (every call in @before { call.is_among(seen) })
    and (every call in @after { call.is_among(seen) })
}

// What a call showed of one entry, and the chain that it came from.
type Sighting { hash: Hash, payload_hash: Hash, chain: ProofOnly<List<Header>> }

spec fn Sighting.ends_its_chain(self) -> Bool {
  @chain.last() is some(end) and end.has_hash(@hash) and end.payload_hash == @payload_hash
}

spec fn Sighting.can_be_shown_by(self, holder: Auditor, position: Int, seen: [Header]) -> Bool {
  @ends_its_chain()
    and @chain[@chain.size - 1].position == position
    and can_show(holder, @chain[@chain.size - 1], seen)
}

// Makes the calls, and returns all that they showed of the entry at this position.
fn make_calls(
  edit follower: Auditor,
  calls: [Call],
  position: Int,
  seen: [Header],
) -> List<Sighting> {
  spec was = old follower
  spec is_known = never_collide(seen, seen)
    and is_among(was.history.headers, seen)
    and every call in calls { call.is_among(seen) }

  claim if is_known {
    follows(follower, was, seen) and keeps_showing(follower, was, seen)
  }

  claim if is_known {
    every found in result { found.can_be_shown_by(follower, position, seen) }
  }

  var sightings = List<Sighting>()
  for call in calls {
    invariant if is_known {
      follows(follower, was, seen) and keeps_showing(follower, was, seen)
    }

    invariant if is_known {
      every found in sightings { found.can_be_shown_by(follower, position, seen) }
    }

    if make_call(edit follower, call, position, seen) is some(found) {
      spec shown = AnyChain { headers: found.chain }
      prove if is_known {
        leads_to(shown.headers, follower, found.chain[found.chain.size - 1], seen)
      }

      sightings.push(found)
    }
  }

  sightings
}

// Makes the call, and returns what it showed of the entry at this position, if anything.
fn make_call(edit follower: Auditor, call: Call, position: Int, seen: [Header]) -> Sighting? {
  spec was = old follower
  spec is_known =
    never_collide(seen, seen) and is_among(was.history.headers, seen) and call.is_among(seen)

  claim (call is :advance(_, _) | :catch_up(_, _)) or identical(follower, was)
  claim if is_known {
    follows(follower, was, seen) and keeps_showing(follower, was, seen)
  }

  claim if result is some(found) {
    found.ends_its_chain() and is_valid(found.chain, position, follower.latest.hash)
  }

  claim if is_known and result is some(found) { is_among(found.chain, seen) }

  match call {
    :verify(chain, earlier) => {
      checked = follower.verify(chain, earlier) catch _ { return none }
      if checked.earlier().position != position { return none }
      Sighting {
        hash: checked.earlier().hash,
        payload_hash: checked.payload_hash(),
        chain: proof_only(chain.headers),
      }
    }
    :verify_excerpt(sent, first, last) => {
      checked = follower.verify_excerpt(sent, first, last) catch _ { return none }
      sighting_in(checked, position)
    }
    :advance(growth, new_hash) => {
      follower.advance(growth, new_hash) catch _ { return none }
      prove if is_known {
        follows(follower, was, seen) and keeps_showing(follower, was, seen)
      } by {
        growth_follows(was, growth.headers, follower, seen)
        growth_keeps_showing(was, growth.headers, follower, seen)
      }

      none
    }
    :catch_up(growth, new_hash) => {
      checked = follower.catch_up(growth, new_hash) catch _ { return none }
      prove if is_known {
        follows(follower, was, seen) and keeps_showing(follower, was, seen)
      } by {
        growth_follows(was, checked.chain, follower, seen)
        growth_keeps_showing(was, checked.chain, follower, seen)
      }

      sighting_in(checked, position)
    }
    :verify_stored(stored, earlier, fresh) => {
      checked = follower.verify_stored(stored, earlier, fresh) catch _ { return none }
      if checked.earlier().position != position { return none }
      Sighting {
        hash: checked.earlier().hash,
        payload_hash: checked.payload_hash(),
        chain: proof_only(joined(fresh.headers, stored.headers)),
      }
    }
    :verify_stored_excerpt(stored, first, last, fresh) => {
      checked = follower.verify_stored_excerpt(stored, first, last, fresh) catch _ { return none }
      entry = try checked.entries.first_where(found => found.position == position)
      Sighting {
        hash: entry.hash,
        payload_hash: entry.payload_hash,
        chain: proof_only(
          chain_through(joined(fresh.headers, checked.chain), entry, follower.latest.hash),
        ),
      }
    }
  }
}

fn sighting_in(checked: CheckedExcerpt, position: Int) -> Sighting? {
  claim if result is some(found) {
    found.ends_its_chain()
      and is_valid(found.chain, position, checked.later.hash)
      and is_among(found.chain, checked.chain)
  }

  entry = try checked.entries.first_where(found => found.position == position)
  Sighting {
    hash: entry.hash,
    payload_hash: entry.payload_hash,
    chain: proof_only(chain_to(checked, entry)),
  }
}
