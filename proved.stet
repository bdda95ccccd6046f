// Laws about what an attacker can't do, and what an honest operator always can. Nothing here runs.
// A law about an attacker supposes that the headers and payloads in question aren't a SHA-256
// collision, which no proof can rule out.
//
// The laws are grouped by subject, as in README.md. What one call does is claimed on that call, in
// its own module. The lemmas are in proofs/, and so are the Call and Audit that two laws take.

part proofs/calls, proofs/chains, proofs/comparing, proofs/following, proofs/honest

import sha256
import ./auditor { Auditor }
import ./excerpt { CheckedEntry, CheckedExcerpt, Excerpt }
import ./header { Hash, Header, Link, hashed_bytes, is_payload_hash }
import ./history { takes_longest_links }
import ./links { Position, is_link, links_never_cross }
import ./log { SkipLog }
import ./verifier { Checked, Proof, hop_is_a_link, is_chain, is_valid, joined }

// ---- Collisions ----

spec fn collide(a: Header, b: Header) -> Bool {
  hashed_bytes(a) != hashed_bytes(b)
    and sha256.sha256_of(hashed_bytes(a)) == sha256.sha256_of(hashed_bytes(b))
}

spec fn never_collide(a: [Header], b: [Header]) -> Bool {
  every x in a {
    every y in b { not collide(x, y) }
  }
}

// Whether none of these headers collides with one of the log's.
spec fn never_collide_with(log: SkipLog, chain: [Header]) -> Bool {
  every shown in chain {
    every position in 0..log.size() {
      log.header(position) is some(real) and not collide(shown, real)
    }
  }
}

spec fn payloads_collide(a: [u8], b: [u8]) -> Bool {
  a != b and sha256.sha256_of([0] + a) == sha256.sha256_of([0] + b)
}

// ---- Proofs ----

// A proof that passes against one of a log's hashes has only that log's own headers.
pub proof fn no_entry_can_be_forged(log: SkipLog, chain: [Header], earlier: Int, later: Int) {
  require log.hash(later) is some(trusted) and is_valid(chain, earlier, trusted)
  require never_collide_with(log, chain)
  claim chain[0].position == later
  claim every shown in chain { log.header(shown.position) == shown }

  prove every at in 0..chain.size { log.header(chain[at].position) == chain[at] } by {
    is_genuine(log, chain, earlier, later, at)
  }
}

// What an auditor acts on is true of the log. A result that was checked against one of its hashes
// gives the earlier entry's real hash, and accepts that entry's payload and no other.
pub proof fn checked_results_are_true(
  log: SkipLog,
  chain: Proof,
  earlier: Int,
  later: Int,
  trusted: Hash,
  payload: [u8],
) {
  require log.hash(later) == trusted, never_collide_with(log, chain.headers)
  require if log.payload(earlier) is some(real) { not payloads_collide(payload, real) }
  claim if chain.verify(earlier, trusted) returns checked {
    checked.later().position == later
      and checked.earlier().hash == log.hash(earlier)
      and checked.has_payload(payload) == (log.payload(earlier) == payload)
  }

  if is_valid(chain.headers, earlier, trusted) {
    no_entry_can_be_forged(log, chain.headers, earlier, later)
  }
}

// ---- Excerpts ----

// Every excerpt that an honest log builds passes, and withholds just what the operator named.
pub fn honest_excerpts_pass(
  log: SkipLog,
  first: Int,
  last: Int,
  later: Link,
  withhold: [Int],
) -> CheckedExcerpt {
  proved require log.hash(later.position) == later.hash
  claim never panics
  claim succeeds
    == (0 <= first <= last <= later.position
      and every position in withhold { first <= position <= last })

  claim if succeeds {
    every entry in result.entries { (entry.payload is none) == withhold.has(entry.position) }
  }

  sent = log.build_excerpt(first, last, later.position, withhold)
  whole = own_chain(log, sent, first, last, later.hash)
  prove sent.stands_for(whole.headers, first, last)
  sent.verify(first, last, later.hash)
}

// An excerpt that passes against one of a log's hashes shows exactly that log's entries from
// `first` to `last`, in order.
pub proof fn excerpts_show_the_true_stretch(
  log: SkipLog,
  sent: Excerpt,
  first: Int,
  last: Int,
  later: Int,
  trusted: Hash,
) {
  require log.hash(later) == trusted
  claim if sent.verify(first, last, trusted) returns checked {
    if never_collide_with(log, checked.chain) {
      checked.later == Link { position: later, hash: trusted }
        and checked.entries.size == last - first + 1
        and every at, entry in checked.entries {
          entry.position == first + at and is_true_of(log, entry)
        }
    }
  }

  if sent.verify(first, last, trusted) returns checked {
    if never_collide_with(log, checked.chain) { checked_entries_are_true(log, checked, later, []) }
  }
}

// The entries are true whichever call returned them, and a payload that's disclosed later passes
// its entry's test only if it's the real one.
pub proof fn checked_entries_are_true(
  log: SkipLog,
  checked: CheckedExcerpt,
  later: Int,
  disclosed: [u8],
) {
  require log.hash(later) == checked.later.hash, never_collide_with(log, checked.chain)
  claim checked.later.position == later
  claim every entry in checked.entries { is_true_of(log, entry) }
  claim every entry in checked.entries {
    log.payload(entry.position) is some(real)
      and (entry.has_payload(disclosed) == (disclosed == real) or payloads_collide(disclosed, real))
  }

  no_entry_can_be_forged(log, checked.chain, checked.chain[checked.chain.size - 1].position, later)
}

// Whether the entry has the log's hashes for its position, and the log's payload if it shows one.
spec fn is_true_of(log: SkipLog, entry: CheckedEntry) -> Bool {
  entry.hash == log.hash(entry.position)
    and log.payload(entry.position) is some(real)
    and is_payload_hash(entry.payload_hash, real)
    and if entry.payload is some(shown) {
      shown == real or payloads_collide(shown, real)
    } else {
      true
    }
}

// ---- Following a log ----

// An auditor can start at any entry of an honest log, and then has only that log's headers.
pub fn honest_start_is_accepted(log: SkipLog, position: Int) -> Auditor {
  claim succeeds == (0 <= position < log.size())
  claim if succeeds {
    result.latest.position == position and log.has_all(result.history.headers)
  }

  history = log.build_proof(0, position)
  Auditor.new(history, history.headers[0].hash())
}

// Such an auditor accepts the log's proof for any entry from its latest one on, and afterward it
// still has only the log's headers. Appending keeps that true too, since it changes no header.
pub fn honest_growth_is_accepted(log: SkipLog, edit follower: Auditor, newer: Link) {
  proved require log.has_all(follower.history.headers)
  proved require log.hash(newer.position) == newer.hash, newer.position >= follower.latest.position
  claim succeeds and follower.latest == newer and log.has_all(follower.history.headers)

  growth = log.build_proof(follower.latest.position, newer.position)
  proof own_links_agree(log, joined(growth.headers, follower.history.headers))
  follower.advance(growth, newer.hash)
}

// An auditor that has only an honest log's headers catches up by that log's excerpt, every time,
// and afterward it still has only the log's headers.
pub fn honest_catch_up_is_accepted(
  log: SkipLog,
  edit follower: Auditor,
  newer: Link,
  withhold: [Int],
) {
  proved require log.has_all(follower.history.headers)
  proved require log.hash(newer.position) == newer.hash, newer.position >= follower.latest.position
  proved require every position in withhold {
    follower.latest.position <= position <= newer.position
  }

  claim never panics
  claim succeeds and follower.latest == newer and log.has_all(follower.history.headers)

  first = follower.latest.position
  growth = log.build_excerpt(first, newer.position, newer.position, withhold)
  whole = own_chain(log, growth, first, newer.position, newer.hash)
  proof own_links_agree(log, joined(whole.headers, follower.history.headers))
  news = follower.catch_up(growth, newer.hash)
  prove news.chain == whole.headers by {
    excerpt.stands_for_one_chain(growth, news.chain, whole.headers, first, newer.position)
  }
}

// An auditor that's resumed from what it saved is the same auditor.
pub proof fn resuming_loses_nothing(saved: Auditor) {
  claim Auditor.new(saved.history, saved.latest.hash) == saved
}

// ---- Stored proofs and excerpts ----

// A proof that an honest log built passes with that log's fresh proof, however far the log has
// grown and the auditor has followed it.
pub fn honest_stored_proofs_pass(
  older: SkipLog,
  log: SkipLog,
  follower: Auditor,
  earlier: Int,
  later: Int,
) -> Checked {
  proved require has_grown_from(log, older), log.has_all(follower.history.headers)
  proved require 0 <= earlier <= later < older.size(), later <= follower.latest.position
  claim never panics
  claim succeeds and result.later().position == later and result.later().hash == older.hash(later)

  stored = older.build_proof(earlier, later)
  fresh = log.build_proof(later, follower.latest.position)
  spec hash = older.hash(later) else follower.latest.hash
  proof own_chains_join(log, follower, stored.headers, earlier, fresh.headers, hash)
  follower.verify_stored(stored, earlier, fresh)
}

// So does an excerpt, and it withholds just what the operator named.
pub fn honest_stored_excerpts_pass(
  older: SkipLog,
  log: SkipLog,
  follower: Auditor,
  first: Int,
  last: Int,
  later: Link,
  withhold: [Int],
) -> CheckedExcerpt {
  proved require has_grown_from(log, older), log.has_all(follower.history.headers)
  proved require older.hash(later.position) == later.hash
  proved require 0 <= first <= last <= later.position <= follower.latest.position
  proved require every position in withhold { first <= position <= last }
  claim never panics
  claim succeeds and result.later == later
  claim if succeeds {
    every entry in result.entries { (entry.payload is none) == withhold.has(entry.position) }
  }

  stored = older.build_excerpt(first, last, later.position, withhold)
  fresh = log.build_proof(later.position, follower.latest.position)
  whole = own_chain(older, stored, first, last, later.hash)
  proof own_chains_join(log, follower, whole.headers, first, fresh.headers, later.hash)
  follower.verify_stored_excerpt(stored, first, last, fresh)
}

// Whether `log` could be `older` after some appends, which change no earlier entry.
spec fn has_grown_from(log: SkipLog, older: SkipLog) -> Bool {
  every position in 0..older.size() { log.header(position) == older.header(position) }
}

// A stored proof gives just what it would against the hash of its later entry.
pub proof fn stored_proofs_give_the_usual_result(
  follower: Auditor,
  stored: Proof,
  earlier: Int,
  fresh: Proof,
) {
  claim if follower.verify_stored(stored, earlier, fresh) returns checked {
    identical(checked, stored.verify(earlier, checked.later().hash))
  }
}

// So does a stored excerpt.
pub proof fn stored_excerpts_give_the_usual_result(
  follower: Auditor,
  stored: Excerpt,
  first: Int,
  last: Int,
  fresh: Proof,
) {
  claim if follower.verify_stored_excerpt(stored, first, last, fresh) returns checked {
    identical(checked, stored.verify(first, last, checked.later.hash))
  }
}

// If the auditor's latest entry is a log's, that later entry is the log's too. So the laws about
// checking against one of a log's hashes cover what was stored.
pub proof fn stored_results_name_a_true_entry(
  log: SkipLog,
  follower: Auditor,
  stored: [Header],
  earlier: Int,
  fresh: [Header],
  hash: Hash,
) {
  require log.hash(follower.latest.position) == follower.latest.hash
  require follower.accepts_stored(stored, earlier, fresh, hash), never_collide_with(log, fresh)
  claim log.hash(stored[0].position) == hash

  no_entry_can_be_forged(log, fresh, stored[0].position, follower.latest.position)
  prove log.header(stored[0].position) == fresh[fresh.size - 1]
}

// ---- A cheating operator ----

// Even an operator who made up every header can't show two versions of an entry under one hash, by
// two proofs.
pub proof fn one_hash_fixes_each_entry(a: [Header], b: [Header], earlier: Int, trusted: Hash) {
  require is_valid(a, earlier, trusted), is_valid(b, earlier, trusted), never_collide(a, b)
  claim a[a.size - 1] == b[b.size - 1]

  hash_fixes_header(a[0], b[0], trusted)
  end_alike(a, b, 0, 0)
}

// Nor can it by two excerpts.
pub proof fn excerpts_agree(
  a: CheckedExcerpt,
  b: CheckedExcerpt,
  x: CheckedEntry,
  y: CheckedEntry,
) {
  require a.later.hash == b.later.hash, never_collide(a.chain, b.chain)
  require a.entries.has(x), b.entries.has(y), x.position == y.position
  claim x.hash == y.hash and x.payload_hash == y.payload_hash
  claim if x.payload is some(one) and y.payload is some(other) {
    one == other or payloads_collide(one, other)
  }

  one_hash_fixes_each_entry(chain_to(a, x), chain_to(b, y), x.position, a.later.hash)
}

// Nor by an excerpt and a proof.
pub proof fn excerpts_agree_with_proofs(
  checked: CheckedExcerpt,
  entry: CheckedEntry,
  chain: Proof,
) {
  require checked.entries.has(entry), never_collide(checked.chain, chain.headers)
  claim if chain.verify(entry.position, checked.later.hash) returns shown {
    shown.earlier().hash == entry.hash and shown.payload_hash() == entry.payload_hash
  }

  if is_valid(chain.headers, entry.position, checked.later.hash) {
    one_hash_fixes_each_entry(
      chain_to(checked, entry),
      chain.headers,
      entry.position,
      checked.later.hash,
    )
  }
}

// An auditor makes a call that shows an entry, then any number of calls, and then another that
// shows that position. Returns false if the two showed different entries, which never happens.
pub fn no_call_shows_another_version(
  start: Auditor,
  before: Call,
  between: [Call],
  after: Call,
  position: Int,
  seen: [Header],
) -> Bool {
  spec is_known = never_collide(seen, seen)
    and is_among(start.history.headers, seen)
    and before.is_among(seen)
    and after.is_among(seen)
    and every call in between { call.is_among(seen) }

  claim if is_known { result }

  var follower = copy start
  first = make_call(edit follower, before, position, seen) else return true
  spec holder = follower
  for call in between {
    // The auditor keeps to the history that it had when it first showed the entry.
    invariant if is_known { follows(follower, holder, seen) }

    _ = make_call(edit follower, call, position, seen)
  }

  second = make_call(edit follower, after, position, seen) else return true
  prove if is_known {
    first.chain[first.chain.size - 1] == second.chain[second.chain.size - 1]
  } by {
    followers_agree(follower, holder, first.chain, second.chain, position, seen)
  }

  first.hash == second.hash and first.payload_hash == second.payload_hash
}

// ---- Comparing two auditors ----

// Auditors that have followed one honest log always agree, by that log's proof.
pub fn honest_auditors_agree(log: SkipLog, ahead: Auditor, behind: Auditor) -> Checked {
  proved require log.has_all(ahead.history.headers), log.has_all(behind.history.headers)
  proved require behind.latest.position <= ahead.latest.position
  claim succeeds and result.later() == behind.latest

  fresh = log.build_proof(behind.latest.position, ahead.latest.position)
  proof own_chains_join(log, ahead, behind.history.headers, 0, fresh.headers, behind.latest.hash)
  ahead.verify_stored(behind.history, 0, fresh)
}

// Two auditors make any calls, are compared as README.md says, and make any more. Returns false if
// they agreed, and yet ever showed different versions of an entry that both had reached by then.
// That never happens.
pub fn agreed_auditors_show_one_past(
  one: Audit,
  other: Audit,
  fresh: Proof,
  position: Int,
  seen: [Header],
) -> Bool {
  spec is_known = never_collide(seen, seen)
    and one.is_among(seen)
    and other.is_among(seen)
    and is_among(fresh.headers, seen)

  claim if is_known { result }

  var ahead = copy one.start, behind = copy other.start
  var by_ahead = make_calls(edit ahead, one.before, position, seen)
  var by_behind = make_calls(edit behind, other.before, position, seen)

  checked = ahead.verify_stored(behind.history, 0, fresh) catch _ { return true }
  if position > min(ahead.latest.position, behind.latest.position) { return true }
  spec agreed = behind
  prove if is_known { follows(ahead, agreed, seen) } by {
    agreement_follows(ahead, agreed, fresh.headers, checked.later().hash, seen)
  }

  by_ahead.append(make_calls(edit ahead, one.after, position, seen))
  by_behind.append(make_calls(edit behind, other.after, position, seen))

  // Both have kept to the history that they agreed on, and can still show all that they ever did.
  prove if is_known {
    follows(ahead, agreed, seen) and follows(behind, agreed, seen)
  }

  prove if is_known {
    every a in by_ahead { a.can_be_shown_by(ahead, position, seen) }
  }

  prove if is_known {
    every b in by_behind { b.can_be_shown_by(behind, position, seen) }
  }

  prove every a in by_ahead {
    every b in by_behind {
      if is_known { a.chain.last() == b.chain.last() }
    }
  } by {
    if is_known {
      followers_show_alike(
        agreed,
        ahead,
        behind,
        a.chain[a.chain.size - 1],
        b.chain[b.chain.size - 1],
        seen,
      )
    }
  }

  by_ahead.all(a => by_behind.all(b => a.hash == b.hash and a.payload_hash == b.payload_hash))
}
