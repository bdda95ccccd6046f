// Tests of how an Auditor's refusals are worded.

import ./auditor { Auditor, BadStored }
import ./excerpt { BadExcerpt }
import ./header { Header, Link, hash_payload }
import ./helpers { auditor_at, hash_at, log_of, refusal_of }
import ./links
import ./verifier { Proof }

// Returns a proof from `latest` to an entry 2^62 that doesn't exist. Making it takes only the
// auditor's history, which is any proof of entry 0.
fn made_up_growth(history: Proof) -> Proof {
  filler = hash_payload("any")
  var known = Map.of(history.headers, found => (found.position, found.hash()))
  var chain: List<Header> = [history.headers[0]]
  while chain[0].position < 1 << 62 {
    position = chain[0].position + (1 << chain[0].position.trailing_zeros())
    listed = List.filled_by(links.count(position), level => {
      target = position - (1 << level)
      Link { position: target, hash: known.get(target) else filler }
    })

    chain.insert(0, Header { position, payload_hash: filler, links: listed })
    known[position] = chain[0].hash()
  }

  Proof { headers: chain }
}

fn expect_names(reason: Str, positions: [Int]) {
  words = reason.replace(",", "").words().map(word => copy word)
  for position in positions { expect words.has("{position}") }
}

test "each refusal of what was stored says which part is wrong" {
  expect "{BadStored.bad_fresh_proof(:empty)}"
    == "the fresh proof is rejected: the proof has no headers"
  expect "{BadStored.bad_stored_proof(:empty)}"
    == "the stored proof is rejected: the proof has no headers"
  expect "{BadStored.bad_stored_excerpt(:altered)}"
    == "the stored excerpt is rejected: {BadExcerpt.altered}"
  expect "{BadStored.contradiction(:conflicting_links(4))}"
    == "the fresh proof contradicts what was stored: links to entry 4 carry different hashes"
}

test "a proof that ends at the wrong entry is refused by naming both entries" {
  log = log_of(13)
  var at_6 = auditor_at(log, 6)
  at_12 = auditor_at(log, 12)
  expect refusal_of(() => at_6.advance(log.build_proof(5, 12), hash_at(log, 12)))
    == "the proof ends at entry 5, but had to end at entry 6"
  expect refusal_of(() => { _ = at_12.verify(log.build_proof(2, 12), 3) })
    == "the proof ends at entry 2, but had to end at entry 3"

  stored = log.build_excerpt(3, 5, 9)
  expect refusal_of(() => {
    _ = at_12.verify_stored_excerpt(stored, 3, 5, log.build_proof(8, 12))
  }) == "the fresh proof is rejected: the proof ends at entry 8, but had to end at entry 9"
}

test "whichever call refuses a chain for where it ends names that entry, and the right one" {
  log = log_of(13)
  trusted = hash_at(log, 12)
  at_12 = auditor_at(log, 12)
  end = each(0..12)
  wanted = each(0..12)
  if end == wanted { return }

  chain = log.build_proof(end, 12)
  period = log.build_excerpt(end, end, 12)
  fresh = log.build_proof(12, 12)
  var follower = auditor_at(log, wanted)
  reasons: List<Text> = [
    refusal_of(() => { _ = chain.verify(wanted, trusted) }),
    refusal_of(() => { _ = at_12.verify(chain, wanted) }),
    refusal_of(() => follower.advance(chain, trusted)),
    refusal_of(() => { _ = at_12.verify_stored(chain, wanted, fresh) }),
    refusal_of(() => { _ = at_12.verify_stored(follower.history, 0, chain) }),
    refusal_of(() => {
      _ = at_12.verify_stored_excerpt(log.build_excerpt(0, 0, wanted), 0, 0, chain)
    }),
    // An excerpt's chain is a proof too.
    refusal_of(() => { _ = period.verify(wanted, wanted, trusted) }),
    refusal_of(() => { _ = at_12.verify_excerpt(period, wanted, wanted) }),
    refusal_of(() => {
      _ = at_12.verify_stored_excerpt(period, wanted, wanted, fresh)
    }),
    refusal_of(() => { _ = follower.catch_up(period, trusted) }),
  ]

  expect_names(each(reasons), [end, wanted])
  if end > 0 {
    expect_names(refusal_of(() => { _ = Auditor.new(chain, trusted) }), [end, 0])
  }
}

test "an auditor that trusted a made-up hash says where the real log's proof had to end" {
  log = log_of(14)
  saved = auditor_at(log, 12)
  made_up = made_up_growth(saved.history)
  var auditor = copy saved
  auditor.advance(made_up, made_up.headers[0].hash())
  expect refusal_of(() => auditor.advance(log.build_proof(12, 13), hash_at(log, 13)))
    == "the proof ends at entry 12, but had to end at entry {1 << 62}"
  expect refusal_of(() => {
    _ = auditor.catch_up(log.build_excerpt(12, 13, 13), hash_at(log, 13))
  }) == "the excerpt has 2 entries up to entry 13, but had to run from entry {1 << 62} to entry 13"

  // An older save is the way back.
  auditor = Auditor.new(saved.history, saved.latest.hash)
  expect auditor.advance(log.build_proof(12, 13), hash_at(log, 13)) succeeds
}
