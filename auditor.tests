// Tests of an Auditor that follows a log by proofs. Its other tests are in catching_up.tests,
// stored.tests, comparing.tests, refusals.tests and tangled.tests.

import ./forgeries { forged_version, two_faced_headers }
import ./header { hash_payload }
import ./helpers { auditor_at, chain_of, hash_at, header_at, log_of, refusal_of }

test "an auditor follows an honest log, and keeps only the shortest history" (spurts: List<u8>) {
  var log = log_of(1), auditor = auditor_at(log, 0)
  for spurt in spurts {
    for _ in 0..spurt % 8 { _ = log.append("e{log.size()}") }
    newest = log.size() - 1
    auditor.advance(log.build_proof(auditor.latest.position, newest), hash_at(log, newest))
    expect auditor.latest == Link { position: newest, hash: hash_at(log, newest) }
    expect auditor.history == log.build_proof(0, newest)

    earlier = spurt % log.size()
    expect auditor.verify(log.build_proof(earlier, newest), earlier).has_payload("e{earlier}")
  }
}

test "an auditor resumes from what it saved, even if it was given a long chain" {
  log = log_of(8)
  auditor = Auditor.new(chain_of(log, [7, 6, 5, 4, 3, 2, 1, 0]), hash_at(log, 7))
  expect auditor.history == chain_of(log, [7, 6, 4, 0])
  expect Auditor.new(auditor.history, auditor.latest.hash) == auditor
}

test "an auditor needs a history that goes back to entry 0" {
  log = log_of(8)
  expect Auditor.new(log.build_proof(4, 7), hash_at(log, 7)) fails :wrong_end(4, 0)
}

test "an auditor at the highest position keeps 64 headers" {
  // Entry 2^63 − 1 gets back to 0 by losing one bit at a time, so this adds them from the top.
  filler = hash_payload("any")
  var chain: List<Header> = [Header { position: 0, payload_hash: filler, links: [] }]
  for bit in reverse 0..63 {
    position = chain[0].position + (1 << bit)
    listed = List.filled_by(bit + 1, level => Link {
      position: position - (1 << level),
      hash: if level == bit { chain[0].hash() } else { filler },
    })

    chain.insert(0, Header { position, payload_hash: filler, links: listed })
  }

  auditor = Auditor.new(Proof { headers: chain }, chain[0].hash())
  expect auditor.latest.position == Int.max_value() and auditor.history.headers.size == 64
}

test "a rewritten, shortened or skipped history is refused, and changes nothing" {
  honest = log_of(14)
  forged = log_of(14, forged_at: each(0..=7))
  var auditor = auditor_at(honest, 7)
  expect auditor.advance(forged.build_proof(7, 13), hash_at(forged, 13)) fails :hash_mismatch(7)
  expect auditor.advance(honest.build_proof(6, 6), hash_at(honest, 6)) fails :wrong_end(6, 7)
  expect auditor.advance(honest.build_proof(0, 13), hash_at(honest, 13)) fails :wrong_end(0, 7)
  expect auditor.verify(forged.build_proof(0, 7), 0) fails :untrusted_start
  expect auditor == auditor_at(honest, 7)
}

test "an auditor can follow either copy of a log that grew apart, but can't cross over" {
  var original = log_of(8)
  var copied = copy original
  for position in 8..13 {
    _ = original.append("e{position}")
    _ = copied.append("x{position}")
  }

  for position in 0..8 { expect copied.hash(position) == hash_at(original, position) }

  var one = auditor_at(original, 7), other = auditor_at(original, 7)
  one.advance(copied.build_proof(7, 12), hash_at(copied, 12))
  expect one == auditor_at(copied, 12)
  other.advance(original.build_proof(7, 9), hash_at(original, 9))
  expect refusal_of(() => other.advance(copied.build_proof(9, 12), hash_at(copied, 12)))
    == "the header of entry 9 doesn't match the link to it"
  expect other == auditor_at(original, 9)
}

test "a new link can't jump over the latest entry to a forged one" {
  honest = log_of(9)
  two_faced = two_faced_headers(9, from: 8, to: 4)[8]
  var auditor = auditor_at(honest, 7)
  growth = Proof { headers: [two_faced, header_at(honest, 7)] }

  // Nothing in the proof itself gives it away.
  expect growth.verify(7, two_faced.hash()).earlier() == auditor.latest
  expect auditor.advance(growth, two_faced.hash()) fails :conflicting_links(4)
}

// README.md warns of this. No one proof has both versions of entry 4, so no check can notice.
test "the hash that a check returns can vouch for another past than the trusted hash does" {
  honest = log_of(9)
  two_faced = two_faced_headers(9, from: 8, to: 4)[8]
  forged_4 = forged_version(header_at(honest, 4))
  auditor = Auditor.new(Proof { headers: [two_faced, header_at(honest, 0)] }, two_faced.hash())
  expect auditor.verify(Proof { headers: [two_faced, forged_4] }, 4).has_payload("forged")

  entry_7 = auditor.verify(Proof { headers: [two_faced, header_at(honest, 7)] }, 7).earlier()
  onward = chain_of(honest, [7, 6, 4])
  expect onward.verify(4, entry_7.hash).has_payload("e4")

  // Asked about the whole chain, the auditor refuses the second version.
  expect auditor.verify(
    Proof { headers: [two_faced] + onward.headers },
    4,
  ) fails :conflicting_links(4)
}

test "a tampered link that jumps over the latest entry is always caught" {
  size = 25
  honest = log_of(size)
  from = each(1..size)
  for link in header_at(honest, from).links {
    tampered = two_faced_headers(size, from, link.position)
    for accepted in link.position + 1..from {
      for newest in from..size {
        route = honest.build_proof(accepted, newest).headers
        growth = Proof { headers: route.map(step => tampered[step.position]) }
        var auditor = auditor_at(honest, accepted)
        expect auditor.advance(growth, tampered[newest].hash()) fails :conflicting_links(_)
      }
    }
  }
}
