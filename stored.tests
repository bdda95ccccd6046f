// Tests of checking a stored proof or excerpt, after the Auditor has moved on.

import json
import ./forgeries { forged_version, two_faced_headers }
import ./helpers { auditor_at, chain_of, expect_same, hash_at, log_of, texts }

test "a stored proof is checked after the auditor has moved on" {
  log = log_of(13)
  auditor = auditor_at(log, 12)
  stored = log.build_proof(2, 6)
  fresh = log.build_proof(6, 12)
  checked = auditor.verify_stored(stored, 2, fresh)
  expect checked.earlier() == Link { position: 2, hash: hash_at(log, 2) }
  expect checked.later() == Link { position: 6, hash: hash_at(log, 6) }
  expect checked.has_payload("e2")
  expect auditor.verify_stored(stored, 3, fresh) fails :bad_stored_proof(:wrong_end(2, 3))
  expect auditor.verify(stored, 2) fails :untrusted_start
  expect auditor == auditor_at(log, 12)
}

test "a fresh proof doesn't have to be the shortest" {
  log = log_of(13)
  auditor = auditor_at(log, 12)
  stored = log.build_proof(2, 6)
  shortest = auditor.verify_stored(stored, 2, log.build_proof(6, 12))
  longest = auditor.verify_stored(stored, 2, chain_of(log, [12, 11, 10, 9, 8, 7, 6]))
  expect longest.earlier() == shortest.earlier() and longest.later() == shortest.later()
  expect longest.payload_hash() == shortest.payload_hash()
}

test "every stored proof gives what it did against its own entry, however far the log has grown" {
  log = log_of(18)
  latest = each(0..18)
  auditor = auditor_at(log, latest)
  for later in 0..=latest {
    for earlier in 0..=later {
      stored = log_of(later + 1).build_proof(earlier, later)
      checked = auditor.verify_stored(stored, earlier, log.build_proof(later, latest))
      expect checked.earlier() == Link { position: earlier, hash: hash_at(log, earlier) }
      expect checked.later() == Link { position: later, hash: hash_at(log, later) }
      expect checked.has_payload("e{earlier}")
    }
  }
}

test "a stored proof or excerpt needs a fresh proof from its own entry to the latest" {
  log = log_of(13)
  auditor = auditor_at(log, 12)
  stored = log.build_proof(3, 9)
  period = log.build_excerpt(3, 5, 9, withhold: [4])
  (fresh, reason) = each(
    (log.build_proof(8, 12), Rejection.wrong_end(8, 9)),
    (log.build_proof(10, 12), Rejection.wrong_end(10, 9)),
    (log.build_proof(9, 11), Rejection.untrusted_start),
    (chain_of(log, [12, 9]), Rejection.unlisted_hop(12, 9)),
    (chain_of(log, []), Rejection.empty),
  )

  expect auditor.verify_stored(stored, 3, fresh) fails BadStored.bad_fresh_proof(reason)
  expect auditor.verify_stored_excerpt(period, 3, 5, fresh) fails BadStored.bad_fresh_proof(reason)
}

test "a stored proof is refused if it's empty, or from another log" {
  log = log_of(13)
  other = log_of(13, prefix: "x")
  auditor = auditor_at(log, 12)
  fresh = log.build_proof(9, 12)
  expect auditor.verify_stored(chain_of(log, []), 9, fresh) fails :bad_stored_proof(:empty)

  stored = other.build_proof(3, 9)
  expect auditor.verify_stored(stored, 3, fresh) fails :bad_stored_proof(:untrusted_start)
  expect auditor.verify_stored(stored, 3, other.build_proof(9, 12)) fails :bad_fresh_proof(
    :untrusted_start
  )
}

test "a stored proof can't show another version of an entry than the auditor does" {
  headers = two_faced_headers(13, from: 8, to: 4)
  forged_4 = forged_version(headers[4])
  auditor = Auditor.new(Proof { headers: [headers[8], headers[0]] }, headers[8].hash())
  expect auditor.verify(Proof { headers: [headers[8], forged_4] }, 4).has_payload("forged")

  // Nothing in either proof gives it away.
  fresh = Proof { headers: [headers[8], headers[7]] }
  stored = log_of(13).build_proof(4, 7)
  expect stored.verify(4, auditor.verify(fresh, 7).earlier().hash).has_payload("e4")
  expect auditor.verify_stored(stored, 4, fresh) fails :contradiction(:conflicting_links(4))
}

test "a stored excerpt is checked however far the auditor has moved on" {
  var log = log_of(13), auditor = auditor_at(log, 12)
  stored = json.decode<Excerpt>(json.encode(log.build_excerpt(3, 5, 9, withhold: [4])))
  checked = auditor.verify_stored_excerpt(stored, 3, 5, log.build_proof(9, 12))
  expect texts(checked) == ["e3", "?", "e5"] and checked.withheld() == [4]
  expect checked.later.position == 9
  expect "{checked.later.hash}"
    == "3d5122ffe5e34f7c53f9ea3a32c16c60ce59878f37889df8da385441ec0f85d2"
  expect auditor == auditor_at(log, 12)

  for position in 13..113 { _ = log.append("e{position}") }
  auditor.advance(log.build_proof(12, 112), hash_at(log, 112))
  expect_same(auditor.verify_stored_excerpt(stored, 3, 5, log.build_proof(9, 112)), checked)
}

test "a stored excerpt can be against the latest entry" {
  log = log_of(13)
  auditor = auditor_at(log, 12)
  stored = log.build_excerpt(5, 9, 12)
  expect_same(
    auditor.verify_stored_excerpt(stored, 5, 9, log.build_proof(12, 12)),
    auditor.verify_excerpt(stored, 5, 9),
  )
}

test "every stored excerpt gives what it did against its own entry" {
  log = log_of(13)
  latest = each(0..13)
  auditor = auditor_at(log, latest)
  for later in 0..=latest {
    fresh = log.build_proof(later, latest)
    for last in 0..=later {
      for first in 0..=last {
        withhold = [1, 4, 5].filter(position => first <= position <= last)
        stored = log.build_excerpt(first, last, later, withhold)
        expect_same(
          auditor.verify_stored_excerpt(stored, first, last, fresh),
          stored.verify(first, last, hash_at(log, later)),
        )
      }
    }
  }
}

test "a stored excerpt is refused if it's altered, or isn't the stretch asked for" {
  log = log_of(13)
  auditor = auditor_at(log, 12)
  fresh = log.build_proof(9, 12)
  var stored = log.build_excerpt(3, 5, 9, withhold: [4])
  expect auditor.verify_stored_excerpt(stored, 3, 6, fresh) fails :bad_stored_excerpt(
    :wrong_stretch(3, 5, 3, 6)
  )

  stored.contents[0] = :payload(copy "E3".bytes)
  expect auditor.verify_stored_excerpt(stored, 3, 5, fresh) fails :bad_stored_excerpt(:altered)

  stored.chain.headers.clear()
  expect auditor.verify_stored_excerpt(stored, 3, 5, fresh) fails :bad_stored_excerpt(
    :bad_chain(:empty)
  )
}

test "a stored excerpt is refused if it's from another log" {
  log = log_of(13)
  other = log_of(13, prefix: "x")
  auditor = auditor_at(log, 12)
  stored = other.build_excerpt(3, 5, 9)
  expect auditor.verify_stored_excerpt(
    stored,
    3,
    5,
    log.build_proof(9, 12),
  ) fails :bad_stored_excerpt(:bad_chain(:untrusted_start))
  expect auditor.verify_stored_excerpt(
    stored,
    3,
    5,
    other.build_proof(9, 12),
  ) fails :bad_fresh_proof(:untrusted_start)
}

test "an auditor refuses what was built against a newer entry, and stays where it is" {
  log = log_of(13)
  auditor = auditor_at(log, 6)
  stored = log.build_excerpt(3, 5, 9, withhold: [4])
  fresh = log.build_proof(9, 12)
  expect auditor.verify_stored_excerpt(stored, 3, 5, fresh) fails :bad_fresh_proof(:untrusted_start)
  expect auditor.verify_stored(stored.chain, 5, fresh) fails :bad_fresh_proof(:untrusted_start)
  expect auditor == auditor_at(log, 6)
}

test "a stored excerpt's stretch can't show another version of an entry than the auditor does" {
  headers = two_faced_headers(13, from: 8, to: 4)
  auditor = Auditor.new(Proof { headers: [headers[8], headers[0]] }, headers[8].hash())
  fresh = Proof { headers: [headers[8], headers[7]] }
  stored = log_of(13).build_excerpt(4, 7, 7)

  // The excerpt's own chain doesn't give it away. Only the headers that are rebuilt do.
  expect auditor.verify_stored(stored.chain, 7, fresh).has_payload("e7")
  expect auditor.verify_stored_excerpt(stored, 4, 7, fresh) fails :contradiction(
    :conflicting_links(4)
  )
}

test "a made-up proof or excerpt is refused, whether it's the stored or the fresh one" (
  chain: Proof,
  period: Excerpt,
  first: Int,
  last: Int,
) {
  log = log_of(13)
  auditor = auditor_at(log, 12)
  fresh = log.build_proof(9, 12)
  expect auditor.verify_stored(chain, first, fresh) fails _
  expect auditor.verify_stored_excerpt(period, first, last, fresh) fails _
  expect auditor.verify_stored(log.build_proof(3, 9), 3, chain) fails :bad_fresh_proof(_)
  expect auditor.verify_stored_excerpt(
    log.build_excerpt(3, 5, 9),
    3,
    5,
    chain,
  ) fails :bad_fresh_proof(_)
}

test "an auditor that's saved as text and resumed keeps its protection, and checks what it stored" {
  log = log_of(13)
  stored = json.encode(log.build_proof(4, 7))
  saved = auditor_at(log, 7)
  (history, hash) = (json.encode(saved.history), "{saved.latest.hash}")

  var auditor = Auditor.new(json.decode<Proof>(history), Hash.read(hash) else panic("it's a hash"))
  cheating = two_faced_headers(13, from: 8, to: 4)
  growth = Proof { headers: [cheating[8], cheating[7]] }
  expect auditor.advance(growth, cheating[8].hash()) fails :conflicting_links(4)
  auditor.advance(log.build_proof(7, 12), hash_at(log, 12))
  expect auditor.verify_stored(json.decode<Proof>(stored), 4, log.build_proof(7, 12))
    .has_payload("e4")
}
