// Tests of an Auditor that follows a log by excerpts.

import ./forgeries { excerpt_from, two_faced_headers }
import ./header { Link }
import ./helpers { auditor_at, hash_at, log_of, texts }
import ./links { Position }

test "an auditor catches up by an excerpt, just as it would by a proof" {
  log = log_of(13)
  trusted = hash_at(log, 12)
  var auditor = auditor_at(log, 6), by_proof = auditor_at(log, 6)
  news = auditor.catch_up(log.build_excerpt(6, 12, 12), trusted)
  expect texts(news) == ["e7", "e8", "e9", "e10", "e11", "e12"]
  expect news.later == Link { position: 12, hash: trusted }
  by_proof.advance(log.build_proof(6, 12), trusted)
  expect auditor == by_proof

  expect auditor.catch_up(log.build_excerpt(12, 12, 12), trusted).entries.is_empty()
  expect auditor == by_proof
  expect texts(auditor.verify_excerpt(log.build_excerpt(2, 4, 12), 2, 4)) == ["e2", "e3", "e4"]
  expect auditor.verify_excerpt(log.build_excerpt(2, 4, 11), 2, 4) fails :bad_chain(
    :untrusted_start
  )
}

test "an auditor that keeps catching up is given each new entry once" (spurts: List<u8>) {
  var log = log_of(1), auditor = auditor_at(log, 0), positions = List<Position>()
  for spurt in spurts {
    for _ in 0..spurt % 8 { _ = log.append("e{log.size()}") }
    newest = log.size() - 1
    was = auditor.latest.position
    growth = log.build_excerpt(was, newest, newest, withhold: [was, newest])
    news = auditor.catch_up(growth, hash_at(log, newest))
    expect auditor == auditor_at(log, newest)
    expect news.withheld() == if newest > was { [newest][..] } else { [] }
    for entry in news.entries {
      expect entry.has_payload("e{entry.position}")
      positions.push(entry.position)
    }
  }

  expect positions == List.filled_by(log.size() - 1, at => at + 1)
}

test "an auditor doesn't catch up by an excerpt that starts or ends elsewhere" {
  log = log_of(13)
  trusted = hash_at(log, 12)
  var auditor = auditor_at(log, 6)
  expect auditor.catch_up(log.build_excerpt(5, 12, 12), trusted) fails :wrong_stretch(8, 12, 6, 12)
  expect auditor.catch_up(log.build_excerpt(7, 12, 12), trusted) fails :wrong_stretch(6, 12, 6, 12)
  expect auditor.catch_up(log.build_excerpt(6, 11, 12), trusted) fails :wrong_stretch(6, 11, 6, 12)
  expect auditor.catch_up(log.build_excerpt(6, 11, 11), trusted) fails :bad_chain(:untrusted_start)
  expect auditor.catch_up(log.build_excerpt(5, 5, 5), hash_at(log, 5)) fails :wrong_stretch(
    1,
    5,
    6,
    5,
  )

  var no_chain = log.build_excerpt(6, 12, 12)
  no_chain.chain.headers.clear()
  expect auditor.catch_up(no_chain, trusted) fails :bad_chain(:empty)
  expect auditor == auditor_at(log, 6)
}

test "an auditor doesn't catch up by an excerpt that contradicts its history" {
  honest = log_of(13)
  headers = two_faced_headers(13, from: 8, to: 4)
  growth = excerpt_from(headers, 7, 12, 12)

  // Nothing in the excerpt itself gives it away.
  expect growth.verify(7, 12, headers[12].hash()).entries.size == 6

  var auditor = auditor_at(honest, 7)
  expect auditor.catch_up(growth, headers[12].hash()) fails :bad_chain(:conflicting_links(4))
  expect auditor == auditor_at(honest, 7)
  expect auditor.catch_up(honest.build_excerpt(7, 12, 12), hash_at(honest, 12)).entries.size == 5
  expect auditor == auditor_at(honest, 12)
}

test "an auditor doesn't catch up with a rewritten log" {
  forged = log_of(14, forged_at: each(0..=7))
  var auditor = auditor_at(log_of(14), 7)
  expect auditor.catch_up(forged.build_excerpt(7, 13, 13), hash_at(forged, 13)) fails :bad_chain(
    :hash_mismatch(7)
  )
  expect auditor == auditor_at(log_of(14), 7)
}
