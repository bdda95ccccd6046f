import json
import random
import ./excerpt { Content }
import ./header { hash_payload }
import ./forgeries { earlier_hashes_of, excerpt_from, forged_version, two_faced_headers }
import ./helpers { chain_of, expect_same, hash_at, header_at, log_of, refusal_of, texts }
import ./links
import ./log { SkipLog }

fn auditor_at(log: SkipLog, position: Int) -> Auditor {
  Auditor.new(log.build_proof(0, position), hash_at(log, position))
}

test "an auditor follows an honest log, and keeps only the shortest history" (spurts: List<u8>) {
  var log = log_of(1), auditor = auditor_at(log, 0)
  for spurt in spurts {
    for _ in 0..spurt % 8 { _ = log.append("e{log.size()}") }
    newest = log.size() - 1
    auditor.advance(log.build_proof(auditor.latest.position, newest), hash_at(log, newest))
    expect auditor.latest == Link { position: newest, hash: hash_at(log, newest) }
    expect auditor.history == log.build_proof(0, newest)

    earlier = spurt % log.size()
    expect auditor.verify(log.build_proof(earlier, newest), earlier).has_payload("e{earlier}")
  }
}

test "an auditor resumes from what it saved, even if it was given a long chain" {
  log = log_of(8)
  auditor = Auditor.new(chain_of(log, [7, 6, 5, 4, 3, 2, 1, 0]), hash_at(log, 7))
  expect auditor.history == chain_of(log, [7, 6, 4, 0])
  expect Auditor.new(auditor.history, auditor.latest.hash) == auditor
}

test "an auditor needs a history that goes back to entry 0" {
  log = log_of(8)
  expect Auditor.new(log.build_proof(4, 7), hash_at(log, 7)) fails :wrong_end(4, 0)
}

test "an auditor at the highest position keeps 64 headers" {
  // Entry 2^63 − 1 gets back to 0 by losing one bit at a time, so this adds them from the top.
  filler = hash_payload("any")
  var chain: List<Header> = [Header { position: 0, payload_hash: filler, links: [] }]
  for bit in reverse 0..63 {
    position = chain[0].position + (1 << bit)
    listed = List.filled_by(bit + 1, level => Link {
      position: position - (1 << level),
      hash: if level == bit { chain[0].hash() } else { filler },
    })

    chain.insert(0, Header { position, payload_hash: filler, links: listed })
  }

  auditor = Auditor.new(Proof { headers: chain }, chain[0].hash())
  expect auditor.latest.position == Int.max_value() and auditor.history.headers.size == 64
}

test "a rewritten, shortened or skipped history is refused, and changes nothing" {
  honest = log_of(14)
  forged = log_of(14, forged_at: each(0..=7))
  var auditor = auditor_at(honest, 7)
  expect auditor.advance(forged.build_proof(7, 13), hash_at(forged, 13)) fails :hash_mismatch(7)
  expect auditor.advance(honest.build_proof(6, 6), hash_at(honest, 6)) fails :wrong_end(6, 7)
  expect auditor.advance(honest.build_proof(0, 13), hash_at(honest, 13)) fails :wrong_end(0, 7)
  expect auditor.verify(forged.build_proof(0, 7), 0) fails :untrusted_start
  expect auditor == auditor_at(honest, 7)
}

test "an auditor can follow either copy of a log that grew apart, but can't cross over" {
  var original = log_of(8)
  var copied = copy original
  for position in 8..13 {
    _ = original.append("e{position}")
    _ = copied.append("x{position}")
  }

  for position in 0..8 { expect copied.hash(position) == hash_at(original, position) }

  var one = auditor_at(original, 7), other = auditor_at(original, 7)
  one.advance(copied.build_proof(7, 12), hash_at(copied, 12))
  expect one == auditor_at(copied, 12)
  other.advance(original.build_proof(7, 9), hash_at(original, 9))
  expect refusal_of(() => other.advance(copied.build_proof(9, 12), hash_at(copied, 12)))
    == "the header of entry 9 doesn't match the link to it"
  expect other == auditor_at(original, 9)
}

test "a new link can't jump over the latest entry to a forged one" {
  honest = log_of(9)
  two_faced = two_faced_headers(9, from: 8, to: 4)[8]
  var auditor = auditor_at(honest, 7)
  growth = Proof { headers: [two_faced, header_at(honest, 7)] }

  // Nothing in the proof itself gives it away.
  expect growth.verify(7, two_faced.hash()).earlier() == auditor.latest
  expect auditor.advance(growth, two_faced.hash()) fails :conflicting_links(4)
}

// README.md warns of this. No one proof has both versions of entry 4, so no check can notice.
test "the hash that a check returns can vouch for another past than the trusted hash does" {
  honest = log_of(9)
  two_faced = two_faced_headers(9, from: 8, to: 4)[8]
  forged_4 = forged_version(header_at(honest, 4))
  auditor = Auditor.new(Proof { headers: [two_faced, header_at(honest, 0)] }, two_faced.hash())
  expect auditor.verify(Proof { headers: [two_faced, forged_4] }, 4).has_payload("forged")

  entry_7 = auditor.verify(Proof { headers: [two_faced, header_at(honest, 7)] }, 7).earlier()
  onward = chain_of(honest, [7, 6, 4])
  expect onward.verify(4, entry_7.hash).has_payload("e4")

  // Asked about the whole chain, the auditor refuses the second version.
  expect auditor.verify(
    Proof { headers: [two_faced] + onward.headers },
    4,
  ) fails :conflicting_links(4)
}

test "a tampered link that jumps over the latest entry is always caught" {
  size = 25
  honest = log_of(size)
  from = each(1..size)
  for link in header_at(honest, from).links {
    tampered = two_faced_headers(size, from, link.position)
    for accepted in link.position + 1..from {
      for newest in from..size {
        route = honest.build_proof(accepted, newest).headers
        growth = Proof { headers: route.map(step => tampered[step.position]) }
        var auditor = auditor_at(honest, accepted)
        expect auditor.advance(growth, tampered[newest].hash()) fails :conflicting_links(_)
      }
    }
  }
}

// Returns two versions of each entry, by position. Most links stay within a version, but about one
// in six crosses to the other.
fn tangled_log(size: Size, edit rng: random.Rng) -> List<List<Header>> {
  var entries = List<List<Header>>()
  for position in 0..size {
    var versions = List<Header>()
    for version in 0..2 {
      listed = List.filled_by(links.count(position), level => {
        target = position - (1 << level)
        linked = if rng.below(6) == 0 { 1 - version } else { version }
        Link { position: target, hash: entries[target][linked].hash() }
      })

      payload_hash = hash_payload("e{position}, version {version}")
      versions.push(Header { position, payload_hash, links: listed })
    }

    entries.push(versions)
  }

  entries
}

// Returns every chain that follows links from this header, and goes no further back than `lowest`.
fn all_chains(entries: [List<Header>], top: Header, lowest: Int) -> List<Proof> {
  var chains: List<Proof> = [Proof { headers: [top] }]
  for link in top.links {
    if link.position < lowest { break }
    next = entries[link.position].first_where(found => found.hash() == link.hash)
      else panic("each link names one of the versions")
    for rest in all_chains(entries, next, lowest) {
      chains.push(Proof { headers: [top] + rest.headers })
    }
  }

  chains
}

// Every link in an accepted chain has to agree with all that the auditor has seen, even if no chain
// follows it, and the header that it contradicts has long since left the history.
fn expect_links_agree(accepted: Proof, edit shown: Map<Position, Link>) {
  for link in accepted.headers.flat_map(found => found.links) {
    expect shown.get_or_insert(link.position, link) == link
  }
}

test "however an operator tangles two logs, an auditor sees one version of each entry" (seed: u64) {
  var rng = random.new(seed), shown = Map<Position, Link>()
  entries = tangled_log(13, edit rng)
  var auditor = Auditor.new(Proof { headers: [entries[0][0]] }, entries[0][0].hash())
  for position in 1..entries.size {
    // Leaving some entries out makes the auditor advance by longer steps.
    if rng.below(3) == 0 { continue }
    for offered in entries[position] {
      for growth in all_chains(entries, offered, auditor.latest.position) {
        auditor.advance(growth, offered.hash()) catch _ { continue }
        expect auditor.latest == Link { position, hash: offered.hash() }
        expect_links_agree(growth, edit shown)
      }
    }

    for chain in all_chains(entries, auditor.history.headers[0], 0) {
      earlier = chain.headers[chain.headers.size - 1].position
      checked = auditor.verify(chain, earlier) catch _ { continue }
      expect shown.get_or_insert(earlier, checked.earlier()) == checked.earlier()
      expect_links_agree(chain, edit shown)
    }
  }
}

test "an auditor catches up by an excerpt, just as it would by a proof" {
  log = log_of(13)
  trusted = hash_at(log, 12)
  var auditor = auditor_at(log, 6), by_proof = auditor_at(log, 6)
  news = auditor.catch_up(log.build_excerpt(6, 12, 12), trusted)
  expect texts(news) == ["e7", "e8", "e9", "e10", "e11", "e12"]
  expect news.later == Link { position: 12, hash: trusted }
  by_proof.advance(log.build_proof(6, 12), trusted)
  expect auditor == by_proof

  expect auditor.catch_up(log.build_excerpt(12, 12, 12), trusted).entries.is_empty()
  expect auditor == by_proof
  expect texts(auditor.verify_excerpt(log.build_excerpt(2, 4, 12), 2, 4)) == ["e2", "e3", "e4"]
  expect auditor.verify_excerpt(log.build_excerpt(2, 4, 11), 2, 4) fails :bad_chain(
    :untrusted_start
  )
}

test "an auditor that keeps catching up is given each new entry once" (spurts: List<u8>) {
  var log = log_of(1), auditor = auditor_at(log, 0), positions = List<Position>()
  for spurt in spurts {
    for _ in 0..spurt % 8 { _ = log.append("e{log.size()}") }
    newest = log.size() - 1
    was = auditor.latest.position
    growth = log.build_excerpt(was, newest, newest, withhold: [was, newest])
    news = auditor.catch_up(growth, hash_at(log, newest))
    expect auditor == auditor_at(log, newest)
    expect news.withheld() == if newest > was { [newest][..] } else { [] }
    for entry in news.entries {
      expect entry.has_payload("e{entry.position}")
      positions.push(entry.position)
    }
  }

  expect positions == List.filled_by(log.size() - 1, at => at + 1)
}

test "an auditor doesn't catch up by an excerpt that starts or ends elsewhere" {
  log = log_of(13)
  trusted = hash_at(log, 12)
  var auditor = auditor_at(log, 6)
  expect auditor.catch_up(log.build_excerpt(5, 12, 12), trusted) fails :wrong_stretch(8, 12, 6, 12)
  expect auditor.catch_up(log.build_excerpt(7, 12, 12), trusted) fails :wrong_stretch(6, 12, 6, 12)
  expect auditor.catch_up(log.build_excerpt(6, 11, 12), trusted) fails :wrong_stretch(6, 11, 6, 12)
  expect auditor.catch_up(log.build_excerpt(6, 11, 11), trusted) fails :bad_chain(:untrusted_start)
  expect auditor.catch_up(log.build_excerpt(5, 5, 5), hash_at(log, 5)) fails :wrong_stretch(
    1,
    5,
    6,
    5,
  )

  var no_chain = log.build_excerpt(6, 12, 12)
  no_chain.chain.headers.clear()
  expect auditor.catch_up(no_chain, trusted) fails :bad_chain(:empty)
  expect auditor == auditor_at(log, 6)
}

test "an auditor doesn't catch up by an excerpt that contradicts its history" {
  honest = log_of(13)
  headers = two_faced_headers(13, from: 8, to: 4)
  growth = excerpt_from(headers, 7, 12, 12)

  // Nothing in the excerpt itself gives it away.
  expect growth.verify(7, 12, headers[12].hash()).entries.size == 6

  var auditor = auditor_at(honest, 7)
  expect auditor.catch_up(growth, headers[12].hash()) fails :bad_chain(:conflicting_links(4))
  expect auditor == auditor_at(honest, 7)
  expect auditor.catch_up(honest.build_excerpt(7, 12, 12), hash_at(honest, 12)).entries.size == 5
  expect auditor == auditor_at(honest, 12)
}

test "an auditor doesn't catch up with a rewritten log" {
  forged = log_of(14, forged_at: each(0..=7))
  var auditor = auditor_at(log_of(14), 7)
  expect auditor.catch_up(forged.build_excerpt(7, 13, 13), hash_at(forged, 13)) fails :bad_chain(
    :hash_mismatch(7)
  )
  expect auditor == auditor_at(log_of(14), 7)
}

// Returns the excerpt that follows this chain, and then each entry's nearest link back to `first`.
fn tangled_excerpt(entries: [List<Header>], chain: Proof, first: Int) -> Excerpt {
  var stretch: List<Header> = [chain.headers[chain.headers.size - 1]]
  while stretch[0].position > first {
    link = stretch[0].links[0]
    before = entries[link.position].first_where(found => found.hash() == link.hash)
      else panic("each link names one of the versions")
    stretch.insert(0, before)
  }

  contents = stretch.map(found => Content.withheld(found.payload_hash))
  Excerpt { chain, earlier_hashes: earlier_hashes_of(stretch), contents }
}

fn expect_one_version(checked: CheckedExcerpt, edit shown: Map<Position, Hash>) {
  for entry in checked.entries {
    expect shown.get_or_insert(entry.position, entry.hash) == entry.hash
  }
}

test "however an operator tangles two logs, excerpts and proofs show the same entries" (seed: u64) {
  var rng = random.new(seed), shown = Map<Position, Hash>()
  entries = tangled_log(10, edit rng)
  var auditor = Auditor.new(Proof { headers: [entries[0][0]] }, entries[0][0].hash())
  for position in 1..entries.size {
    if rng.below(3) == 0 { continue }
    for offered in entries[position] {
      growth = tangled_excerpt(entries, Proof { headers: [offered] }, auditor.latest.position)
      news = auditor.catch_up(growth, offered.hash()) catch _ { continue }
      expect_one_version(news, edit shown)
    }

    for chain in all_chains(entries, auditor.history.headers[0], 0) {
      last = chain.headers[chain.headers.size - 1].position
      hash = auditor.verify(chain, last).earlier().hash catch _ { continue }
      expect shown.get_or_insert(last, hash) == hash

      first = rng.below(last + 1)
      checked = auditor.verify_excerpt(
        tangled_excerpt(entries, chain, first),
        first,
        last,
      ) catch _ {
        continue
      }

      expect_one_version(checked, edit shown)
    }
  }
}

test "a stored proof is checked after the auditor has moved on" {
  log = log_of(13)
  auditor = auditor_at(log, 12)
  stored = log.build_proof(2, 6)
  fresh = log.build_proof(6, 12)
  checked = auditor.verify_stored(stored, 2, fresh)
  expect checked.earlier() == Link { position: 2, hash: hash_at(log, 2) }
  expect checked.later() == Link { position: 6, hash: hash_at(log, 6) }
  expect checked.has_payload("e2")
  expect auditor.verify_stored(stored, 3, fresh) fails :bad_stored_proof(:wrong_end(2, 3))
  expect auditor.verify(stored, 2) fails :untrusted_start
  expect auditor == auditor_at(log, 12)
}

test "a fresh proof doesn't have to be the shortest" {
  log = log_of(13)
  auditor = auditor_at(log, 12)
  stored = log.build_proof(2, 6)
  shortest = auditor.verify_stored(stored, 2, log.build_proof(6, 12))
  longest = auditor.verify_stored(stored, 2, chain_of(log, [12, 11, 10, 9, 8, 7, 6]))
  expect longest.earlier() == shortest.earlier() and longest.later() == shortest.later()
  expect longest.payload_hash() == shortest.payload_hash()
}

test "every stored proof gives what it did against its own entry, however far the log has grown" {
  log = log_of(18)
  latest = each(0..18)
  auditor = auditor_at(log, latest)
  for later in 0..=latest {
    for earlier in 0..=later {
      stored = log_of(later + 1).build_proof(earlier, later)
      checked = auditor.verify_stored(stored, earlier, log.build_proof(later, latest))
      expect checked.earlier() == Link { position: earlier, hash: hash_at(log, earlier) }
      expect checked.later() == Link { position: later, hash: hash_at(log, later) }
      expect checked.has_payload("e{earlier}")
    }
  }
}

test "a stored proof or excerpt needs a fresh proof from its own entry to the latest" {
  log = log_of(13)
  auditor = auditor_at(log, 12)
  stored = log.build_proof(3, 9)
  period = log.build_excerpt(3, 5, 9, withhold: [4])
  (fresh, reason) = each(
    (log.build_proof(8, 12), Rejection.wrong_end(8, 9)),
    (log.build_proof(10, 12), Rejection.wrong_end(10, 9)),
    (log.build_proof(9, 11), Rejection.untrusted_start),
    (chain_of(log, [12, 9]), Rejection.unlisted_hop(12, 9)),
    (chain_of(log, []), Rejection.empty),
  )

  expect auditor.verify_stored(stored, 3, fresh) fails BadStored.bad_fresh_proof(reason)
  expect auditor.verify_stored_excerpt(period, 3, 5, fresh) fails BadStored.bad_fresh_proof(reason)
}

test "a stored proof is refused if it's empty, or from another log" {
  log = log_of(13)
  other = log_of(13, prefix: "x")
  auditor = auditor_at(log, 12)
  fresh = log.build_proof(9, 12)
  expect auditor.verify_stored(chain_of(log, []), 9, fresh) fails :bad_stored_proof(:empty)

  stored = other.build_proof(3, 9)
  expect auditor.verify_stored(stored, 3, fresh) fails :bad_stored_proof(:untrusted_start)
  expect auditor.verify_stored(stored, 3, other.build_proof(9, 12)) fails :bad_fresh_proof(
    :untrusted_start
  )
}

test "a stored proof can't show another version of an entry than the auditor does" {
  headers = two_faced_headers(13, from: 8, to: 4)
  forged_4 = forged_version(headers[4])
  auditor = Auditor.new(Proof { headers: [headers[8], headers[0]] }, headers[8].hash())
  expect auditor.verify(Proof { headers: [headers[8], forged_4] }, 4).has_payload("forged")

  // Nothing in either proof gives it away.
  fresh = Proof { headers: [headers[8], headers[7]] }
  stored = log_of(13).build_proof(4, 7)
  expect stored.verify(4, auditor.verify(fresh, 7).earlier().hash).has_payload("e4")
  expect auditor.verify_stored(stored, 4, fresh) fails :contradiction(:conflicting_links(4))
}

test "a stored excerpt is checked however far the auditor has moved on" {
  var log = log_of(13), auditor = auditor_at(log, 12)
  stored = json.decode<Excerpt>(json.encode(log.build_excerpt(3, 5, 9, withhold: [4])))
  checked = auditor.verify_stored_excerpt(stored, 3, 5, log.build_proof(9, 12))
  expect texts(checked) == ["e3", "?", "e5"] and checked.withheld() == [4]
  expect checked.later.position == 9
  expect "{checked.later.hash}"
    == "3d5122ffe5e34f7c53f9ea3a32c16c60ce59878f37889df8da385441ec0f85d2"
  expect auditor == auditor_at(log, 12)

  for position in 13..113 { _ = log.append("e{position}") }
  auditor.advance(log.build_proof(12, 112), hash_at(log, 112))
  expect_same(auditor.verify_stored_excerpt(stored, 3, 5, log.build_proof(9, 112)), checked)
}

test "a stored excerpt can be against the latest entry" {
  log = log_of(13)
  auditor = auditor_at(log, 12)
  stored = log.build_excerpt(5, 9, 12)
  expect_same(
    auditor.verify_stored_excerpt(stored, 5, 9, log.build_proof(12, 12)),
    auditor.verify_excerpt(stored, 5, 9),
  )
}

test "every stored excerpt gives what it did against its own entry" {
  log = log_of(13)
  latest = each(0..13)
  auditor = auditor_at(log, latest)
  for later in 0..=latest {
    fresh = log.build_proof(later, latest)
    for last in 0..=later {
      for first in 0..=last {
        withhold = [1, 4, 5].filter(position => first <= position <= last)
        stored = log.build_excerpt(first, last, later, withhold)
        expect_same(
          auditor.verify_stored_excerpt(stored, first, last, fresh),
          stored.verify(first, last, hash_at(log, later)),
        )
      }
    }
  }
}

test "a stored excerpt is refused if it's altered, or isn't the stretch asked for" {
  log = log_of(13)
  auditor = auditor_at(log, 12)
  fresh = log.build_proof(9, 12)
  var stored = log.build_excerpt(3, 5, 9, withhold: [4])
  expect auditor.verify_stored_excerpt(stored, 3, 6, fresh) fails :bad_stored_excerpt(
    :wrong_stretch(3, 5, 3, 6)
  )

  stored.contents[0] = :payload(copy "E3".bytes)
  expect auditor.verify_stored_excerpt(stored, 3, 5, fresh) fails :bad_stored_excerpt(:altered)

  stored.chain.headers.clear()
  expect auditor.verify_stored_excerpt(stored, 3, 5, fresh) fails :bad_stored_excerpt(
    :bad_chain(:empty)
  )
}

test "a stored excerpt is refused if it's from another log" {
  log = log_of(13)
  other = log_of(13, prefix: "x")
  auditor = auditor_at(log, 12)
  stored = other.build_excerpt(3, 5, 9)
  expect auditor.verify_stored_excerpt(
    stored,
    3,
    5,
    log.build_proof(9, 12),
  ) fails :bad_stored_excerpt(:bad_chain(:untrusted_start))
  expect auditor.verify_stored_excerpt(
    stored,
    3,
    5,
    other.build_proof(9, 12),
  ) fails :bad_fresh_proof(:untrusted_start)
}

test "an auditor refuses what was built against a newer entry, and stays where it is" {
  log = log_of(13)
  auditor = auditor_at(log, 6)
  stored = log.build_excerpt(3, 5, 9, withhold: [4])
  fresh = log.build_proof(9, 12)
  expect auditor.verify_stored_excerpt(stored, 3, 5, fresh) fails :bad_fresh_proof(:untrusted_start)
  expect auditor.verify_stored(stored.chain, 5, fresh) fails :bad_fresh_proof(:untrusted_start)
  expect auditor == auditor_at(log, 6)
}

test "a stored excerpt's stretch can't show another version of an entry than the auditor does" {
  headers = two_faced_headers(13, from: 8, to: 4)
  auditor = Auditor.new(Proof { headers: [headers[8], headers[0]] }, headers[8].hash())
  fresh = Proof { headers: [headers[8], headers[7]] }
  stored = log_of(13).build_excerpt(4, 7, 7)

  // The excerpt's own chain doesn't give it away. Only the headers that are rebuilt do.
  expect auditor.verify_stored(stored.chain, 7, fresh).has_payload("e7")
  expect auditor.verify_stored_excerpt(stored, 4, 7, fresh) fails :contradiction(
    :conflicting_links(4)
  )
}

test "each refusal of what was stored says which part is wrong" {
  expect "{BadStored.bad_fresh_proof(:empty)}"
    == "the fresh proof is rejected: the proof has no headers"
  expect "{BadStored.bad_stored_proof(:empty)}"
    == "the stored proof is rejected: the proof has no headers"
  expect "{BadStored.bad_stored_excerpt(:altered)}"
    == "the stored excerpt is rejected: {BadExcerpt.altered}"
  expect "{BadStored.contradiction(:conflicting_links(4))}"
    == "the fresh proof contradicts what was stored: links to entry 4 carry different hashes"
}

test "however an operator tangles two logs, what was stored shows the same entries" (seed: u64) {
  var rng = random.new(seed), shown = Map<Position, Hash>()
  entries = tangled_log(9, edit rng)
  var auditor = Auditor.new(Proof { headers: [entries[0][0]] }, entries[0][0].hash())
  for position in 1..entries.size {
    if rng.below(2) == 0 { continue }
    for offered in entries[position] {
      for growth in all_chains(entries, offered, auditor.latest.position) {
        auditor.advance(growth, offered.hash()) catch _ {}
      }
    }

    // Each chain is cut in two at any of its headers. The stored part has to pass exactly when the
    // whole would have.
    for chain in all_chains(entries, auditor.history.headers[0], 0) {
      cut = rng.below(chain.headers.size)
      fresh = Proof { headers: chain.headers[..cut + 1] }
      stored = Proof { headers: chain.headers[cut..] }
      last = chain.headers[chain.headers.size - 1].position
      entry = auditor.verify(chain, last).earlier() catch _ {
        expect auditor.verify_stored(stored, last, fresh) fails _
        continue
      }

      expect auditor.verify_stored(stored, last, fresh).earlier() == entry
      expect shown.get_or_insert(last, entry.hash) == entry.hash

      first = rng.below(last + 1)
      period = tangled_excerpt(entries, stored, first)
      direct = auditor.verify_excerpt(tangled_excerpt(entries, chain, first), first, last) catch _ {
        expect auditor.verify_stored_excerpt(period, first, last, fresh) fails _
        continue
      }

      expect_one_version(direct, edit shown)
      expect_one_version(auditor.verify_stored_excerpt(period, first, last, fresh), edit shown)
    }
  }
}

test "a made-up proof or excerpt is refused, whether it's the stored or the fresh one" (
  chain: Proof,
  period: Excerpt,
  first: Int,
  last: Int,
) {
  log = log_of(13)
  auditor = auditor_at(log, 12)
  fresh = log.build_proof(9, 12)
  expect auditor.verify_stored(chain, first, fresh) fails _
  expect auditor.verify_stored_excerpt(period, first, last, fresh) fails _
  expect auditor.verify_stored(log.build_proof(3, 9), 3, chain) fails :bad_fresh_proof(_)
  expect auditor.verify_stored_excerpt(
    log.build_excerpt(3, 5, 9),
    3,
    5,
    chain,
  ) fails :bad_fresh_proof(_)
}

test "an auditor that's saved as text and resumed keeps its protection, and checks what it stored" {
  log = log_of(13)
  stored = json.encode(log.build_proof(4, 7))
  saved = auditor_at(log, 7)
  (history, hash) = (json.encode(saved.history), "{saved.latest.hash}")

  var auditor = Auditor.new(json.decode<Proof>(history), Hash.read(hash) else panic("it's a hash"))
  cheating = two_faced_headers(13, from: 8, to: 4)
  growth = Proof { headers: [cheating[8], cheating[7]] }
  expect auditor.advance(growth, cheating[8].hash()) fails :conflicting_links(4)
  auditor.advance(log.build_proof(7, 12), hash_at(log, 12))
  expect auditor.verify_stored(json.decode<Proof>(stored), 4, log.build_proof(7, 12))
    .has_payload("e4")
}

// This is how README.md says to compare two Auditors.
fn compare(ahead: Auditor, behind: Auditor, fresh: Proof) fails BadStored {
  checked = ahead.verify_stored(behind.history, 0, fresh)
  expect checked.later() == behind.latest
}

test "auditors of one log agree, wherever they are, and neither changes" {
  log = log_of(13)
  later = each(0..13)
  ahead = auditor_at(log, later)
  for earlier in 0..=later {
    behind = auditor_at(log, earlier)
    expect compare(ahead, behind, log.build_proof(earlier, later)) succeeds
    expect ahead == auditor_at(log, later) and behind == auditor_at(log, earlier)
  }
}

test "auditors that compare the wrong way round don't agree" {
  log = log_of(13)
  at_7 = auditor_at(log, 7)
  expect refusal_of(() => compare(at_7, auditor_at(log, 12), log.build_proof(7, 12)))
    == "the fresh proof is rejected: the proof's first header doesn't have the trusted hash"
  expect at_7 == auditor_at(log, 7)
}

test "auditors of different logs don't agree, by either log's proof" {
  log = log_of(13)
  other = log_of(13, prefix: "x")
  ahead = auditor_at(log, 12)
  position = each(7, 12)
  behind = auditor_at(other, position)
  expect compare(ahead, behind, log.build_proof(position, 12)) fails :bad_stored_proof(_)
  expect compare(ahead, behind, other.build_proof(position, 12)) fails :bad_fresh_proof(_)
  expect ahead == auditor_at(log, 12) and behind == auditor_at(other, position)
}

test "auditors don't agree if a long link jumps to another past, though their hashes match" {
  cheating = two_faced_headers(13, from: 8, to: 4)
  lead: List<Header> = each([cheating[8]], [cheating[12], cheating[8]])
  ahead = Auditor.new(Proof { headers: lead + [cheating[0]] }, lead[0].hash())
  behind = auditor_at(log_of(13), 7)
  fresh = Proof { headers: lead + [cheating[7]] }
  expect ahead.verify(fresh, 7).earlier() == behind.latest
  expect compare(ahead, behind, fresh) fails :contradiction(:conflicting_links(4))
}

// Returns a proof from `latest` to an entry 2^62 that doesn't exist. Making it takes only the
// auditor's history, which is any proof of entry 0.
fn made_up_growth(history: Proof) -> Proof {
  filler = hash_payload("any")
  var known = Map.of(history.headers, found => (found.position, found.hash()))
  var chain: List<Header> = [history.headers[0]]
  while chain[0].position < 1 << 62 {
    position = chain[0].position + (1 << chain[0].position.trailing_zeros())
    listed = List.filled_by(links.count(position), level => {
      target = position - (1 << level)
      Link { position: target, hash: known.get(target) else filler }
    })

    chain.insert(0, Header { position, payload_hash: filler, links: listed })
    known[position] = chain[0].hash()
  }

  Proof { headers: chain }
}

test "an auditor that trusted a made-up hash says where the real log's proof had to end" {
  log = log_of(14)
  saved = auditor_at(log, 12)
  made_up = made_up_growth(saved.history)
  var auditor = copy saved
  auditor.advance(made_up, made_up.headers[0].hash())
  expect refusal_of(() => auditor.advance(log.build_proof(12, 13), hash_at(log, 13)))
    == "the proof ends at entry 12, but had to end at entry {1 << 62}"
  expect refusal_of(() => {
    _ = auditor.catch_up(log.build_excerpt(12, 13, 13), hash_at(log, 13))
  }) == "the excerpt has 2 entries up to entry 13, but had to run from entry {1 << 62} to entry 13"

  // An older save is the way back.
  auditor = Auditor.new(saved.history, saved.latest.hash)
  expect auditor.advance(log.build_proof(12, 13), hash_at(log, 13)) succeeds
}

test "a proof that ends at the wrong entry is refused by naming both entries" {
  log = log_of(13)
  var at_6 = auditor_at(log, 6)
  at_12 = auditor_at(log, 12)
  expect refusal_of(() => at_6.advance(log.build_proof(5, 12), hash_at(log, 12)))
    == "the proof ends at entry 5, but had to end at entry 6"
  expect refusal_of(() => { _ = at_12.verify(log.build_proof(2, 12), 3) })
    == "the proof ends at entry 2, but had to end at entry 3"

  stored = log.build_excerpt(3, 5, 9)
  expect refusal_of(() => {
    _ = at_12.verify_stored_excerpt(stored, 3, 5, log.build_proof(8, 12))
  }) == "the fresh proof is rejected: the proof ends at entry 8, but had to end at entry 9"
}

fn expect_names(reason: Str, positions: [Int]) {
  words = reason.replace(",", "").words().map(word => copy word)
  for position in positions { expect words.has("{position}") }
}

test "whichever call refuses a chain for where it ends names that entry, and the right one" {
  log = log_of(13)
  trusted = hash_at(log, 12)
  at_12 = auditor_at(log, 12)
  end = each(0..12)
  wanted = each(0..12)
  if end == wanted { return }

  chain = log.build_proof(end, 12)
  period = log.build_excerpt(end, end, 12)
  fresh = log.build_proof(12, 12)
  var follower = auditor_at(log, wanted)
  reasons: List<Text> = [
    refusal_of(() => { _ = chain.verify(wanted, trusted) }),
    refusal_of(() => { _ = at_12.verify(chain, wanted) }),
    refusal_of(() => follower.advance(chain, trusted)),
    refusal_of(() => { _ = at_12.verify_stored(chain, wanted, fresh) }),
    refusal_of(() => { _ = at_12.verify_stored(follower.history, 0, chain) }),
    refusal_of(() => {
      _ = at_12.verify_stored_excerpt(log.build_excerpt(0, 0, wanted), 0, 0, chain)
    }),
    // An excerpt's chain is a proof too.
    refusal_of(() => { _ = period.verify(wanted, wanted, trusted) }),
    refusal_of(() => { _ = at_12.verify_excerpt(period, wanted, wanted) }),
    refusal_of(() => {
      _ = at_12.verify_stored_excerpt(period, wanted, wanted, fresh)
    }),
    refusal_of(() => { _ = follower.catch_up(period, trusted) }),
  ]

  expect_names(each(reasons), [end, wanted])
  if end > 0 {
    expect_names(refusal_of(() => { _ = Auditor.new(chain, trusted) }), [end, 0])
  }
}
