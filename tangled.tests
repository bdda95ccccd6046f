// Generated tests in which an operator tangles two logs together, and tries every chain through
// them on one Auditor.

import random
import ./auditor { Auditor }
import ./excerpt { CheckedExcerpt, Content, Excerpt }
import ./forgeries { earlier_hashes_of }
import ./header { Hash, Header, Link, hash_payload }
import ./links { Position }
import ./verifier { Proof }

// Returns two versions of each entry, by position. Most links stay within a version, but about one
// in six crosses to the other.
fn tangled_log(size: Size, edit rng: random.Rng) -> List<List<Header>> {
  var entries = List<List<Header>>()
  for position in 0..size {
    var versions = List<Header>()
    for version in 0..2 {
      listed = List.filled_by(links.count(position), level => {
        target = position - (1 << level)
        linked = if rng.below(6) == 0 { 1 - version } else { version }
        Link { position: target, hash: entries[target][linked].hash() }
      })

      payload_hash = hash_payload("e{position}, version {version}")
      versions.push(Header { position, payload_hash, links: listed })
    }

    entries.push(versions)
  }

  entries
}

fn version_named_by(link: Link, entries: [List<Header>]) -> Header {
  entries[link.position].first_where(found => found.hash() == link.hash)
    else panic("each link names one of the versions")
}

// Returns every chain that follows links from this header, and goes no further back than `lowest`.
fn all_chains(entries: [List<Header>], top: Header, lowest: Int) -> List<Proof> {
  var chains: List<Proof> = [Proof { headers: [top] }]
  for link in top.links {
    if link.position < lowest { break }
    for rest in all_chains(entries, version_named_by(link, entries), lowest) {
      chains.push(Proof { headers: [top] + rest.headers })
    }
  }

  chains
}

// Returns the excerpt that follows this chain, and then each entry's nearest link back to `first`.
fn tangled_excerpt(entries: [List<Header>], chain: Proof, first: Int) -> Excerpt {
  var stretch: List<Header> = [chain.headers[chain.headers.size - 1]]
  while stretch[0].position > first {
    stretch.insert(0, version_named_by(stretch[0].links[0], entries))
  }

  contents = stretch.map(found => Content.withheld(found.payload_hash))
  Excerpt { chain, earlier_hashes: earlier_hashes_of(stretch), contents }
}

// Every link in an accepted chain has to agree with all that the auditor has seen, even if no chain
// follows it, and the header that it contradicts has long since left the history.
fn expect_links_agree(accepted: Proof, edit shown: Map<Position, Link>) {
  for link in accepted.headers.flat_map(found => found.links) {
    expect shown.get_or_insert(link.position, link) == link
  }
}

fn expect_one_version(checked: CheckedExcerpt, edit shown: Map<Position, Hash>) {
  for entry in checked.entries {
    expect shown.get_or_insert(entry.position, entry.hash) == entry.hash
  }
}

test "however an operator tangles two logs, an auditor sees one version of each entry" (seed: u64) {
  var rng = random.new(seed), shown = Map<Position, Link>()
  entries = tangled_log(13, edit rng)
  var auditor = Auditor.new(Proof { headers: [entries[0][0]] }, entries[0][0].hash())
  for position in 1..entries.size {
    // Leaving some entries out makes the auditor advance by longer steps.
    if rng.below(3) == 0 { continue }
    for offered in entries[position] {
      for growth in all_chains(entries, offered, auditor.latest.position) {
        auditor.advance(growth, offered.hash()) catch _ { continue }
        expect auditor.latest == Link { position, hash: offered.hash() }
        expect_links_agree(growth, edit shown)
      }
    }

    for chain in all_chains(entries, auditor.history.headers[0], 0) {
      earlier = chain.headers[chain.headers.size - 1].position
      checked = auditor.verify(chain, earlier) catch _ { continue }
      expect shown.get_or_insert(earlier, checked.earlier()) == checked.earlier()
      expect_links_agree(chain, edit shown)
    }
  }
}

test "however an operator tangles two logs, excerpts and proofs show the same entries" (seed: u64) {
  var rng = random.new(seed), shown = Map<Position, Hash>()
  entries = tangled_log(10, edit rng)
  var auditor = Auditor.new(Proof { headers: [entries[0][0]] }, entries[0][0].hash())
  for position in 1..entries.size {
    if rng.below(3) == 0 { continue }
    for offered in entries[position] {
      growth = tangled_excerpt(entries, Proof { headers: [offered] }, auditor.latest.position)
      news = auditor.catch_up(growth, offered.hash()) catch _ { continue }
      expect_one_version(news, edit shown)
    }

    for chain in all_chains(entries, auditor.history.headers[0], 0) {
      last = chain.headers[chain.headers.size - 1].position
      hash = auditor.verify(chain, last).earlier().hash catch _ { continue }
      expect shown.get_or_insert(last, hash) == hash

      first = rng.below(last + 1)
      checked = auditor.verify_excerpt(
        tangled_excerpt(entries, chain, first),
        first,
        last,
      ) catch _ {
        continue
      }

      expect_one_version(checked, edit shown)
    }
  }
}

test "however an operator tangles two logs, what was stored shows the same entries" (seed: u64) {
  var rng = random.new(seed), shown = Map<Position, Hash>()
  entries = tangled_log(9, edit rng)
  var auditor = Auditor.new(Proof { headers: [entries[0][0]] }, entries[0][0].hash())
  for position in 1..entries.size {
    if rng.below(2) == 0 { continue }
    for offered in entries[position] {
      for growth in all_chains(entries, offered, auditor.latest.position) {
        auditor.advance(growth, offered.hash()) catch _ {}
      }
    }

    // Each chain is cut in two at any of its headers. The stored part has to pass exactly when the
    // whole would have.
    for chain in all_chains(entries, auditor.history.headers[0], 0) {
      cut = rng.below(chain.headers.size)
      fresh = Proof { headers: chain.headers[..cut + 1] }
      stored = Proof { headers: chain.headers[cut..] }
      last = chain.headers[chain.headers.size - 1].position
      entry = auditor.verify(chain, last).earlier() catch _ {
        expect auditor.verify_stored(stored, last, fresh) fails _
        continue
      }

      expect auditor.verify_stored(stored, last, fresh).earlier() == entry
      expect shown.get_or_insert(last, entry.hash) == entry.hash

      first = rng.below(last + 1)
      period = tangled_excerpt(entries, stored, first)
      direct = auditor.verify_excerpt(tangled_excerpt(entries, chain, first), first, last) catch _ {
        expect auditor.verify_stored_excerpt(period, first, last, fresh) fails _
        continue
      }

      expect_one_version(direct, edit shown)
      expect_one_version(auditor.verify_stored_excerpt(period, first, last, fresh), edit shown)
    }
  }
}
