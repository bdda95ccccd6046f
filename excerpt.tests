import ./forgeries { excerpt_from, forged_version, two_faced_headers }
import ./helpers { chain_of, expect_same, hash_at, header_at, log_of, mixed_log, texts }
import ./log { NoProof, SkipLog }

fn after_json(sent: Excerpt) -> Excerpt { json.decode<Excerpt>(json.encode(sent)) }

test "a checked excerpt gives its entries in order, with the log's own hashes" {
  log = log_of(13)
  checked = after_json(log.build_excerpt(5, 9, 12)).verify(5, 9, hash_at(log, 12))
  expect checked.later == Link { position: 12, hash: hash_at(log, 12) }
  expect texts(checked) == ["e5", "e6", "e7", "e8", "e9"]
  expect checked.entries.map(entry => entry.position) == [5, 6, 7, 8, 9]
  expect checked.withheld().is_empty()
  for entry in checked.entries {
    expect entry.hash == log.hash(entry.position)
    expect entry.payload_hash == hash_payload("e{entry.position}")
  }

  expect "{checked.entries[4].hash}"
    == "3d5122ffe5e34f7c53f9ea3a32c16c60ce59878f37889df8da385441ec0f85d2"
}

test "an excerpt can be the whole log, or a single entry" {
  log = log_of(13)
  expect log.build_excerpt(0, 12, 12).verify(0, 12, hash_at(log, 12)).entries.size == 13
  expect texts(log.build_excerpt(12, 12, 12).verify(12, 12, hash_at(log, 12))) == ["e12"]
  expect texts(log.build_excerpt(0, 0, 0).verify(0, 0, hash_at(log, 0))) == ["e0"]
}

test "every stretch passes against every later entry" {
  log = log_of(26)
  later = each(0..26)
  for last in 0..=later {
    for first in 0..=last {
      checked = log.build_excerpt(first, last, later).verify(first, last, hash_at(log, later))
      expect texts(checked) == List.filled_by(last - first + 1, at => "e{first + at}")
    }
  }
}

test "an excerpt's chain doesn't have to be the shortest" {
  log = log_of(13)
  trusted = hash_at(log, 12)
  shortest = log.build_excerpt(5, 9, 12)
  longer = Excerpt { ..shortest, chain: chain_of(log, [12, 11, 10, 9]) }
  expect longer != shortest
  expect_same(longer.verify(5, 9, trusted), shortest.verify(5, 9, trusted))
}

test "a withheld payload isn't an empty one, and can be tested when it's disclosed" {
  log = mixed_log()
  trusted = hash_at(log, 4)
  checked = after_json(log.build_excerpt(1, 4, 4, withhold: [3, 3])).verify(1, 4, trusted)
  expect checked.entries[0].payload is some(bytes) and bytes.is_empty()
  expect checked.entries[1].payload == [0xFF, 0x00]
  expect checked.withheld() == [3]

  secret = checked.entries[2]
  expect secret.payload is none and secret.has_payload("secret")
  expect not secret.has_payload("Secret") and not secret.has_payload("")

  blind = after_json(log.build_excerpt(1, 4, 4, withhold: [4, 2, 1, 3])).verify(1, 4, trusted)
  expect blind.withheld() == [1, 2, 3, 4]
  expect blind.entries.map(entry => entry.hash) == checked.entries.map(entry => entry.hash)
}

test "positions to withhold are the log's, and come in any order" {
  log = log_of(13)
  trusted = hash_at(log, 12)
  expect log.build_excerpt(5, 7, 12, withhold: [6, 6]).verify(5, 7, trusted).withheld() == [6]
  expect texts(log.build_excerpt(5, 7, 12, withhold: [7, 5]).verify(5, 7, trusted))
    == ["?", "e6", "?"]
  expect texts(log.build_excerpt(5, 7, 12, withhold: []).verify(5, 7, trusted))
    == ["e5", "e6", "e7"]
}

test "whoever relays an excerpt can withhold an entry, but only by its payload's hash" {
  log = log_of(13)
  trusted = hash_at(log, 12)
  var relayed = log.build_excerpt(5, 7, 12)
  relayed.contents[1] = :withheld(hash_payload("e6"))
  checked = relayed.verify(5, 7, trusted)
  expect texts(checked) == ["e5", "?", "e7"] and checked.withheld() == [6]

  relayed.contents[1] = :payload(copy hash_payload("e6").bytes[..])
  expect relayed.verify(5, 7, trusted) fails :altered
  relayed.contents[1] = :withheld(hash_at(log, 6))
  expect relayed.verify(5, 7, trusted) fails :altered
}

test "equal payloads make separate entries, which are withheld separately" {
  var log = SkipLog.new()
  for _ in 0..3 { _ = log.append("a") }
  checked = log.build_excerpt(0, 2, 2, withhold: [1]).verify(0, 2, hash_at(log, 2))
  expect checked.withheld() == [1]
  expect Set.of(checked.entries.map(entry => entry.hash)).size == 3
  for entry in checked.entries {
    expect entry.payload_hash == hash_payload("a") and entry.has_payload("a")
  }
}

test "any payloads arrive exactly, whatever is withheld" (
  payloads: List<List<u8>>,
  picks: List<u8>,
) {
  var log = log_of(3)
  for payload in payloads { _ = log.append(payload) }
  newest = log.append("newest")
  named = picks.map(pick => Int(pick % 16))
  withhold = named.filter(position => 3 <= position <= newest.position)
  if named.first_where(position => not withhold.has(position)) is some(stray) {
    expect log.build_excerpt(
      3,
      newest.position,
      newest.position,
      named,
    ) fails NoProof.outside_stretch(stray)
  }

  sent = after_json(log.build_excerpt(3, newest.position, newest.position, withhold))
  checked = sent.verify(3, newest.position, newest.hash)
  for at, payload in payloads {
    entry = checked.entries[at]
    expect entry.has_payload(payload)
    expect if withhold.has(3 + at) { entry.payload is none } else { entry.payload == payload }
  }
}

test "an entry can't be dropped, repeated, moved or altered" {
  log = log_of(13)
  trusted = hash_at(log, 12)
  honest = log.build_excerpt(5, 9, 12)
  var dropped = copy honest, repeated = copy honest, moved = copy honest, altered = copy honest
  _ = dropped.contents.remove(2)
  repeated.contents.insert(2, honest.contents[2])
  moved.contents.swap(1, 2)
  altered.contents[2] = :payload(copy "E7".bytes)
  expect dropped.verify(5, 9, trusted) fails :wrong_stretch(4, 9, 5, 9)
  expect repeated.verify(5, 9, trusted) fails :wrong_stretch(6, 9, 5, 9)
  expect moved.verify(5, 9, trusted) fails :altered
  expect altered.verify(5, 9, trusted) fails :altered
}

test "an excerpt passes only as the stretch that it is, against its own hash" {
  log = log_of(13)
  sent = log.build_excerpt(5, 9, 12)
  expect sent.verify(5, 9, hash_at(log, 11)) fails :bad_chain(:untrusted_start)

  first = each(Int.min_value(), -1, 0, 4, 5, 6, 9, 10, Int.max_value())
  last = each(Int.min_value(), 5, 8, 9, 10, 1 << 62, Int.max_value())
  if (first, last) != (5, 9) {
    expect sent.verify(first, last, hash_at(log, 12)) fails BadExcerpt.wrong_stretch(
      5,
      9,
      first,
      last,
    )
  }
}

test "an excerpt needs a chain, an entry and just the earlier hashes that it links to" {
  log = log_of(13)
  trusted = hash_at(log, 12)
  sent = log.build_excerpt(5, 9, 12)
  expect Excerpt { ..sent, chain: Proof { headers: [] } }.verify(5, 9, trusted) fails :bad_chain(
    :empty
  )
  expect Excerpt { ..sent, contents: [] }.verify(10, 9, trusted) fails :wrong_stretch(0, 9, 10, 9)

  earlier_hashes =
    each(sent.earlier_hashes.filter(hash => hash != log.hash(0)), sent.earlier_hashes + [trusted])
  expect Excerpt { ..sent, earlier_hashes }.verify(5, 9, trusted) fails :wrong_hash_count
}

test "a forged long link is caught wherever an excerpt has a true link to the same entry" {
  headers = two_faced_headers(13, from: 8, to: 4)
  trusted = headers[12].hash()
  expect Proof { headers: [headers[12], headers[8], headers[7]] }.verify(7, trusted)
    .has_payload("e7")
  expect texts(excerpt_from(headers, 9, 12, 12).verify(9, 12, trusted))
    == ["e9", "e10", "e11", "e12"]
  expect excerpt_from(headers, 3, 7, 12).verify(3, 7, trusted) fails :bad_chain(
    :conflicting_links(4)
  )

  var sent = excerpt_from(headers, 5, 7, 12)
  expect sent.verify(5, 7, trusted) fails :bad_chain(:conflicting_links(4))

  // It doesn't help to send the forged entry's hash instead.
  sent.earlier_hashes = [forged_version(headers[4]).hash()]
  expect sent.verify(5, 7, trusted) fails :altered
}

// Whether the operator's own headers give some entry two hashes. Nothing is rebuilt here.
fn has_conflict(headers: [Header], stretch: [Header]) -> Bool {
  listed = (headers + stretch).flat_map(header => header.links)
  listed.any(a => listed.any(b => a.position == b.position and a.hash != b.hash))
    or listed.any(link => (headers + stretch).any(header => {
      header.position == link.position and header.hash() != link.hash
    }))
}

test "with any one link forged, an excerpt is refused exactly when it contradicts itself" {
  size = 18
  from = each(1..size)
  for link in header_at(log_of(size), from).links {
    headers = two_faced_headers(size, from, link.position)
    trusted = headers[size - 1].hash()
    for last in 0..size {
      for first in 0..=last {
        sent = excerpt_from(headers, first, last, size - 1)
        if has_conflict(sent.chain.headers, headers[first..last + 1]) {
          expect sent.verify(first, last, trusted) fails _
        } else {
          expect sent.verify(first, last, trusted).entries.map(entry => entry.hash)
            == headers[first..last + 1].map(header => header.hash())
        }
      }
    }
  }
}

type Damage =
  | content(u8, Content)
  | swap_contents(u8, u8)
  | earlier_hash(u8, Hash)
  | swap_hashes(u8, u8)
  | header(u8, Header)
  | position(u8, Position)
  | link(u8, Link)
  | drop_header(u8)

test "any change to an excerpt is caught" (damage: Damage) {
  log = log_of(16)
  honest = log.build_excerpt(7, 9, 15, withhold: [8])
  var sent = copy honest
  match damage {
    :content(at, content) => sent.contents[at % 3] = content
    :swap_contents(a, b) => sent.contents.swap(a % 3, b % 3)
    :earlier_hash(at, hash) => sent.earlier_hashes[at % 3] = hash
    :swap_hashes(a, b) => sent.earlier_hashes.swap(a % 3, b % 3)
    :header(at, header) => sent.chain.headers[at % 5] = header
    :position(at, position) => sent.chain.headers[at % 5].position = position
    :link(at, link) => sent.chain.headers[at % 5].links[0] = link
    :drop_header(at) => _ = sent.chain.headers.remove(at % 5)
  }

  if sent != honest { expect sent.verify(7, 9, hash_at(log, 15)) fails _ }
}

test "a made-up excerpt is refused" (sent: Excerpt, first: Int, last: Int) {
  trusted = hash_at(log_of(13), 12)
  expect sent.verify(first, last, trusted) fails _

  // Asking for just the stretch that it claims to be gets further into the check.
  end = sent.chain.headers.last() else return
  expect sent.verify(end.position - max(sent.contents.size - 1, 0), end.position, trusted) fails _
}

test "an excerpt at the highest position can be checked" {
  last = Int.max_value()
  filler = hash_payload("any")
  before = Header {
    position: last - 1,
    payload_hash: filler,
    links: [Link { position: last - 2, hash: filler }, Link { position: last - 3, hash: filler }],
  }

  end = Header {
    position: last,
    payload_hash: filler,
    links: [Link { position: last - 1, hash: before.hash() }],
  }

  sent = Excerpt {
    chain: Proof { headers: [end] },
    earlier_hashes: [filler, filler],
    contents: [:withheld(filler), :payload(copy "any".bytes)],
  }

  expect sent.verify(last - 1, last, end.hash()).withheld() == [last - 1]
}

test "each refusal says what's wrong" {
  expect "{BadExcerpt.wrong_stretch(4, 9, 5, 9)}"
    == "the excerpt has 4 entries up to entry 9, but had to run from entry 5 to entry 9"
  expect "{BadExcerpt.wrong_hash_count}"
    == "the excerpt has too few or too many hashes of earlier entries"
  expect "{BadExcerpt.altered}" == "the excerpt's entries don't match the header of its last one"
  expect "{BadExcerpt.bad_chain(:conflicting_links(4))}"
    == "the excerpt's chain is rejected: links to entry 4 carry different hashes"
}
