import ./helpers { hash_at, log_of, mixed_log, short_log, texts }

fn after_json(sent: Excerpt) -> Excerpt { json.decode<Excerpt>(json.encode(sent)) }

test "a checked excerpt gives its entries in order, with the log's own hashes" {
  log = short_log()
  checked = after_json(log.build_excerpt(5, 9, 12)).verify(5, 9, hash_at(log, 12))
  expect checked.later == Link { position: 12, hash: hash_at(log, 12) }
  expect texts(checked) == ["e5", "e6", "e7", "e8", "e9"]
  expect checked.entries.map(entry => entry.position) == [5, 6, 7, 8, 9]
  expect checked.withheld().is_empty()
  for entry in checked.entries {
    expect entry.hash == log.hash(entry.position)
    expect entry.payload_hash == hash_payload("e{entry.position}")
  }

  expect "{checked.entries[4].hash}"
    == "3d5122ffe5e34f7c53f9ea3a32c16c60ce59878f37889df8da385441ec0f85d2"
}

test "an excerpt can be the whole log, or a single entry" {
  log = short_log()
  expect log.build_excerpt(0, 12, 12).verify(0, 12, hash_at(log, 12)).entries.size == 13
  expect texts(log.build_excerpt(12, 12, 12).verify(12, 12, hash_at(log, 12))) == ["e12"]
  expect texts(log.build_excerpt(0, 0, 0).verify(0, 0, hash_at(log, 0))) == ["e0"]
}

test "every stretch passes against every later entry" {
  log = log_of(26)
  later = each(0..26)
  for last in 0..=later {
    for first in 0..=last {
      checked = log.build_excerpt(first, last, later).verify(first, last, hash_at(log, later))
      expect texts(checked) == List.filled_by(last - first + 1, at => "entry {first + at}")
    }
  }
}

test "a withheld payload isn't an empty one, and can be tested when it's disclosed" {
  log = mixed_log()
  trusted = hash_at(log, 4)
  checked = after_json(log.build_excerpt(1, 4, 4, withhold: [3, 40, 3, 0])).verify(1, 4, trusted)
  expect checked.entries[0].payload is some(bytes) and bytes.is_empty()
  expect checked.entries[1].payload == [0xFF, 0x00]
  expect checked.withheld() == [3]

  secret = checked.entries[2]
  expect secret.payload is none and secret.has_payload("secret")
  expect not secret.has_payload("Secret") and not secret.has_payload("")

  blind = after_json(log.build_excerpt(1, 4, 4, withhold: [4, 2, 1, 3])).verify(1, 4, trusted)
  expect blind.withheld() == [1, 2, 3, 4]
  expect blind.entries.map(entry => entry.hash) == checked.entries.map(entry => entry.hash)
}

test "any payloads arrive exactly, whatever is withheld" (
  payloads: List<List<u8>>,
  picks: List<u8>,
) {
  var log = log_of(3)
  for payload in payloads { _ = log.append(payload) }
  newest = log.append("newest")
  withhold = picks.map(pick => Int(pick % 16))
  sent = after_json(log.build_excerpt(3, newest.position, newest.position, withhold))
  checked = sent.verify(3, newest.position, newest.hash)
  for at, payload in payloads {
    entry = checked.entries[at]
    expect entry.has_payload(payload)
    expect if withhold.has(3 + at) { entry.payload is none } else { entry.payload == payload }
  }
}

test "an entry can't be dropped, repeated, moved or altered" {
  log = short_log()
  trusted = hash_at(log, 12)
  honest = log.build_excerpt(5, 9, 12)
  var dropped = copy honest, repeated = copy honest, moved = copy honest, altered = copy honest
  _ = dropped.contents.remove(2)
  repeated.contents.insert(2, honest.contents[2])
  moved.contents.swap(1, 2)
  altered.contents[2] = :payload(copy "E7".bytes)
  expect dropped.verify(5, 9, trusted) fails :wrong_stretch(4, 9)
  expect repeated.verify(5, 9, trusted) fails :wrong_stretch(6, 9)
  expect moved.verify(5, 9, trusted) fails :altered
  expect altered.verify(5, 9, trusted) fails :altered
}

test "an excerpt passes only as the stretch that it is, against its own hash" {
  log = short_log()
  sent = log.build_excerpt(5, 9, 12)
  expect sent.verify(5, 9, hash_at(log, 11)) fails :bad_chain(:untrusted_start)

  first = each(Int.min_value(), -1, 0, 4, 5, 6, 9, 10, Int.max_value())
  last = each(Int.min_value(), 5, 8, 9, 10, 1 << 62, Int.max_value())
  if (first, last) != (5, 9) {
    expect sent.verify(first, last, hash_at(log, 12)) fails :wrong_stretch(5, 9)
  }
}

test "an excerpt needs a chain, an entry and just the earlier hashes that it links to" {
  log = short_log()
  trusted = hash_at(log, 12)
  sent = log.build_excerpt(5, 9, 12)
  expect Excerpt { ..sent, chain: Proof { headers: [] } }.verify(5, 9, trusted) fails :bad_chain(
    :empty
  )
  expect Excerpt { ..sent, contents: [] }.verify(10, 9, trusted) fails :wrong_stretch(0, 9)

  earlier_hashes =
    each(sent.earlier_hashes.filter(hash => hash != log.hash(0)), sent.earlier_hashes + [trusted])
  expect Excerpt { ..sent, earlier_hashes }.verify(5, 9, trusted) fails :wrong_hash_count
}

test "each refusal says what's wrong" {
  expect "{BadExcerpt.wrong_stretch(4, 9)}"
    == "the excerpt has 4 entries up to entry 9, and isn't the stretch asked for"
  expect "{BadExcerpt.wrong_hash_count}"
    == "the excerpt has too few or too many hashes of earlier entries"
  expect "{BadExcerpt.altered}" == "the excerpt's entries don't match the header of its last one"
  expect "{BadExcerpt.bad_chain(:conflicting_links(4))}"
    == "the excerpt's chain is rejected: links to entry 4 carry different hashes"
}
