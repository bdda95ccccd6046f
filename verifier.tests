import ./forgeries { forged_version, two_faced_headers }
import ./helpers { chain_of, hash_at, header_at, log_of }

test "a checked proof names both ends, and vouches for the earlier payload" {
  log = log_of(14)
  checked = chain_of(log, [13, 12, 8, 4, 3]).verify(3, hash_at(log, 13))
  expect checked.earlier() == Link { position: 3, hash: hash_at(log, 3) }
  expect checked.later() == Link { position: 13, hash: hash_at(log, 13) }
  expect checked.has_payload("e3")
  expect not checked.has_payload("e13")
}

test "a checked entry has its own payload and no other" (payload: List<u8>, other: List<u8>) {
  var log = log_of(3)
  entry = log.append(payload)
  checked = log.build_proof(3, 3).verify(3, entry.hash)
  expect checked.has_payload(payload)
  expect checked.has_payload(other) == (other == payload)
  expect not checked.has_payload(payload + [0]) and not checked.has_payload([0] + payload)
}

test "a chain doesn't have to be the shortest" {
  log = log_of(9)
  expect chain_of(log, [8, 7, 6, 5, 4]).verify(4, hash_at(log, 8)).has_payload("e4")
}

test "a chain has to start and end where the auditor asked" {
  log = log_of(9)
  trusted = hash_at(log, 8)
  expect chain_of(log, []).verify(3, trusted) fails :empty
  expect chain_of(log, [4, 3]).verify(3, trusted) fails :untrusted_start
  expect chain_of(log, [8, 4]).verify(3, trusted) fails :wrong_end(4, 3)
  expect chain_of(log, [8, 4, 3, 2]).verify(3, trusted) fails :wrong_end(2, 3)
  expect chain_of(log, [8, 0]).verify(-1, trusted) fails :wrong_end(0, -1)
}

test "a chain can't skip a header, repeat one or go forward" {
  log = log_of(9)
  expect chain_of(log, [8, 3]).verify(3, hash_at(log, 8)) fails :unlisted_hop(8, 3)
  expect chain_of(log, [8, 4, 4]).verify(4, hash_at(log, 8)) fails :unlisted_hop(4, 4)
  expect chain_of(log, [4, 8]).verify(8, hash_at(log, 4)) fails :unlisted_hop(4, 8)
}

test "a forged entry isn't accepted under the honest hash" {
  honest = log_of(9)
  var chain = chain_of(log_of(9, forged_at: 3), [8, 4, 3])
  expect chain.verify(3, hash_at(honest, 8)) fails :untrusted_start
  chain.headers[0] = header_at(honest, 8)
  expect chain.verify(3, hash_at(honest, 8)) fails :hash_mismatch(4)
  chain.headers[1] = header_at(honest, 4)
  expect chain.verify(3, hash_at(honest, 8)) fails :hash_mismatch(3)
}

test "a link that the spec doesn't allow is refused, even under a trusted hash" {
  log = log_of(8)
  var chain = chain_of(log, [7, 3])
  chain.headers[0].links.push(Link { position: 3, hash: hash_at(log, 3) })
  expect chain.verify(3, chain.headers[0].hash()) fails :malformed_header(7)
}

test "one hash can't vouch for two versions of an entry" {
  honest = log_of(9)
  two_faced = two_faced_headers(9, from: 8, to: 4)[8]
  by_long_link = Proof { headers: [two_faced, forged_version(header_at(honest, 4))] }
  by_short_links = Proof { headers: [two_faced, header_at(honest, 6), header_at(honest, 4)] }

  expect by_long_link.verify(4, two_faced.hash()).has_payload("forged")
  expect by_short_links.verify(4, two_faced.hash()) fails :conflicting_links(4)
}

test "of two forged links, a chain is refused for the first that it contradicts" {
  log = log_of(9)
  var two_faced = header_at(log, 8)
  for edit link in two_faced.links {
    if link.position is 6 | 4 { link.hash = hash_payload("forged") }
  }

  trusted = two_faced.hash()
  (onward, end) = each((chain_of(log, [7, 6, 4]), 4), (chain_of(log, [7]), 7))
  chain = Proof { headers: [two_faced] + onward.headers }
  expect chain.verify(end, trusted) fails :conflicting_links(6)
  expect Proof { headers: [two_faced, header_at(log, 0)] }.verify(0, trusted) succeeds
}

type Damage =
  | position(Position)
  | payload_hash(u8)
  | link_position(u8, Position)
  | link_hash(u8, u8)
  | drop_link
  | add_link(Link)
  | drop_header

test "any change to a proof is caught" (pick: u8, damage: Damage) {
  log = log_of(16)
  honest = chain_of(log, [15, 14, 12, 8, 4, 2, 1])
  var chain = copy honest
  at = pick % 7
  edit header = chain.headers[at]
  match damage {
    :position(position) => header.position = position
    :payload_hash(bit) => flip(edit header.payload_hash, bit)
    :link_position(level, position) => header.links[level % header.links.size].position = position
    :link_hash(level, bit) => flip(edit header.links[level % header.links.size].hash, bit)
    :drop_link => _ = header.links.pop()
    :add_link(link) => header.links.push(link)
    :drop_header => _ = chain.headers.remove(at)
  }

  if chain != honest { expect chain.verify(1, hash_at(log, 15)) fails _ }
}

fn flip(edit hash: Hash, bit: u8) { hash.bytes[bit / 8] ^= 1 << (bit % 8) }

test "the highest positions can be checked" {
  hash = hash_payload("any")
  position = each(1 << 62, Int.max_value())
  header = Header {
    position,
    payload_hash: hash,
    links: List.filled_by(links.count(position), level => Link {
      position: position - (1 << level),
      hash,
    }),
  }

  expect Proof { headers: [header] }.verify(position, header.hash()).has_payload("any")
}

test "each rejection says what's wrong, and where" {
  expect "{Rejection.empty}" == "the proof has no headers"
  expect "{Rejection.wrong_end(4, 3)}" == "the proof ends at entry 4, but had to end at entry 3"
  expect "{Rejection.untrusted_start}" == "the proof's first header doesn't have the trusted hash"
  expect "{Rejection.malformed_header(7)}" == "the header of entry 7 lists the wrong links"
  expect "{Rejection.unlisted_hop(8, 3)}" == "entry 8 doesn't link to entry 3"
  expect "{Rejection.hash_mismatch(4)}" == "the header of entry 4 doesn't match the link to it"
  expect "{Rejection.conflicting_links(4)}" == "links to entry 4 carry different hashes"
}
