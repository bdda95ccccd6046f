import ./helpers { hash_at, log_of, mixed_log, refusal_of }

test "an empty log has no entries" {
  log = SkipLog.new()
  position = each(Int.min_value(), -1, 0, Int.max_value())
  expect log.size() == 0
  expect log.payload(position) is none and log.hash(position) is none
  expect log.header(position) is none
}

// The expected hash was worked out with Python's hashlib.
test "the hash of entry 8 covers its four links" {
  expect log_of(9, prefix: "entry ").hash(8)
    == Hash.read("55beb6b7664e9a9f22d753d05a924d51f3dff710f3b581872b689b275669fc66")
}

test "each entry links to the entries that the spec names" {
  log = log_of(130)
  for position in 0..130 {
    var expected = List<Link>(), step = 1
    while position > 0 and position % step == 0 {
      hash = log.hash(position - step) else panic("an earlier entry exists")
      expected.push(Link { position: position - step, hash })
      step *= 2
    }

    expect log.header(position)?.links == expected
  }
}

test "entries keep their payloads and hashes" (payloads: List<List<u8>>) {
  var log = SkipLog.new(), receipts = List<Link>()
  for payload in payloads { receipts.push(log.append(payload)) }
  for position, payload in payloads {
    expect receipts[position].position == position
    expect log.payload(position) == payload and log.hash(position) == receipts[position].hash
  }
}

test "changing one payload changes every hash from there on" {
  changed = each(0..17)
  honest = log_of(17)
  forged = log_of(17, forged_at: changed)
  for position in 0..17 {
    expect (forged.hash(position) == honest.hash(position)) == (position < changed)
  }
}

test "a proof takes the longest link that doesn't go too far" {
  expect log_of(14).build_proof(3, 13).headers.map(found => found.position) == [13, 12, 8, 4, 3]
}

test "every pair of entries has a short proof that passes the check" {
  log = log_of(70)
  for later in 0..70 {
    for earlier in 0..=later {
      var log2 = 0
      while 1 << log2 < later - earlier + 1 { log2 += 1 }
      chain = log.build_proof(earlier, later)
      expect chain.headers.size <= 2 * log2 + 1

      checked = chain.verify(earlier, hash_at(log, later))
      expect checked.later().position == later and checked.has_payload("e{earlier}")
    }
  }
}

test "a proof stays the same as the log grows" {
  later = each(0..34)
  young = log_of(later + 1)
  grown = log_of(each(40, 65))
  for earlier in 0..=later {
    expect young.build_proof(earlier, later) == grown.build_proof(earlier, later)
  }
}

test "no proof is built backward, or for an entry that isn't there" {
  log = log_of(5)
  expect log.build_proof(3, 2) fails :out_of_order(3, 2)
  expect log.build_proof(-1, 2) fails :no_such_entry(-1)
  expect log.build_proof(2, 5) fails :no_such_entry(5)
  expect log.build_proof(0, Int.min_value()) fails :no_such_entry(_)
  expect SkipLog.new().build_proof(0, 0) fails :no_such_entry(0)
}

expect "{NoProof.no_such_entry(5)}" == "the log has no entry 5"
expect "{NoProof.out_of_order(3, 2)}" == "entry 3 comes after entry 2"

test "an excerpt has a proof, the earlier hashes that it needs, and its payloads" {
  log = log_of(13)
  expect log.build_excerpt(7, 8, 12) == Excerpt {
    chain: log.build_proof(8, 12),
    earlier_hashes: [hash_at(log, 6), hash_at(log, 4), hash_at(log, 0)],
    contents: [:payload(copy "e7".bytes), :payload(copy "e8".bytes)],
  }
}

test "repeats withhold nothing more" {
  log = mixed_log()
  built = log.build_excerpt(1, 4, 4, withhold: [3, 3])
  expect built == log.build_excerpt(1, 4, 4, withhold: [3])
  expect built.contents
    == [:payload([]), :payload([0xFF, 0x00]), :withheld(hash_payload("secret")), :payload(['b'])]
}

test "no excerpt is built backward, or with an entry that isn't there" {
  log = log_of(13)
  expect log.build_excerpt(6, 5, 12) fails :out_of_order(6, 5)
  expect log.build_excerpt(5, 9, 8) fails :out_of_order(9, 8)
  expect log.build_excerpt(5, 9, 13) fails :no_such_entry(13)
  expect log.build_excerpt(5, 13, 12) fails :no_such_entry(13)
  expect log.build_excerpt(-1, 3, 12) fails :no_such_entry(-1)
  expect log.build_excerpt(0, Int.max_value(), Int.min_value()) fails :no_such_entry(_)
  expect SkipLog.new().build_excerpt(0, 0, 0) fails :no_such_entry(0)
}

test "no excerpt is built if a position to withhold is outside the stretch" {
  log = log_of(13)
  expect refusal_of(() => { _ = log.build_excerpt(5, 7, 7, withhold: [1]) })
    == "entry 1 can't be withheld, as it's outside the stretch"
  expect refusal_of(() => { _ = log.build_excerpt(5, 7, 12, withhold: [6, 8, 4]) })
    == "entry 8 can't be withheld, as it's outside the stretch"
  expect refusal_of(() => { _ = log.build_excerpt(5, 7, 12, withhold: [-1]) })
    == "entry -1 can't be withheld, as it's outside the stretch"
  expect refusal_of(() => { _ = log.build_excerpt(5, 7, 12, withhold: [40]) })
    == "entry 40 can't be withheld, as it's outside the stretch"
  expect refusal_of(() => {
    _ = mixed_log().build_excerpt(1, 4, 4, withhold: [3, 40, 3, 0])
  }) == "entry 40 can't be withheld, as it's outside the stretch"

  stray = each(Int.min_value(), 4, 8, Int.max_value())
  expect log.build_excerpt(5, 7, 12, withhold: [5, 7, stray]) fails NoProof.outside_stretch(stray)
}

test "the other reasons for building no excerpt come first" {
  log = log_of(13)
  expect refusal_of(() => { _ = log.build_excerpt(5, 9, 13, withhold: [1]) })
    == "the log has no entry 13"
  expect log.build_excerpt(-1, 3, 12, withhold: [9]) fails :no_such_entry(-1)
  expect log.build_excerpt(6, 5, 12, withhold: [1]) fails :out_of_order(6, 5)
  expect log.build_excerpt(5, 9, 8, withhold: [1]) fails :out_of_order(9, 8)
}
