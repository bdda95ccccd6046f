fn header_linking(position: Position, targets: [Position]) -> Header {
  hash = hash_payload("any")
  Header { position, payload_hash: hash, links: targets.map(to => Link { position: to, hash }) }
}

// The expected hashes were worked out with Python's hashlib.
test "hashes follow the documented format" {
  first = Header { position: 0, payload_hash: hash_payload("entry 0"), links: [] }
  expect "{first.payload_hash}"
    == "773885a613489e24ce2cf76199d6a423f042e4bbf12d7eecee912ef276c65701"
  expect "{first.hash()}" == "ea298b1af4905050d4ba19cb7efb44db83f56b9a78c20303f08cac4c88792a5a"

  second = Header {
    position: 1,
    payload_hash: hash_payload("entry 1"),
    links: [Link { position: 0, hash: first.hash() }],
  }

  expect "{second.hash()}" == "eedc5606762276a81760cfd57fbe6d9c221f734e2473192a0a6f7c1324bb4a82"
}

test "a hash reads back from its text" (hash: Hash) {
  expect Hash.read("{hash}") == hash
  expect Hash.read("{hash}".upper_ascii()) == hash
}

test "text that isn't 64 hex digits isn't a hash" {
  expect Hash.read(each("", "ab".repeat(31), "ab".repeat(33), "a".repeat(63), "g".repeat(64)))
    is none
}

test "a header has to list exactly its links, in order" {
  expect header_linking(0, []).is_well_formed()
  expect header_linking(12, [11, 10, 8]).is_well_formed()
  expect not header_linking(0, [0]).is_well_formed()
  expect not header_linking(12, [11, 10]).is_well_formed()
  expect not header_linking(12, [11, 10, 8, 4]).is_well_formed()
  expect not header_linking(12, [11, 10, 9]).is_well_formed()
  expect not header_linking(12, [8, 10, 11]).is_well_formed()
}
