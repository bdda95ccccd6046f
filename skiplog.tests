import json
import ./helpers { hash_at, log_of }

const hash_0 = "ea298b1af4905050d4ba19cb7efb44db83f56b9a78c20303f08cac4c88792a5a"

test "a proof is sent as JSON, with its hashes in hex" {
  log = log_of(2)
  payload_0 = header.hash_payload("entry 0")
  payload_1 = header.hash_payload("entry 1")
  sent = json.encode(log.build_proof(0, 1))
  expect sent
    == `{"headers":[{"position":1,"payload_hash":"`
      + "{payload_1}"
      + `","links":[{"position":0,"hash":"`
      + hash_0
      + `"}]},`
      + `{"position":0,"payload_hash":"`
      + "{payload_0}"
      + `","links":[]}]}`

  expect json.decode<Proof>(sent).verify(0, hash_at(log, 1)).has_payload("entry 0")
}

test "any proof reads back from its JSON" (chain: Proof) {
  expect json.decode<Proof>(json.encode(chain)) == chain
}

test "a negative position or a short hash isn't read" {
  sent = json.encode(log_of(2).build_proof(0, 1))
  expect json.decode<Proof>(sent.replace(`"position":1`, `"position":-1`)) fails json.Error {
    path: "headers[0].position",
    ..,
  }

  expect json.decode<Proof>(sent.replace(hash_0, "ea29")) fails json.Error {
    path: "headers[0].links[0].hash",
    ..,
  }
}
