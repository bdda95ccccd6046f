import json
import ./helpers { hash_at, log_of, mixed_log }

const hash_0 = "ea298b1af4905050d4ba19cb7efb44db83f56b9a78c20303f08cac4c88792a5a"

test "a proof is sent as JSON, with its hashes in hex" {
  log = log_of(2, prefix: "entry ")
  payload_0 = header.hash_payload("entry 0")
  payload_1 = header.hash_payload("entry 1")
  sent = json.encode(log.build_proof(0, 1))
  expect sent
    == `{"headers":[{"position":1,"payload_hash":"`
      + "{payload_1}"
      + `","links":[{"position":0,"hash":"`
      + hash_0
      + `"}]},`
      + `{"position":0,"payload_hash":"`
      + "{payload_0}"
      + `","links":[]}]}`

  expect json.decode<Proof>(sent).verify(0, hash_at(log, 1)).has_payload("entry 0")
}

test "any proof reads back from its JSON" (chain: Proof) {
  expect json.decode<Proof>(json.encode(chain)) == chain
}

test "a negative position or a short hash isn't read" {
  sent = json.encode(log_of(2, prefix: "entry ").build_proof(0, 1))
  expect json.decode<Proof>(sent.replace(`"position":1`, `"position":-1`)) fails json.Error {
    path: "headers[0].position",
    ..,
  }

  expect json.decode<Proof>(sent.replace(hash_0, "ea29")) fails json.Error {
    path: "headers[0].links[0].hash",
    ..,
  }
}

// This is all of the text, so the secret isn't there in any encoding.
test "an excerpt is sent as JSON, with payloads in base64 and only the hash of a withheld one" {
  log = mixed_log()
  expect json.encode(log.build_excerpt(1, 4, 4, withhold: [3, 3]))
    == `{"chain":`
      + json.encode(log.build_proof(4, 4))
      + `,"earlier_hashes":["`
      + "{hash_at(log, 0)}"
      + `"],"contents":[{"payload":""},{"payload":"/wA="},{"withheld":"`
      + "{header.hash_payload("secret")}"
      + `"},{"payload":"Yg=="}]}`
}

test "any excerpt reads back from its JSON" (sent: Excerpt) {
  expect json.decode<Excerpt>(json.encode(sent)) == sent
}

test "an entry that's both shown and withheld, or neither, isn't read" {
  sent = json.encode(log_of(13).build_excerpt(5, 5, 12))
  content = each(`{}`, `{"payload":null}`, `{"payload":"ZTU=","withheld":"` + hash_0 + `"}`)
  expect json.decode<Excerpt>(sent.replace(`{"payload":"ZTU="}`, content)) fails json.Error { .. }
}

test "an excerpt's JSON stays the same as the log grows" {
  expect json.encode(log_of(13).build_excerpt(5, 9, 12))
    == json.encode(log_of(113).build_excerpt(5, 9, 12))
}
