// Helpers for building an honest log, and for reading what a check returned.

import ./auditor { Auditor }
import ./excerpt { CheckedExcerpt }
import ./header { Hash, Header }
import ./log { SkipLog }
import ./verifier { Proof }

// Returns a log of "e0", "e1" and so on, with "forged" in place of one of them if asked.
pub fn log_of(size: Size, prefix: Str = "e", forged_at: Int? = none) -> SkipLog {
  var log = SkipLog.new()
  for position in 0..size {
    _ = log.append(if forged_at == position { "forged" } else { "{prefix}{position}" })
  }

  log
}

// Returns a log whose payloads include an empty one, one that isn't text, and a secret.
pub fn mixed_log() -> SkipLog {
  var log = SkipLog.new()
  _ = log.append("a")
  _ = log.append("")
  _ = log.append([0xFF, 0x00])
  _ = log.append("secret")
  _ = log.append("b")
  log
}

pub fn header_at(log: SkipLog, position: Int) -> Header {
  log.header(position) else panic("the test asked for an entry that isn't there")
}

pub fn hash_at(log: SkipLog, position: Int) -> Hash { header_at(log, position).hash() }

// Returns the headers at these positions as a proof, whether or not they make a chain.
pub fn chain_of(log: SkipLog, positions: [Int]) -> Proof {
  Proof { headers: positions.map(position => header_at(log, position)) }
}

pub fn auditor_at(log: SkipLog, position: Int) -> Auditor {
  Auditor.new(log.build_proof(0, position), hash_at(log, position))
}

// Returns the payloads as text, with "?" for each one that's withheld.
pub fn texts(checked: CheckedExcerpt) -> List<Text> {
  checked.entries.map(entry => entry.payload.map(bytes => bytes.utf8_lossy()) else "?")
}

pub fn expect_same(a: CheckedExcerpt, b: CheckedExcerpt) {
  expect a.later == b.later
  expect a.entries.map(entry => (entry.position, entry.hash, entry.payload_hash, entry.payload))
    == b.entries.map(entry => (entry.position, entry.hash, entry.payload_hash, entry.payload))
}

// Returns the reason that the call fails with, or "passed".
pub fn refusal_of<E: Shown>(call: fn() fails E) -> Text {
  call() catch reason { return "{reason}" }
  "passed"
}
