// Builds a log of over a million entries, and checks proofs across all of it.
import skiplog { Auditor, SkipLog }

const size = (1 << 20) + 1

fn main() {
  var log = SkipLog.new()
  first = log.append("entry 0")
  var auditor = Auditor.new(log.build_proof(0, 0), first.hash)
  for position in 1..size {
    newest = log.append("entry {position}")
    if position % 1021 == 0 or position == size - 1 {
      auditor.advance(log.build_proof(auditor.latest.position, position), newest.hash)
    }
  }

  // A position that's all ones has the longest way back.
  later = size - 2
  trusted = log.hash(later) else panic("entry {later} is missing")
  for earlier in 1..later by 97 {
    chain = log.build_proof(earlier, later)
    if chain.headers.size > 41 { panic("the proof from {earlier} is too long") }
    if not chain.verify(earlier, trusted).has_payload("entry {earlier}") {
      panic("entry {earlier} has the wrong payload")
    }
  }

  if auditor.history.headers.size != 2 { panic("the auditor kept more than it needs") }
}
