// An operator keeps an audit trail, and an auditor checks it by proofs alone.
import json
import skiplog { Auditor, Hash, Proof, SkipLog }

// Records this many logins, and returns the newest entry's hash for the operator to publish.
fn record_logins(edit trail: SkipLog, count: Int) -> Hash {
  for _ in 1..count { _ = trail.append("login {trail.size()}") }
  trail.append("login {trail.size()}").hash
}

fn verdict(chain: Proof, earlier: Int, trusted: Hash) -> Text {
  _ = chain.verify(earlier, trusted) catch reason { return "rejected: {reason}" }
  "accepted"
}

fn main() {
  var trail = SkipLog.new()
  published = record_logins(edit trail, 1000)

  // The service sends a proof that entry 42 precedes entry 999.
  sent = json.encode(trail.build_proof(42, 999))

  // The auditor has only the published hash.
  var received = json.decode<Proof>(sent)
  checked = received.verify(42, published)
  route = received.headers.map(header => header.position)
  Console.print("entry {checked.earlier().position} precedes {checked.later().position}: {route}")
  Console.print("it holds 'login 42': {checked.has_payload("login 42")}")

  // Leaving a header out breaks the chain.
  _ = received.headers.remove(4)
  Console.print(verdict(received, 42, published))

  // An Auditor also checks that the log has only grown since it last looked.
  var auditor = Auditor.new(trail.build_proof(0, 999), published)
  newer = record_logins(edit trail, 500)
  auditor.advance(trail.build_proof(auditor.latest.position, 1499), newer)
  Console.print("the log grew to entry {auditor.latest.position}, with its history intact")
}
