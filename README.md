# skiplog

An authenticated skip log. It's an append-only log in which anyone who trusts one entry's hash can check that an older entry came before it, from a short chain of headers and without the log.

Entry n links back to n − 2^k, for each k from zero up to the number of trailing zero bits in n. So entry 12 links to 11, 10 and 8, and entry 0 links to nothing. Each link carries the hash of the entry that it names.

## Using it
Add the package to your program with `stet add PATH/TO/THIS/FOLDER audit/skiplog`.

```stet
import json
import audit/skiplog { Auditor, Proof, SkipLog }

fn main() {
  // The operator appends entries, and publishes the newest hash.
  var trail = SkipLog.new()
  _ = trail.append("ann signed in")
  _ = trail.append("ann exported the payroll")
  published = trail.append("ann signed out")

  // A service proves that entry 1 precedes entry 2.
  sent = json.encode(trail.build_proof(1, 2))

  // An auditor needs only the hash. `verify` fails with a Rejection if the proof is bad.
  checked = json.decode<Proof>(sent).verify(1, published.hash)
  Console.print("{checked.has_payload("ann exported the payroll")}")  // true

  // To follow the log as it grows, keep an Auditor, and give it a fresh proof each time.
  var auditor = Auditor.new(trail.build_proof(0, 2), published.hash)
  newer = trail.append("bo signed in")
  auditor.advance(trail.build_proof(auditor.latest.position, newer.position), newer.hash)
}
```

demo/main.stet is a longer example. `stet build demo/main.stet -o tmp/demo` builds it as tmp/demo.

| Call | What it does |
|-|-|
| `log.append(payload)` | Adds an entry, and returns its position and hash. |
| `log.size()`, `payload(n)`, `hash(n)`, `header(n)` | Read the log. The last three return none if there's no entry n. |
| `log.build_proof(i, j)` | Returns a chain of headers from j back to i. It fails with `NoProof` if i > j, or if either is missing. If i = j, the chain has one header. |
| `proof.verify(i, hash)` | Checks a proof against the trusted hash of j, and returns a `Checked`. |
| `checked.earlier()`, `later()` | Return the position and hash of i and of j. |
| `checked.has_payload(bytes)`, `payload_hash()` | Say what entry i holds. A proof carries only the hashes of payloads. |
| `Auditor.new(proof, hash)` | Starts to follow a log, from a proof that goes back to entry 0. |
| `auditor.advance(proof, hash)` | Moves on to a newer entry, given a proof from `auditor.latest` to it. |
| `auditor.verify(proof, i)` | Checks a proof against `auditor.latest`. |

**Use an Auditor if the operator might cheat.** `verify` alone shows that an old entry precedes a new one, but a new entry's long link could still jump over it to a rewritten past. An Auditor keeps at most 64 headers, and compares every such link with them. To resume later, save `auditor.history` and `auditor.latest.hash`, and pass them to `Auditor.new`.

**Check every proof against the hash that you trust, and not against one that a check returned.** If the operator cheats, the hash in `checked.earlier()` can vouch for another past. Say that entry 8's long link names a forged entry 4. The chain 8, 4 shows the forgery. The chain 8, 7 passes too, and against the hash of 7 that it returns, the chain 7, 6, 4 shows the real entry. Against the hash of 8, the whole chain 8, 7, 6, 4 is refused.

**A `Checked` says only that some check passed.** If one is handed to you, compare `later().hash` with the hash that you trust, and `earlier().position` with the entry that you asked about.

**A proof doesn't keep payloads secret.** Their hashes aren't salted, so whoever has a proof can test a guess at any entry in it. Put random bytes in a payload that mustn't be guessed.

The log is kept in memory, and a million short entries take under 200 MB. Appending the same payloads again rebuilds it with the same hashes. In an optimized build those million appends take under a second. In a development build, such as `stet run` makes, Stet's `idmap` checks itself on every append. There 40,000 entries take a second, and twice as many take four times as long.

A program that imports the package can say `must terminate`, and one that only checks proofs or runs an Auditor can say `must not panic`. Stet refuses that line in a program that calls a SkipLog's `append`, `header` or `build_proof`, because it doesn't use the package's proofs there. Write `claim never panics` in the calling function instead, and Stet can prove that.

## Hashes
Both are SHA-256. A position is 8 bytes, big-endian, and links go from the nearest to the farthest.

    payload hash = SHA-256(0x00, payload)
    entry hash   = SHA-256(0x01, position, payload hash, and for each link its position and hash)

A `Proof`, `Header` or `Link` can be sent as JSON, where a hash is 64 hex digits. `Hash.read(text)` reads one such hash. Stet marks its SHA-256 module as experimental, since no cryptographer has reviewed it.

## What's proved
- Every entry has exactly the links described above, and each one finds its entry and carries that entry's hash.
- Both hashes follow the format above.
- Appending changes no earlier entry's payload, header or hash.
- A proof is built exactly when i ≤ j and both are in the log. It has at most 2·⌈log2(j − i + 1)⌉ + 1 headers, and passes the check against j's hash.
- The check succeeds exactly when the chain starts at the trusted hash and ends at i, every header lists the links that its position calls for, every hop uses a listed link whose hash matches, and no two links give one entry different hashes. The result names the two ends of that chain.
- Every `Checked`, whichever function made it, is about the two ends of a chain that passes the check.
- Unless someone finds a SHA-256 collision, a proof that passes against one of a log's hashes has only that log's headers. And even if the operator made up every header, two proofs that pass against the same hash show the same header for entry i.
- Against one of a log's hashes, and barring a collision, `checked.earlier()` has entry i's real hash, and `has_payload` is true for its payload and no other. `auditor.verify` is the same check, against `auditor.latest`.
- An Auditor's history is always a chain from `latest` back to entry 0 that passes the check. It takes the longest link at each hop, and has at most 64 headers. Resuming from it gives the same Auditor.
- An Auditor can start at any entry of an honest log, and then accepts that log's proof from `latest` to any later entry, every time.
- An Auditor advances exactly when the new chain leads to its latest entry and, joined to the history that it kept, passes the check. It never moves backward, and a refusal changes nothing.
- Barring a collision, nobody can swap an entry under an Auditor. If `auditor.verify` shows entry i, then after any number of calls to `advance`, accepted or refused, it never shows another hash or payload hash for i. That holds even if the operator made up every header.
- None of the calls in the table can panic or loop forever, whatever it's given.

## Where the proofs stop
- They take Stet's own SHA-256 and `idmap` as correct, and don't cover running out of memory.
- They start from a hash that you trust, and can't tell where it came from. An operator could give two auditors the hashes of two different logs, so auditors should compare theirs.
- Against a cheating operator, they cover the proofs that are checked against one hash, or by one Auditor. They don't extend to a hash that a check returned, as explained above.
- An Auditor that accepts a hash hasn't seen the whole log. The operator may be hiding a bad link, or be unable to prove some entry. It just can't show that Auditor two versions of one.

## What's only tested
- That an importer can't build, edit or decode a `Checked` or an `Auditor`. The compiler enforces that, and test/misuse.sh expects it to refuse each attempt.
- That an importer can say `must terminate` and `must not panic`, as described above. slow/strict.sh tries both. It takes over a minute, so run it by hand after a change.
- That an Auditor never accepts a link that contradicts one that it accepted earlier. The proofs cover the entries that it shows.
- That a proof between two entries stays the same as the log grows.
- The JSON and hex forms, and which reason and message a failure gives.
- The hashes are also compared with values from Python's hashlib, and test/large.sh runs a million entries. The times and memory above were measured by hand.
