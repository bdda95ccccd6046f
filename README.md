# skiplog

An authenticated skip log. It's an append-only log in which anyone who trusts one entry's hash can check that an older entry came before it, from a short chain of headers and without the log. They can also check an excerpt, which is a whole stretch of entries with nothing left out.

Entry n links back to n − 2^k, for each k from zero up to the number of trailing zero bits in n. So entry 12 links to 11, 10 and 8, and entry 0 links to nothing. Each link carries the hash of the entry that it names.

## Using it
Add the package to your program with `stet add PATH/TO/THIS/FOLDER audit/skiplog`.

```stet
import json
import audit/skiplog { Auditor, Proof, SkipLog }

fn main() {
  // The operator appends entries, and publishes the newest hash.
  var trail = SkipLog.new()
  _ = trail.append("ann signed in")
  _ = trail.append("ann exported the payroll")
  published = trail.append("ann signed out")

  // A service proves that entry 1 precedes entry 2.
  sent = json.encode(trail.build_proof(1, 2))

  // An auditor needs only the hash. `verify` fails with a Rejection if the proof is bad.
  checked = json.decode<Proof>(sent).verify(1, published.hash)
  Console.print("{checked.has_payload("ann exported the payroll")}")  // true

  // To follow the log as it grows, keep an Auditor, and give it a fresh proof each time.
  var auditor = Auditor.new(trail.build_proof(0, 2), published.hash)
  newer = trail.append("bo signed in")
  auditor.advance(trail.build_proof(auditor.latest.position, newer.position), newer.hash)
}
```

To read a period, or everything since they last looked, an auditor asks for an excerpt.

```stet
import json
import audit/skiplog { Auditor, Excerpt, SkipLog }

fn main() {
  var trail = SkipLog.new()
  _ = trail.append("ann signed in")
  _ = trail.append("ann searched for bo")
  _ = trail.append("ann read bo's medical record")
  _ = trail.append("ann exported the payroll")
  published = trail.append("ann signed out")
  var auditor = Auditor.new(trail.build_proof(0, 4), published.hash)

  // The operator sends entries 1 to 3 against entry 4, and withholds the payload of entry 2.
  // That's its position in the log, and not its place in the stretch.
  sent = json.encode(trail.build_excerpt(1, 3, 4, withhold: [2]))

  // The auditor names the stretch that they asked for. A bad excerpt fails with a BadExcerpt.
  period = auditor.verify_excerpt(json.decode<Excerpt>(sent), 1, 3)
  for entry in period.entries {
    if entry.payload is some(bytes) { Console.print("{entry.position}: {bytes.utf8_lossy()}") }
  }

  Console.print("withheld: {period.withheld()}")  // withheld: [2]

  // A payload that's disclosed later can be tested against its entry, here the stretch's second.
  Console.print("{period.entries[1].has_payload("ann read bo's medical record")}")  // true

  // To catch up, ask for the excerpt from the auditor's latest entry to the newly published one.
  newer = trail.append("bo signed in")
  growth = trail.build_excerpt(auditor.latest.position, newer.position, newer.position)
  news = auditor.catch_up(growth, newer.hash)
  Console.print("new: {news.entries.map(entry => entry.position)}")  // new: [5]
}
```

Once an Auditor has moved on, it can still check a proof or an excerpt that was filed away. It needs one fresh proof, from the entry that the stored one was built against. Keep one Auditor throughout, by saving it and resuming from the save. One that's started afresh has forgotten what you accepted.

```stet
import json { Json }
import audit/skiplog { Auditor, Excerpt, Hash, Proof, SkipLog }

data Saved { history: Proof, hash: Hash }

Saved is Json

fn save(auditor: Auditor) -> Text {
  json.encode(Saved { history: auditor.history, hash: auditor.latest.hash })
}

fn resume(text: Str) -> Auditor {
  saved = json.decode<Saved>(text)
  Auditor.new(saved.history, saved.hash)
}

fn main() {
  var trail = SkipLog.new()
  _ = trail.append("ann signed in")
  _ = trail.append("ann exported the payroll")
  published = trail.append("ann signed out")
  var auditor = Auditor.new(trail.build_proof(0, 2), published.hash)

  // The auditor files away an excerpt and a proof, both built against entry 2, and saves the Auditor.
  filed_excerpt = json.encode(trail.build_excerpt(0, 1, 2))
  filed_proof = json.encode(trail.build_proof(1, 2))
  var saves: List<Text> = [save(auditor)]

  // Months later, they resume from their last save, move on to a newer entry, and save again.
  newer = trail.append("bo signed in")
  auditor = resume(saves[saves.size - 1])
  auditor.advance(trail.build_proof(auditor.latest.position, newer.position), newer.hash)
  saves.push(save(auditor))

  // The first header says which entry it was built against. Ask for a proof from there.
  stored = json.decode<Excerpt>(filed_excerpt)
  top = stored.chain.headers.first() else return
  fresh = trail.build_proof(top.position, auditor.latest.position)

  // Both calls fail with a BadStored, which says which of the two was rejected.
  period = auditor.verify_stored_excerpt(stored, 0, 1, fresh)
  Console.print("{period.entries.size} against {period.later.position}")  // 2 against 2
  checked = auditor.verify_stored(json.decode<Proof>(filed_proof), 1, fresh)
  Console.print("{checked.has_payload("ann exported the payroll")}")  // true
}
```

An operator could show two auditors two different pasts, so auditors should compare. The Auditor that's ahead checks the other's saved history as a stored proof of entry 0, with one fresh proof between their entries. If both are at the same entry, either can check the other. Neither Auditor changes.

```stet
import json
import audit/skiplog { Auditor, Hash, Proof, SkipLog }

// `history` and `hash` are what the Auditor that's behind saves.
fn agree(ahead: Auditor, history: Proof, hash: Hash, fresh: Proof) -> Bool {
  checked = ahead.verify_stored(history, 0, fresh) catch reason {
    Console.print("no agreement: {reason}")
    return false
  }

  checked.later().hash == hash
}

fn main() {
  var trail = SkipLog.new()
  _ = trail.append("ann signed in")
  published = trail.append("ann signed out")
  behind = Auditor.new(trail.build_proof(0, 1), published.hash)
  var ahead = Auditor.new(trail.build_proof(0, 1), published.hash)
  newer = trail.append("bo signed in")
  ahead.advance(trail.build_proof(ahead.latest.position, newer.position), newer.hash)

  // The auditor who's behind sends their save, by a way that the operator can't tamper with.
  (sent, hash) = (json.encode(behind.history), behind.latest.hash)

  // The other asks the operator for a proof from that entry to their own.
  history = json.decode<Proof>(sent)
  top = history.headers.first() else return
  fresh = trail.build_proof(top.position, ahead.latest.position)
  Console.print("{agree(ahead, history, hash, fresh)}")  // true
}
```

demo/main.stet is a longer example of proofs. `stet build demo/main.stet -o tmp/demo` builds it as tmp/demo.

| Call | What it does |
|-|-|
| `log.append(payload)` | Adds an entry, and returns its position and hash. |
| `log.size()`, `payload(n)`, `hash(n)`, `header(n)` | Read the log. The last three return none if there's no entry n. |
| `log.build_proof(i, j)` | Returns a chain of headers from j back to i. It fails with `NoProof` if i > j, or if either is missing. If i = j, the chain has one header. |
| `proof.verify(i, hash)` | Checks a proof against the trusted hash of j, and returns a `Checked`. |
| `checked.earlier()`, `later()` | Return the position and hash of i and of j. |
| `checked.has_payload(bytes)`, `payload_hash()` | Say what entry i holds. A proof carries only the hashes of payloads. |
| `Auditor.new(proof, hash)` | Starts to follow a log, from a proof that goes back to entry 0. |
| `auditor.advance(proof, hash)` | Moves on to a newer entry, given a proof from `auditor.latest` to it. |
| `auditor.verify(proof, i)` | Checks a proof against `auditor.latest`. |
| `log.build_excerpt(a, b, j, withhold)` | Returns entries a to b, both included, for someone who trusts j's hash. It fails with `NoProof` unless a ≤ b ≤ j and all are in the log. `withhold` is an optional list of positions in the log, in any order. If one is outside a to b, that fails too, and the reason names the first such. |
| `excerpt.verify(a, b, hash)` | Checks that an excerpt is exactly a to b, against the trusted hash of j, and returns a `CheckedExcerpt`. |
| `period.later`, `entries`, `withheld()` | A `CheckedExcerpt` gives j's position and hash, the entries from the oldest on, and the positions that were withheld. |
| `entry.position`, `hash`, `payload_hash`, `payload` | Read a `CheckedEntry`. Its `payload` is none if it was withheld. |
| `entry.has_payload(bytes)` | Says whether that's what the entry holds, even if it was withheld. |
| `auditor.verify_excerpt(excerpt, a, b)` | Checks an excerpt against `auditor.latest`. |
| `auditor.catch_up(excerpt, hash)` | Moves on to a newer entry, given an excerpt from `auditor.latest` to it. Returns a `CheckedExcerpt` of the entries after the old `latest`, which may be none. |
| `auditor.verify_stored(stored, i, fresh)` | Checks a proof that was built against any entry j up to `auditor.latest`, given a fresh proof from j to `auditor.latest`. Returns the `Checked` that it gives against j's hash. |
| `auditor.verify_stored_excerpt(stored, a, b, fresh)` | Does the same for an excerpt, and returns a `CheckedExcerpt`. |

**Use an Auditor if the operator might cheat.** `verify` alone shows that an old entry precedes a new one, but a new entry's long link could still jump over it to a rewritten past. An Auditor keeps at most 64 headers, and compares every such link with them. To resume later, save `auditor.history` and `auditor.latest.hash`, and pass them to `Auditor.new`.

**Moving on shows nothing about who sent the hash.** Anyone who has one proof of entry 0 against your latest entry can make up later ones that `advance` or `catch_up` accepts. For `advance`, that can even be an entry 2^62. So make sure of a hash before you pass it in. An Auditor that has moved to a made-up entry refuses the real log from then on, and says that the proof had to end at that entry.

**Keep your older saves, since they're the only way back.** An Auditor that's resumed from one forgets all that it accepted after that save, and any agreement that it reached since. It still holds the operator to the entries up to the saved one, but can be shown another version of any later entry, even one that you've checked.

**Check every proof against the hash that you trust, and not against one that a check returned.** If the operator cheats, the hash in `checked.earlier()` can vouch for another past. Say that entry 8's long link names a forged entry 4. The chain 8, 4 shows the forgery. The chain 8, 7 passes too, and against the hash of 7 that it returns, the chain 7, 6, 4 shows the real entry. Against the hash of 8, the whole chain 8, 7, 6, 4 is refused. So for something that was built against an older entry, use `verify_stored` or `verify_stored_excerpt`. They also check the fresh and the stored chain as one, and fail with `:contradiction` if the two disagree.

**Matching the hash alone isn't enough to compare two Auditors.** With that same entry 8, an Auditor that started at 8 passes the chain 8, 7, and gets exactly the hash that an Auditor at 7 has. Yet one shows the forged entry 4, and the other the real one. So compare as `agree` does above. Any failure means that they haven't agreed, though it may only be that the fresh proof was the wrong one. An agreement covers the entries up to the earlier Auditor's, and nothing after that.

**A `Checked` says only that some check passed.** If one is handed to you, compare `later().hash` with the hash that you trust, and `earlier().position` with the entry that you asked about. Likewise, compare a `CheckedExcerpt`'s `later.hash`, and its entries' positions. The result for a stored proof or excerpt names j, and doesn't show which Auditor checked it, so make that check yourself.

**A proof doesn't keep payloads secret.** Their hashes aren't salted, so whoever has a proof can test a guess at any entry in it. Put random bytes in a payload that mustn't be guessed.

**`withhold` takes positions in the log, and not places in the stretch.** To withhold the second entry of 5 to 7, name 6. Naming 1 builds nothing. But a mistaken position that's inside the stretch can't be noticed: that entry is withheld, and the payload that you meant is sent.

**A withheld payload can still be guessed from its hash,** in the same way. The hash also shows which entries have equal payloads.

**An excerpt passes whatever is withheld,** and anyone who relays it can withhold more. So look at `withheld()`, and ask for what you need.

The log is kept in memory, and a million short entries take under 200 MB. Appending the same payloads again rebuilds it with the same hashes. In an optimized build those million appends take under a second. In a development build, such as `stet run` makes, Stet's `idmap` checks itself on every append. There 40,000 entries take a second, and twice as many take four times as long.

In an optimized build, an excerpt of a million short entries is built and checked in about 1.5 seconds, and catching up by it takes about 3. A stored one of 900,000 is checked in a little over 2. An excerpt of 1,000 entries from the middle is 53 KB of JSON.

A program that imports the package can say `must terminate`, and one that only checks proofs or excerpts, or runs an Auditor, can say `must not panic`. Stet refuses that line in a program that calls a SkipLog's `append`, `header`, `build_proof` or `build_excerpt`, because it doesn't use the package's proofs there. Write `claim never panics` in the calling function instead, and Stet can prove that.

## Hashes
Both are SHA-256. A position is 8 bytes, big-endian, and links go from the nearest to the farthest.

    payload hash = SHA-256(0x00, payload)
    entry hash   = SHA-256(0x01, position, payload hash, and for each link its position and hash)

A `Proof`, `Header` or `Link` can be sent as JSON, where a hash is 64 hex digits. `Hash.read(text)` reads one such hash. Stet marks its SHA-256 module as experimental, since no cryptographer has reviewed it.

An `Excerpt` can be sent as JSON too, with its payloads in base64:

    {"chain": PROOF, "earlier_hashes": [HASH, …], "contents": [{"payload": "ZTU="}, {"withheld": HASH}, …]}

`chain` is the proof from b to j, and `earlier_hashes` has the hash of each entry before a that the stretch links to, nearest first. From these the check rebuilds the header of every entry from a to b. It continues the chain through all of them, and checks the result as a proof.

The headers that were sent are checked first. If they don't pass against the trusted hash, the excerpt is refused with little more memory than reading it took. Once they do pass, checking it can take several times as much, even if its contents turn out to be made up.

## What's proved
An *honest log* is one that was made by `append`. A *cheating operator* may have made up every header. The rules suppose that nobody finds a SHA-256 collision.

**The log**
- Every entry has exactly the links described above, and each link carries the hash of the entry that it names.
- Both hashes follow the format above.
- Appending changes no earlier entry's payload, header or hash.

**Proofs**
- A proof is built exactly when i ≤ j and both are in the log. It has at most 2·⌈log2(j − i + 1)⌉ + 1 headers, and passes against j's hash.
- A proof passes exactly when all of these hold:
  - It starts at the trusted hash, and ends at i.
  - Every header lists the links that its position calls for.
  - Every hop uses a listed link, whose hash matches.
  - No two links give one entry different hashes.
- A `Checked` always names the two ends of a chain that passes.
- Against an honest log's hash, only that log's own headers pass. The result has entry i's real hash, and `has_payload` is true for its payload and no other.

**Excerpts**
- An excerpt is built exactly when a ≤ b ≤ j, all are in the log, and every position to withhold is from a to b. It passes against j's hash, whatever is withheld.
- Every position that was named is in the excerpt and is withheld, and no other is. Each of those entries carries only its payload's hash.
- Besides a payload or its hash for each entry, it has at most 2·⌈log2(j − b + 1)⌉ + 1 headers and 64 hashes.
- An excerpt passes exactly when all of these hold:
  - It's the stretch that was asked for, with the right number of earlier hashes.
  - The header that it rebuilds for b is the one that its chain ends with.
  - Its chain, continued through every rebuilt header, passes as a proof.
- No check rebuilds a header for an excerpt whose own headers don't pass against the trusted hash, or for a stored one, against j's.
- Every entry of a `CheckedExcerpt` comes from a chain that passes against `later.hash`.
- Against an honest log's hash, the result is exactly that log's entries a to b, in order. Each has its real hash, and either shows its true payload or is listed by `withheld()`. `has_payload` is true for its payload and no other.

**Following a log**
- `auditor.verify` and `auditor.verify_excerpt` are the checks above, against `auditor.latest`.
- An Auditor advances exactly when the new proof leads back to its latest entry, and passes as one chain with the history that it kept.
- It catches up on the same terms, by an excerpt from its latest entry to the new one, and returns the entries after the old latest.
- It never moves backward, and a refusal changes nothing.
- It can start at any entry of an honest log, and can always move on by that log's proof or excerpt.
- Its history is a passing proof of entry 0 against `latest`, of at most 64 headers. Resuming from it gives the same Auditor.

**Stored proofs and excerpts**
- One passes exactly when the fresh proof passes against `auditor.latest` and ends at j, the stored one passes against that entry's hash, and the two also pass as one chain.
- The result is the one that `verify` gives against that hash. If `auditor.latest` is an honest log's entry, so is j.
- Whatever an honest log built against j passes with that log's fresh proof, for any Auditor that has followed it to j or beyond.
- The check never changes the Auditor.

**A cheating operator**
- Proofs and excerpts that pass against one hash never show two versions of an entry.
- One Auditor never shows two versions of an entry, however often it moves on. That includes its checks of stored proofs and excerpts.

**Comparing two Auditors**
- If one passes the other's history by `verify_stored`, they never show different versions of an entry, up to the earlier of the two entries that they were at. That covers what each showed before, and what it shows after moving on.
- Two Auditors that have followed one honest log always agree, by that log's fresh proof.

**Any input**
- None of the calls in the table can panic or loop forever.

## Where the proofs stop
- They take Stet's own SHA-256 and `idmap` as correct. They don't cover running out of memory, and a check has no size limit, so limit what you read.
- They start from a hash that you trust, and can't tell where it came from. An operator could give two auditors the hashes of two different logs, so auditors should compare their Auditors, as shown above.
- A check that passes doesn't show that the log is honest. The operator may be hiding a bad link, or be unable to prove some entry.
- Against a cheating operator, they cover checks against one hash, by one Auditor, or by two that have agreed. They don't extend to a hash that a check returned, as explained above.
- An Auditor that you start afresh, or resume from an older save, can be shown another version of an entry that you checked before. So keep one Auditor, move it on by `advance` or `catch_up`, and add a save each time that it moves.

## What's only tested
- That an importer can't build, edit or decode a `Checked`, a `CheckedExcerpt`, a `CheckedEntry` or an `Auditor`. The compiler enforces that, and test/misuse.sh expects it to refuse each attempt.
- That an importer can say `must terminate` and `must not panic`, as described above. slow/strict.sh tries both. It takes over a minute, so run it by hand after a change.
- That an Auditor never accepts a link that contradicts one that it accepted earlier. The proofs cover the entries that it shows.
- That a proof or an excerpt stays the same as the log grows.
- That an excerpt has no earlier hash that its stretch doesn't link to, and that `withheld()` is in order.
- That an Auditor that caught up equals one that advanced by the log's proof.
- That the examples above print what they say, that each one's Auditor refuses a rewritten log, and that `agree` exposes a forged long link. test/readme.sh runs them.
- That an excerpt whose own headers don't pass is refused with at most a quarter more memory than reading it takes. test/junk.sh measures that for each check, on about 30 MB of junk.
- The JSON and hex forms, and which reason and message a failure gives.
- The hashes are also compared with values from Python's hashlib, and test/large.sh runs a million entries, with limits on an excerpt's size and time, and on the time to check a stored one. The times and memory above were measured by hand.
