# skiplog

This package keeps an append-only log, such as an audit trail, that other people can check without downloading it. Anyone who trusts the hash of one recent entry can check that an older entry came before it, or read a whole stretch of entries and know that nothing was left out.

The *operator* keeps the log, publishes the hash of its newest entry, and builds proofs on request. An *auditor* holds a hash that they trust, and checks what the operator sends against it. They don't have to trust the operator.

Each entry has a payload, and a *header* with the payload's hash and links to earlier entries. The entry's hash is the hash of that header. Entry n links back to n − 2^k, for each k from zero up to the number of trailing zero bits in n. So entry 12 links to 11, 10 and 8, and entry 0 links to nothing. Each link carries the hash of the entry that it names, and a *proof* is a short chain of headers that follows those links.

## Proving that an entry came earlier
Add the package to your program with `stet add PATH/TO/THIS/FOLDER audit/skiplog`. This program plays both the operator and the auditor.

```stet
import json
import audit/skiplog { Auditor, Proof, SkipLog }

fn main() {
  // The operator appends entries, and publishes the newest hash.
  var trail = SkipLog.new()
  _ = trail.append("ann signed in")
  _ = trail.append("ann exported the payroll")
  published = trail.append("ann signed out")

  // A service proves that entry 1 precedes entry 2.
  sent = json.encode(trail.build_proof(1, 2))

  // An auditor needs only the hash. `verify` fails with a Rejection if the proof is bad.
  checked = json.decode<Proof>(sent).verify(1, published.hash)
  Console.print("{checked.has_payload("ann exported the payroll")}")  // true

  // To follow the log as it grows, keep an Auditor, and give it a fresh proof each time.
  var auditor = Auditor.new(trail.build_proof(0, 2), published.hash)
  newer = trail.append("bo signed in")
  auditor.advance(trail.build_proof(auditor.latest.position, newer.position), newer.hash)
}
```

demo/main.stet is a longer example. `stet build demo/main.stet -o tmp/demo` builds it as tmp/demo.

| Call | What it does |
|-|-|
| `log.append(payload)` | Adds an entry, and returns its position and hash. |
| `log.size()`, `payload(n)`, `hash(n)`, `header(n)` | Read the log. The last three return none if there's no entry n. |
| `log.build_proof(i, j)` | Returns a chain of headers from j back to i, which is one header if i = j. It fails with `NoProof` if i > j, or if either is missing. |
| `proof.verify(i, hash)` | Checks a proof against the trusted hash of j, and returns a `Checked`. |
| `checked.earlier()`, `later()` | Return the position and hash of i and of j. |
| `checked.has_payload(bytes)`, `payload_hash()` | Say what entry i holds. A proof carries only the hashes of payloads. |

**Check every proof against the hash that you trust, and not against one that a check returned.** Say that a cheating operator points entry 8's long link at a forged entry 4. The chain 8, 4 shows the forgery. The chain 8, 7 passes too, and against the hash of 7 that it returns, the chain 7, 6, 4 shows the real entry. Only the whole chain 8, 7, 6, 4 is refused. For a proof that was built against an older entry, see "Checking what you stored".

**A checked result says only that some check passed.** If a `Checked` or a `CheckedExcerpt` is handed to you, compare its later hash with the one that you trust, and its positions with those that you asked about.

**A payload's hash doesn't keep it secret.** Hashes aren't salted, so whoever has one can test a guess, and can see which entries have equal payloads. That goes for every entry in a proof, and for a payload that an excerpt withholds. Put random bytes in a payload that mustn't be guessed.

**A check has no size limit,** so limit what you read.

## Following a log as it grows
**Use an `Auditor` if the operator might cheat,** as the example above does at its end. `verify` alone shows that an old entry precedes a new one, but the new entry's long link could still jump over it to a rewritten past. An Auditor keeps a history of at most 64 headers, and compares every such link with them.

| Call | What it does |
|-|-|
| `Auditor.new(proof, hash)` | Starts to follow a log, from a proof that goes back to entry 0. To resume later, save `auditor.history` and `auditor.latest.hash`, and pass those. |
| `auditor.advance(proof, hash)` | Moves on to a newer entry, given a proof from `auditor.latest` to it. |
| `auditor.verify(proof, i)` | Checks a proof against `auditor.latest`. |

**Make sure of a hash before you move on to it.** Moving on shows nothing about who sent the hash. Anyone who has one proof of entry 0 against your latest entry can make up later entries that `advance` or `catch_up` accepts, and for `advance` that can even be an entry 2^62. The Auditor then refuses the real log, and says that the proof had to end at the made-up entry.

**Keep one Auditor, and add a save each time that it moves.** An older save is the only way back from a made-up entry, but going back has a cost. The Auditor forgets all that it accepted since that save, and any agreement that it reached since. It still holds the operator to the entries up to the saved one, but can be shown another version of a later entry, even one that you've checked. One that's started afresh has forgotten everything.

## Reading a stretch of entries
To read a period, or everything since they last looked, an auditor asks for an *excerpt*. The operator may withhold some of its payloads.

```stet
import json
import audit/skiplog { Auditor, Excerpt, SkipLog }

fn main() {
  var trail = SkipLog.new()
  _ = trail.append("ann signed in")
  _ = trail.append("ann searched for bo")
  _ = trail.append("ann read bo's medical record")
  _ = trail.append("ann exported the payroll")
  published = trail.append("ann signed out")
  var auditor = Auditor.new(trail.build_proof(0, 4), published.hash)

  // The operator sends entries 1 to 3 against entry 4, and withholds the payload of entry 2.
  // That's its position in the log, and not its place in the stretch.
  sent = json.encode(trail.build_excerpt(1, 3, 4, withhold: [2]))

  // The auditor names the stretch that they asked for. A bad excerpt fails with a BadExcerpt.
  period = auditor.verify_excerpt(json.decode<Excerpt>(sent), 1, 3)
  for entry in period.entries {
    if entry.payload is some(bytes) { Console.print("{entry.position}: {bytes.utf8_lossy()}") }
  }

  Console.print("withheld: {period.withheld()}")  // withheld: [2]

  // A payload that's disclosed later can be tested against its entry, here the stretch's second.
  Console.print("{period.entries[1].has_payload("ann read bo's medical record")}")  // true

  // To catch up, ask for the excerpt from the auditor's latest entry to the newly published one.
  newer = trail.append("bo signed in")
  growth = trail.build_excerpt(auditor.latest.position, newer.position, newer.position)
  news = auditor.catch_up(growth, newer.hash)
  Console.print("new: {news.entries.map(entry => entry.position)}")  // new: [5]
}
```

| Call | What it does |
|-|-|
| `log.build_excerpt(a, b, j, withhold)` | Returns entries a to b, both included, for someone who trusts j's hash. It fails with `NoProof` unless a ≤ b ≤ j and all are in the log. `withhold` is an optional list of positions, in any order. If any are outside a to b, it fails too, and names the first of them. |
| `excerpt.verify(a, b, hash)` | Checks that an excerpt is exactly a to b, against the trusted hash of j, and returns a `CheckedExcerpt`. |
| `period.later`, `entries`, `withheld()` | A `CheckedExcerpt` gives j's position and hash, the entries from the oldest on, and the positions that were withheld. |
| `entry.position`, `hash`, `payload_hash`, `payload` | Read a `CheckedEntry`. Its `payload` is none if it was withheld. |
| `entry.has_payload(bytes)` | Says whether that's what the entry holds, even if it was withheld. |
| `auditor.verify_excerpt(excerpt, a, b)` | Checks an excerpt against `auditor.latest`. |
| `auditor.catch_up(excerpt, hash)` | Moves on to a newer entry, given an excerpt from `auditor.latest` to it. Returns a `CheckedExcerpt` of the entries after the old `latest`, which may be none. |

**`withhold` takes positions in the log, and not places in the stretch.** To withhold the second entry of 5 to 7, name 6. Naming 1 builds nothing. But a mistaken position that's inside the stretch can't be noticed: that entry is withheld, and the payload that you meant is sent.

**An excerpt passes whatever is withheld,** and anyone who relays it can withhold more. So look at `withheld()`, and ask for what you need.

## Checking what you stored
Once an Auditor has moved on, it can still check a proof or an excerpt that was filed away. It needs one fresh proof, from the entry that the stored one was built against. This example also saves and resumes its Auditor.

```stet
import json { Json }
import audit/skiplog { Auditor, Excerpt, Hash, Proof, SkipLog }

data Saved { history: Proof, hash: Hash }

Saved is Json

fn save(auditor: Auditor) -> Text {
  json.encode(Saved { history: auditor.history, hash: auditor.latest.hash })
}

fn resume(text: Str) -> Auditor {
  saved = json.decode<Saved>(text)
  Auditor.new(saved.history, saved.hash)
}

fn main() {
  var trail = SkipLog.new()
  _ = trail.append("ann signed in")
  _ = trail.append("ann exported the payroll")
  published = trail.append("ann signed out")
  var auditor = Auditor.new(trail.build_proof(0, 2), published.hash)

  // The auditor files away an excerpt and a proof, both built against entry 2, and saves the Auditor.
  filed_excerpt = json.encode(trail.build_excerpt(0, 1, 2))
  filed_proof = json.encode(trail.build_proof(1, 2))
  var saves: List<Text> = [save(auditor)]

  // Months later, they resume from their last save, move on to a newer entry, and save again.
  newer = trail.append("bo signed in")
  auditor = resume(saves[saves.size - 1])
  auditor.advance(trail.build_proof(auditor.latest.position, newer.position), newer.hash)
  saves.push(save(auditor))

  // The first header says which entry it was built against. Ask for a proof from there.
  stored = json.decode<Excerpt>(filed_excerpt)
  top = stored.chain.headers.first() else return
  fresh = trail.build_proof(top.position, auditor.latest.position)

  // Both calls fail with a BadStored, which says which of the two was rejected.
  period = auditor.verify_stored_excerpt(stored, 0, 1, fresh)
  Console.print("{period.entries.size} against {period.later.position}")  // 2 against 2
  checked = auditor.verify_stored(json.decode<Proof>(filed_proof), 1, fresh)
  Console.print("{checked.has_payload("ann exported the payroll")}")  // true
}
```

| Call | What it does |
|-|-|
| `auditor.verify_stored(stored, i, fresh)` | Checks a proof that was built against any entry j up to `auditor.latest`, given a fresh proof from j to `auditor.latest`. Returns the `Checked` that it gives against j's hash. It also checks the two as one chain, and fails with `:contradiction` if they disagree. |
| `auditor.verify_stored_excerpt(stored, a, b, fresh)` | Does the same for an excerpt, and returns a `CheckedExcerpt`. |

**Make these checks yourself.** The result names j, so one that's handed to you doesn't show which Auditor checked it.

## Comparing two Auditors
An operator could show two auditors two different pasts, so auditors should compare. The Auditor that's ahead checks the other's saved history as a stored proof of entry 0, with one fresh proof between their entries. If both are at the same entry, either can check the other. Neither Auditor changes.

```stet
import json
import audit/skiplog { Auditor, Hash, Proof, SkipLog }

// `history` and `hash` are what the Auditor that's behind saves.
fn agree(ahead: Auditor, history: Proof, hash: Hash, fresh: Proof) -> Bool {
  checked = ahead.verify_stored(history, 0, fresh) catch reason {
    Console.print("no agreement: {reason}")
    return false
  }

  checked.later().hash == hash
}

fn main() {
  var trail = SkipLog.new()
  _ = trail.append("ann signed in")
  published = trail.append("ann signed out")
  behind = Auditor.new(trail.build_proof(0, 1), published.hash)
  var ahead = Auditor.new(trail.build_proof(0, 1), published.hash)
  newer = trail.append("bo signed in")
  ahead.advance(trail.build_proof(ahead.latest.position, newer.position), newer.hash)

  // The auditor who's behind sends their save, by a way that the operator can't tamper with.
  (sent, hash) = (json.encode(behind.history), behind.latest.hash)

  // The other asks the operator for a proof from that entry to their own.
  history = json.decode<Proof>(sent)
  top = history.headers.first() else return
  fresh = trail.build_proof(top.position, ahead.latest.position)
  Console.print("{agree(ahead, history, hash, fresh)}")  // true
}
```

Any failure means that they haven't agreed, though it may only be that the fresh proof was the wrong one. An agreement covers the entries up to the earlier Auditor's, and nothing after that.

**Matching the hash alone isn't enough.** If entry 8's long link names a forged entry 4, an Auditor that started at 8 passes the chain 8, 7, and gets exactly the hash that an Auditor at 7 has. Yet one shows the forged entry 4, and the other the real one. So compare as `agree` does.

## What's proved
An *honest log* is one that was made by `append`. A *cheating operator* may have made up every header.

- **The log.** Every entry has exactly the links described above, and its hashes follow the format below. Appending changes no earlier entry.
- **Building.** A proof or an excerpt is built exactly when the tables above say, and has no more headers and hashes than "Formats" allows. An excerpt withholds just the positions that were named.
- **Checking a proof.** It passes exactly when it starts at the trusted hash and ends at i, every header lists the links that its position calls for, every hop uses a listed link whose hash matches, and no two links give one entry different hashes.
- **Checking an excerpt.** It passes exactly when it's the stretch that was asked for, and the headers that are rebuilt from it continue its chain into a proof that passes. None is rebuilt until the headers that were sent have passed.
- **Results.** Every checked result comes from a chain that passes. Against an honest log's hash, it shows exactly the entries that were asked for, in order, with their real hashes. An excerpt gives each true payload or lists it as withheld, and `has_payload` is true for the true payload and no other.
- **Following a log.** An Auditor moves on exactly when the new proof or excerpt runs from its latest entry to the new one, and passes as one chain with its history. That history is always a passing proof of entry 0, of at most 64 headers. The Auditor never moves backward, a refusal changes nothing, and resuming from a save gives the Auditor that was saved.
- **Stored proofs and excerpts.** One passes exactly when the fresh proof leads from `auditor.latest` to j, the stored one passes against j's hash, and the two also pass as one chain. The result is the one that `verify` gives against that hash, and the Auditor doesn't change.
- **An honest log is never refused.** Whatever it builds passes, at once or after being stored, whatever is withheld. An Auditor can start at any of its entries and move on to any later one, and two that have followed it always agree by its fresh proof.
- **A cheating operator can't show two versions of an entry,** against one hash, or to one Auditor by any of its calls. Nor can it to two Auditors that have agreed, before or after they compared, for the entries that their agreement covers.
- **Any input.** None of the calls in the tables can panic or loop forever.

The proofs suppose that nobody finds a SHA-256 collision, and take Stet's own SHA-256 and `idmap` as correct. They don't cover running out of memory. They start from a hash that you trust, and can't tell where it came from. Nor does a check that passes show that the log is honest, since the operator may be hiding a bad link, or be unable to prove some entry.

The laws are in proved.stet, and what each call does is claimed at the top of that call.

## What's only tested
- An importer can't build, edit or decode a checked result or an `Auditor`. The compiler enforces that, and test/misuse.sh expects it to refuse each attempt.
- An Auditor never accepts a link that contradicts one that it accepted earlier. The proofs cover the entries that it shows.
- An Auditor that caught up equals one that advanced by the log's proof.
- A proof or an excerpt stays the same as the log grows.
- An excerpt has no earlier hash that its stretch doesn't link to, and `withheld()` is in order.
- The JSON and hex forms are as described below, and each failure gives the right reason and message. The hashes are also compared with values from Python's hashlib.
- The examples above print what they say, each one's Auditor refuses a rewritten log, and `agree` exposes a forged long link. test/readme.sh runs them.
- Each check refuses about 30 MB of junk with at most a quarter more memory than reading it takes. test/junk.sh measures that.
- test/large.sh runs a million entries, with limits on an excerpt's size, and on the time to check one, new or stored. The other figures below were measured by hand.
- slow/strict.sh tries the `must` lines that an importer can say. It takes over a minute, so run it by hand after a change.

## Formats
Both hashes are SHA-256. Stet marks its SHA-256 module as experimental, since no cryptographer has reviewed it. A position is 8 bytes, big-endian, and links go from the nearest to the farthest.

    payload hash = SHA-256(0x00, payload)
    entry hash   = SHA-256(0x01, position, payload hash, and for each link its position and hash)

A `Proof`, `Header` or `Link` can be sent as JSON, where a hash is 64 hex digits. `Hash.read(text)` reads one such hash. The proof that's built from i to j has at most 2·⌈log2(j − i + 1)⌉ + 1 headers.

An `Excerpt` can be sent as JSON too, with its payloads in base64. A withheld entry carries only its payload's hash.

    {"chain": PROOF, "earlier_hashes": [HASH, …], "contents": [{"payload": "ZTU="}, {"withheld": HASH}, …]}

`chain` is the proof from b to j. `earlier_hashes` has the hash of each entry before a that the stretch links to, nearest first, and there are at most 64. From these the check rebuilds the header of every entry from a to b.

## Time, memory and `must` lines
The log is kept in memory, and a million short entries take under 200 MB. Appending the same payloads again rebuilds it with the same hashes. In an optimized build those million appends take under a second. In a development build, such as `stet run` makes, Stet's `idmap` checks itself on every append. There 40,000 entries take a second, and twice as many take four times as long.

In an optimized build, an excerpt of a million short entries is built and checked in about a second, and catching up by it takes under 2. A stored one of 900,000 is checked in about 1.5. An excerpt of 1,000 entries from the middle is 53 KB of JSON.

If the headers that an excerpt carries don't pass, it's refused with little more memory than reading it took. Once they do pass, checking it can take several times as much, even if its contents turn out to be made up.

A program that imports the package can say `must terminate`, and one that only checks proofs or excerpts, or runs an Auditor, can say `must not panic`. Stet refuses that line in a program that calls a SkipLog's `append`, `header`, `build_proof` or `build_excerpt`, because it doesn't use the package's proofs there. Write `claim never panics` in the calling function instead, and Stet can prove that.
