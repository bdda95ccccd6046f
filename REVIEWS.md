# Reviews

## 2027-01-07, at 7db26e5
**No bug found.**

### What I tried
All of it ran through a program that adds the package, as a user's would.
- **Honest logs,** against a model in Python: every proof in a log of 300 entries, and every stretch of the first 70, with empty, equal and binary payloads, odd lists to withhold, and positions from −2^63 to 2^63 − 1. The hashes, JSON and results all matched.
- **A cheating operator,** in about 1,500 pairs of tangled logs, with 75,000 mixed calls on Auditors, including stored checks and resuming. The model remembers every link that was ever accepted. The Auditor refused just what it did, and a refusal never moved it.
- **Odd JSON:** cut short at every byte, sent twice, repeated keys, bad base64, positions that are fractions or overflow, a million nested lists, and a proof in place of an excerpt. Each was refused or read correctly. Excerpts that end at 2^53 + 1, 2^62 and 2^63 − 1 passed.
- **Size:** 1 and 2 million entries, a fresh proof through every entry, a 300 MB payload, and positions spaced to crowd a hash table. Each call's time grew in proportion, and README.md's times for a million entries and its 200 MB held.
- **Making or editing a checked result or an Auditor,** by swaps, moves, internal methods, a host's port, exports and generated test values. The compiler refused each.
- README.md's three examples ran, and slow/strict.sh passed.

### Gaps for the owner to decide
I saw each of these. The first is new to README.md. The others were already in it or in NOTES.md, and the excerpts ticket accepted 2, 3, 5 and 6. In 1 and 2, entry 8's long link names a forged entry 4, and its other links are true.
1. **An Auditor that's started again, or resumed from an older save, can be shown a second version of an entry.** One that went from 3 to 7 showed the real entry 4, and refused 8. Resumed from its save at 3, it accepted 8 and showed the forged entry 4. So did `Auditor.new` with the chain 8, 4, 0. README.md's third example gets its later Auditor by `Auditor.new`, and not by `advance`, so a caller who copies it drops what they had accepted.
2. **A hash that a check returned can vouch for another past.** Against 8's hash, the chain 8, 4 shows the forgery and 8, 7 passes. Against the hash of 7 that this returns, 7, 6, 4 shows the real entry. `verify_stored` refuses that pair, by the extra refusal that NOTES.md asks about.
3. **A withheld payload can be guessed.** I recovered a withheld "yes" from the excerpt's JSON by hashing the guess.
4. **Whoever relays an excerpt can withhold all of it, and it passes.** `catch_up` went from 0 to 7 with no payload shown. Only `withheld()`, or a payload of none, tells the auditor.
5. **A check has no size limit.** A made-up excerpt of 30 MB, with 2 million empty payloads, took 565 MB of memory and a second before it was refused. Its sender needed no valid hash.
6. **Appends take quadratic time in a development build.** 40,000 took 1 second and 80,000 took 4, so a million would take about 10 minutes under `stet run`.

## 2027-01-07, at ca318c7
**No bug found.** This review looked where the one above didn't, and changed nothing in README.md.

### What I tried
The calls came from programs that add the package, as a user's would.
- **Four kinds of build:** optimized, development, JavaScript and Wasm. Each gave the same 11,768 answers as a new model in Python. The package's own tests also pass as JavaScript and as Wasm.
- **In those calls:** a payload of every length from 0 to 599 bytes, logs that were copied or rolled back and then grew apart, an Auditor given its own history, stretches across every power of two from 2^5 to 2^62, and odd hex for `Hash.read`.
- **Huge payloads,** of 2^29 − 1, 2^29, 2.2 billion and 2^32 bytes. The hashes matched hashlib's, and the first three also came through an excerpt's JSON.
- **Long runs:** one Auditor followed a million entries one at a time, with stored checks in between, in 29 seconds and 160 MB. 60,000 refusals took no more memory than 6,000. A million entries were all withheld, and then each was disclosed and tested.
- **Eight jobs on four cores** appended to one locked log, while each caught up with its own Auditor. None of the 40,000 entries was lost or refused.
- **Shipping:** `stet release` and `stet publish` pass on the package, though publishing warns that it has no LICENSE. README.md's three examples pass a release in an importer, and print what they say.
- **More ways to edit a checked result, an Auditor or a stored payload:** patterns, loops, places that a method lends, `Frozen`, `reveal`, and importing the private modules. The compiler refused each.

### More gaps for the owner to decide
I saw each of these. README.md or NOTES.md names all three, but not what follows from them. The six above still stand.
1. **Two auditors at different entries can compare hashes, agree, and still see different pasts.** README.md says that "auditors should compare theirs", but not how. Let entry 8's long link name a forged entry 4, with Auditor A at 7 and B at 8. B's `verify` of the chain 8, 7 returned exactly A's hash, yet A then showed the real entry 4, and B the forged one. Two other ways of comparing did expose it: A's `advance` to B's hash was refused, and so was B's `verify_stored` of A's `history`.
2. **One wrongly trusted hash strands an Auditor, and anyone can make one that passes.** From just the proof of entry 0 against 12, and without the log, I made up 59 headers that lead on to entry 2^62. An Auditor at 12 advanced to that hash, and then refused the real entry 13 and the real proof of entry 3. So a successful `advance` says nothing about who sent the hash. The way back is an older save, so a caller who overwrites their only save on each move has none.
3. **A mistake in `withhold` discloses the payload without warning.** `build_excerpt(5, 7, 7, withhold: [1])`, meant for the stretch's second entry, sent all three payloads. The excerpts ticket asked for positions outside the stretch to be ignored. But README.md doesn't say that they are, and its example starts at entry 0, where a position and an index look the same.
