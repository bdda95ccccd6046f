# Notes

## Open questions about the spec
- **Is there a proof from an entry to itself?** SPEC.md covers i < j and i > j, but not i = j. We build one, of a single header, and it passes the check. It shows what the trusted entry holds, and lets an auditor refresh when the log hasn't grown. So a checked proof means "at or before", and a caller who needs "strictly before" compares the two positions.
- **What is a link that an auditor "can't vouch for"?** We take it to be a link that its header doesn't list, or one that gives an entry another hash than the rest of the proof does, even if the chain doesn't follow it. For an auditor who follows a growing log, it's also one that contradicts what they accepted earlier.
- **Does "precedes" have to carry over from one proof to another?** We take it that it doesn't. If the operator cheats, "7 precedes 8" and "4 precedes 7" can both pass, while 8's long link names another entry 4. To catch that, a proof would have to include the earlier entry's chain back to 0, which can be longer than SPEC.md allows. An Auditor catches it if it accepted 7 before 8.
- **Does the limit on a proof's length bind the check too?** We take it to bind only `build_proof`. The check accepts any chain of listed links, in time that's proportional to its length, so a caller has to limit the size of what it reads.

## Rules that must always hold
1. Entry n links back to exactly n − 2^k, for each k from zero up to the number of trailing zero bits in n, and each link carries the hash of the entry that it names.
2. Appending never changes an earlier entry or its hash.
3. For any two entries i ≤ j, I get a proof that passes the check against j's hash, of at most 2·⌈log2(j − i + 1)⌉ + 1 headers. I get none when i > j.
4. A check succeeds only if every hop uses a link that its header lists and every recomputed hash matches. Nobody can convince me of an entry that isn't in the log whose hash I trust.
5. A checked result comes only from a check that succeeded.
6. As I follow a growing log, nobody can swap an entry that I could already check for another one.

## Other rules
- A payload can be any bytes, including none, and equal payloads make separate entries.
- A proof between two entries stays the same as the log grows.
- An Auditor never moves backward.
