# Notes

## Open questions about the spec
None.

## Rules that must always hold
1. Entry n links back to exactly n − 2^k, for each k from zero up to the number of trailing zero bits in n, and each link carries the hash of the entry that it names.
2. Appending never changes an earlier entry or its hash.
3. For any two entries i ≤ j, I get a proof that passes the check against j's hash, of at most 2·⌈log2(j − i + 1)⌉ + 1 headers. I get none when i > j.
4. A check succeeds only if every hop uses a link that its header lists and every recomputed hash matches. Nobody can convince me of an entry that isn't in the log whose hash I trust.
5. A checked result, of a proof or an excerpt, comes only from a check that succeeded.
6. As I follow a growing log, nobody can swap an entry that I could already check for another one.
7. An excerpt that passes against a log's hash shows me exactly that log's entries a to b, in order, each with its true payload or marked as withheld.
8. Even if the operator cheats, excerpts and proofs never show me two versions of one entry, against one hash or under one Auditor.
9. Every excerpt that an honest log builds passes, whatever is withheld.
10. Whatever an honest log built for me, I can check later with that log's fresh proof, however far my Auditor has followed it since.
11. Checking a stored proof or excerpt never changes my Auditor, whether it passes or not.
12. If an excerpt is built, every position that I named is in it and is withheld.
13. Two Auditors that compared and agreed never show different versions of an entry, up to the earlier of the two entries that they were at.

## Other rules
- A payload can be any bytes, including none, and equal payloads make separate entries.
- A proof or an excerpt stays the same as the log grows.
- An Auditor never moves backward.
- A proof that's refused for ending at the wrong entry has a reason that names both where it ends and where it had to end. Likewise, the reason for an excerpt of the wrong stretch names the stretch that it had to be.
- There's a proof from an entry to itself, of a single header. So a checked proof means "at or before", and a caller who needs "strictly before" compares the two positions.
- A link that an auditor "can't vouch for" is one that its header doesn't list, or one that gives an entry another hash than the rest of the proof or excerpt does, even if the chain doesn't follow it, and even if that entry is before the excerpt's stretch. For an Auditor, it's also one that contradicts what it accepted earlier.
- "Precedes" doesn't carry over from one proof to another. If the operator cheats, "7 precedes 8" and "4 precedes 7" can both pass, while 8's long link names another entry 4. An Auditor catches that if it accepted 7 before 8.
- The limit on a proof's length binds only building. The check accepts any chain of listed links, in a proof or an excerpt, in time that's proportional to its length. So a caller has to limit the size of what it reads.
- An excerpt of a to b against j is built exactly when a ≤ b ≤ j, all are in the log, and every position to withhold is from a to b. Besides each payload, or its hash if it's withheld, it carries a proof from b to j and at most 64 hashes. Building and checking it take time in proportion to its size.
- Positions to withhold may come in any order. Repeats are ignored. If some are outside the stretch, the reason names the first of them in the list, unless there's another reason to build nothing.
- An excerpt whose own headers don't pass against the trusted hash is refused with little more memory than reading it takes, by every check that takes one. If it has other faults too, the reason may be any true one.
- An excerpt passes only as the very stretch that was asked for, and not as a part of a wider one.
- An Auditor catches up only by an excerpt that runs from its latest entry to the newly trusted one, and gets the entries after the old latest. A refusal changes nothing.
- An Auditor checks a stored proof or excerpt that was built against any entry j up to its latest, given a fresh proof from j to its latest. It needn't have stopped at j. The result is the one that the stored one gives against j's hash, and the time is in proportion to the size of the two.
- A stored proof or excerpt is refused if the fresh proof doesn't pass against the latest entry or ends anywhere but at j, if the stored one doesn't pass against that entry, or if the two contradict each other. The reason says which. j is the entry that the stored one's first header names.
- Appends may be slow in a development build.
