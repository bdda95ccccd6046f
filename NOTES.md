# Notes

## Open questions about the spec
None.

## Rules that must always hold
1. Entry n links back to exactly n − 2^k, for each k from zero up to the number of trailing zero bits in n, and each link carries the hash of the entry that it names.
2. Appending never changes an earlier entry or its hash.
3. For any two entries i ≤ j, I get a proof of at most 2·⌈log2(j − i + 1)⌉ + 1 headers. I get none when i > j.
4. If an excerpt is built, every position that I named is in it and is withheld.
5. Every proof or excerpt that an honest log builds against j passes, whatever is withheld. It passes against j's hash, and later with that log's fresh proof, however far my Auditor has followed it since.
6. A check succeeds only if every hop uses a link that its header lists and every recomputed hash matches. So it shows me only what's in the log whose hash I trust. For an excerpt, that's exactly the entries a to b, in order, each with its true payload or marked as withheld.
7. A checked result, of a proof or an excerpt, comes only from a check that succeeded.
8. Even if the operator cheats, proofs and excerpts never show me two versions of one entry, against one hash, or under one Auditor as it follows a growing log.
9. Two Auditors that compared and agreed never show different versions of an entry, up to the earlier of the two entries that they were at.
10. Checking a stored proof or excerpt never changes my Auditor, whether it passes or not.

## Other rules
- A payload can be any bytes, including none, and equal payloads make separate entries.
- A checked proof means "at or before". A caller who needs "strictly before" compares the two positions.
- A link that an auditor "can't vouch for", in SPEC.md's words, is one that its header doesn't list, or one that gives an entry another hash than the rest of the proof or excerpt does. That holds even if the chain doesn't follow the link, and even if that entry is before the excerpt's stretch. For an Auditor, it's also one that contradicts what it accepted earlier.
- The limit on a proof's length binds only building. A check accepts any chain of listed links, in a proof or an excerpt.
- Every check takes time in proportion to the size of what it's given, and building an excerpt takes time in proportion to the excerpt's size.
- Repeats among the positions to withhold are ignored. One that's outside the stretch is named as the reason only if there's no other reason to build nothing.
- A proof that ends at the wrong entry is refused by naming both where it ends and where it had to end. An excerpt of the wrong stretch is refused by naming the stretch that it had to be.
- If an excerpt's own headers don't pass and it has other faults too, the reason may be any true one.
