# skiplog

An authenticated skip log: an append-only log with short proofs that one entry precedes another.
