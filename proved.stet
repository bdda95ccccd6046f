// Laws about what an attacker can't do. Nothing here runs. Each law supposes that the headers in
// question aren't a SHA-256 collision, which no proof can rule out.

import sha256
import ./header { Hash, Header, hashed_bytes }
import ./links
import ./log { SkipLog }
import ./verifier { is_valid }

spec fn collide(a: Header, b: Header) -> Bool {
  hashed_bytes(a) != hashed_bytes(b)
    and sha256.sha256_of(hashed_bytes(a)) == sha256.sha256_of(hashed_bytes(b))
}

proof fn hash_fixes_header(a: Header, b: Header, hash: Hash) {
  require a.has_hash(hash), b.has_hash(hash), not collide(a, b)
  claim a == b

  header.hashed_bytes_are_distinct(a, b)
}

// A proof that passes against one of a log's hashes has only that log's own headers.
pub proof fn no_entry_can_be_forged(log: SkipLog, chain: [Header], earlier: Int, later: Int) {
  require log.hash(later) is some(trusted) and is_valid(chain, earlier, trusted)
  require every shown in chain {
    every position in 0..log.size() {
      log.header(position) is some(real) and not collide(shown, real)
    }
  }

  claim chain[0].position == later
  claim every shown in chain { log.header(shown.position) == shown }

  is_genuine(log, chain, earlier, later, 0)
  prove every at in 0..chain.size { log.header(chain[at].position) == chain[at] } by {
    is_genuine(log, chain, earlier, later, at)
  }
}

proof fn is_genuine(log: SkipLog, chain: [Header], earlier: Int, later: Int, at: Int) {
  require log.hash(later) is some(trusted) and is_valid(chain, earlier, trusted)
  require every shown in chain {
    every position in 0..log.size() {
      log.header(position) is some(real) and not collide(shown, real)
    }
  }

  require 0 <= at < chain.size
  decreases at
  claim log.header(chain[at].position) == chain[at]
  claim at > 0 or chain[at].position == later

  if at > 0 {
    is_genuine(log, chain, earlier, later, at - 1)
    prove verifier.is_hop(chain[at - 1], chain[at])
  }

  position = if at == 0 { later } else { chain[at].position }
  prove log.hash(position) is some(hash) and chain[at].has_hash(hash)
  if log.header(position) is some(real) and log.hash(position) is some(hash) {
    hash_fixes_header(chain[at], real, hash)
  }
}
