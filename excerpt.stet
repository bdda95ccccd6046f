// A stretch of the log with nothing left out.

import json { Json }
import ./header { Hash }
import ./verifier { Proof }

// What an excerpt carries for one entry. If its payload is withheld, that's the payload's hash.
pub type Content = payload(List<u8>) | withheld(Hash)

pub data Excerpt {
  // Leads from the entry whose hash is trusted back to the last one of the stretch.
  chain: Proof,
  // The hashes of the entries before the stretch that it links to, nearest first.
  earlier_hashes: List<Hash>,
  // One for each entry of the stretch, oldest first.
  contents: List<Content>,
}

pub Excerpt is Json
