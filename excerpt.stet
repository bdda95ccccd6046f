// A stretch of the log with nothing left out, and its check against a trusted hash.
//
// An excerpt is a proof in short form. Each entry links to the one before it, so a proof can go
// through every entry of a stretch, and those headers can be worked out from the payloads. The
// check rebuilds that proof and leaves the rest to `Proof.verify`, so an excerpt can't show
// anything that a proof couldn't.

import json { Json }
import ./header { Hash, Header, Link, hash_payload }
import ./links { Position }
import ./verifier { Proof, Rejection }

// What an excerpt carries for one entry. If its payload is withheld, that's the payload's hash.
pub type Content = payload(List<u8>) | withheld(Hash)

pub data Excerpt {
  // Leads from the entry whose hash is trusted back to the last one of the stretch.
  chain: Proof,
  // The hashes of the entries before the stretch that it links to, nearest first.
  earlier_hashes: List<Hash>,
  // One for each entry of the stretch, oldest first.
  contents: List<Content>,
}

pub Excerpt is Json

// Why an excerpt was rejected. It's a type of its own so that a match on a Rejection needs no cases
// that a proof can't fail with.
pub type BadExcerpt =
  // The excerpt has this many entries and ends at `last`, which isn't what was asked for.
  | wrong_stretch(size: Size, last: Position)
  // It doesn't have one hash for each earlier entry that the stretch links to.
  | wrong_hash_count
  // Its contents and earlier hashes don't lead to the header that its chain ends with.
  | altered
  // Its chain, continued through every entry of the stretch, is rejected as a proof.
  | bad_chain(Rejection)

pub BadExcerpt is Shown {
  fn text(self) -> Text {
    match self {
      :wrong_stretch(size, last) =>
        "the excerpt has {size.with_noun("entry", "entries")} up to entry {last}, "
          + "and isn't the stretch asked for"
      :wrong_hash_count => "the excerpt has too few or too many hashes of earlier entries"
      :altered => "the excerpt's entries don't match the header of its last one"
      :bad_chain(reason) => "the excerpt's chain is rejected: {reason}"
    }
  }
}

sealed Sealed

// One entry of a checked excerpt.
pub type CheckedEntry {
  pub readonly position: Position,
  pub readonly hash: Hash,
  pub readonly payload_hash: Hash,
  // This is none if the payload was withheld.
  pub readonly payload: List<u8>?,
  // Keeps a port from supplying or editing an entry that has been taken out of its excerpt.
  seal: Sealed<()>,
}

// Returns true if this is what the entry holds, whether or not it was withheld.
pub fn CheckedEntry.has_payload(self, payload: [u8]) -> Bool {
  @payload_hash == hash_payload(payload)
}

// What an excerpt showed. It's sealed, and comes only from `Excerpt.verify`.
pub type CheckedExcerpt {
  // The entry whose hash was trusted.
  pub readonly later: Link,
  // Oldest first.
  pub readonly entries: List<CheckedEntry>,
  seal: Sealed<()>,
}

// Returns the positions of the entries whose payloads were withheld, oldest first.
pub fn CheckedExcerpt.withheld(self) -> List<Position> {
  @entries.filter_map(entry => if entry.payload is none { entry.position } else { none })
}

internal fn CheckedExcerpt.without_first(take self) -> CheckedExcerpt {
  require @entries.size > 0

  _ = @entries.remove(0)
  self
}

// Checks that these are the entries from `first` to `last`, both included, of the log that leads to
// the entry whose hash is `trusted`.
pub fn Excerpt.verify(self, first: Int, last: Int, trusted: Hash) -> CheckedExcerpt
    fails BadExcerpt {
  whole = @to_proof(first, last)
  checked = whole.verify(first, trusted) catch reason { fail :bad_chain(reason) }

  var entries = List<CheckedEntry>()
  for at, content in @contents {
    header = whole.headers[whole.headers.size - 1 - at]
    entries.push(CheckedEntry {
      position: header.position,
      hash: header.hash(),
      payload_hash: header.payload_hash,
      payload: content.shown(),
      seal: Sealed(()),
    })
  }

  CheckedExcerpt { later: checked.later(), entries, seal: Sealed(()) }
}

// Returns the chain, continued through every entry from `last` back to `first`. It isn't checked.
internal fn Excerpt.to_proof(self, first: Int, last: Int) -> Proof fails BadExcerpt {
  end = @chain.headers.last() else fail :bad_chain(:empty)
  if end.position != last or not 0 <= first <= last or @contents.size - 1 != last - first {
    fail :wrong_stretch(@contents.size, end.position)
  }

  var stretch = @rebuild(first, last)
  if stretch.pop() != end { fail :altered }
  stretch.reverse()
  Proof { headers: @chain.headers + stretch }
}

// Works out the stretch's headers, oldest first, as the log did when it appended them.
fn Excerpt.rebuild(self, first: Position, last: Position) -> List<Header> fails BadExcerpt {
  require first <= last and @contents.size - 1 == last - first

  earlier = links.targets_before(first, last)
  if @earlier_hashes.size != earlier.size { fail :wrong_hash_count }

  var headers = List<Header>(), hashes = List<Hash>()
  for at, content in @contents {
    position = first + at
    var listed = List<Link>()
    for level in 0..links.count(position) {
      target = position - (1 << level)
      hash = if target >= first {
        hashes[target - first]
      } else {
        @earlier_hashes[earlier.find(target) else fail :wrong_hash_count]
      }

      listed.push(Link { position: target, hash })
    }

    header = Header { position, payload_hash: content.payload_hash(), links: listed }
    hashes.push(header.hash())
    headers.push(header)
  }

  headers
}

fn Content.payload_hash(self) -> Hash {
  match self {
    :payload(bytes) => hash_payload(bytes)
    :withheld(hash) => hash
  }
}

fn Content.shown(self) -> List<u8>? {
  match self {
    :payload(bytes) => bytes
    :withheld(_) => none
  }
}
