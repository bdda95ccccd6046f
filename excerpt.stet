// A stretch of the log with nothing left out, and its check against a trusted hash.
//
// An excerpt is a proof in short form. Each entry links to the one before it, so a proof can go
// through every entry of a stretch, and those headers can be worked out from the payloads. The
// check rebuilds that proof and leaves the rest to `Proof.verify`, so an excerpt can't show
// anything that a proof couldn't.

part proofs/rebuilding

import json { Json }
import ./header { Hash, Header, Link, hash_payload, is_payload_hash }
import ./links { Position }
import ./verifier { Proof, Rejection, is_chain, is_valid }

// What an excerpt carries for one entry. If its payload is withheld, that's the payload's hash.
pub type Content = payload(List<u8>) | withheld(Hash)

pub data Excerpt {
  // Leads from the entry whose hash is trusted back to the last one of the stretch.
  chain: Proof,
  // The hashes of the entries before the stretch that it links to, nearest first.
  earlier_hashes: List<Hash>,
  // One for each entry of the stretch, oldest first.
  contents: List<Content>,
}

pub Excerpt is Json

// Why an excerpt was rejected. It's a type of its own so that a match on a Rejection needs no cases
// that a proof can't fail with.
pub type BadExcerpt =
  // The excerpt has this many entries and ends at `last`, but had to be the wanted stretch.
  | wrong_stretch(size: Size, last: Position, wanted_first: Int, wanted_last: Int)
  // It doesn't have one hash for each earlier entry that the stretch links to.
  | wrong_hash_count
  // Its contents and earlier hashes don't lead to the header that its chain ends with.
  | altered
  // Its chain, continued through every entry of the stretch, is rejected as a proof.
  | bad_chain(Rejection)

pub BadExcerpt is Shown {
  fn text(self) -> Text {
    match self {
      :wrong_stretch(size, last, wanted_first, wanted_last) =>
        "the excerpt has {size.with_noun("entry", "entries")} up to entry {last}, "
          + "but had to run from entry {wanted_first} to entry {wanted_last}"
      :wrong_hash_count => "the excerpt has too few or too many hashes of earlier entries"
      :altered => "the excerpt's entries don't match the header of its last one"
      :bad_chain(reason) => "the excerpt's chain is rejected: {reason}"
    }
  }
}

sealed Sealed

// One entry of a checked excerpt.
pub type CheckedEntry {
  pub readonly position: Position,
  pub readonly hash: Hash,
  pub readonly payload_hash: Hash,
  // This is none if the payload was withheld.
  pub readonly payload: List<u8>?,
  // Keeps a port from supplying or editing an entry that has been taken out of its excerpt.
  seal: Sealed<()>,
}
  claim if @payload is some(bytes) { is_payload_hash(@payload_hash, bytes) }

// Whether this is the entry that has the header.
pub spec fn CheckedEntry.describes(self, header: Header) -> Bool {
  @position == header.position and header.has_hash(@hash) and @payload_hash == header.payload_hash
}

// Returns true if this is what the entry holds, whether or not it was withheld.
pub fn CheckedEntry.has_payload(self, payload: [u8]) -> Bool {
  claim result == is_payload_hash(@payload_hash, payload)

  @payload_hash == hash_payload(payload)
}

// What an excerpt showed. It's sealed, and `Excerpt.verify_keeping_proof` is the only function that
// makes one.
pub type CheckedExcerpt {
  // The entry whose hash was trusted.
  pub readonly later: Link,
  // Oldest first.
  pub readonly entries: List<CheckedEntry>,
  seal: Sealed<()>,
  // The proof that the excerpt stood for. Only claims can read it.
  pub readonly chain: ProofOnly<List<Header>>,
}
  // Even this module can't make one that no valid chain supports.
  claim is_chain(@chain)
    and @chain[0].has_hash(@later.hash)
    and @chain[0].position == @later.position
  claim every entry in @entries {
    any header in @chain { entry.describes(header) }
  }

// Returns the positions of the entries whose payloads were withheld, oldest first.
pub fn CheckedExcerpt.withheld(self) -> List<Position> {
  claim every position: Position {
    result.has(position)
      == any entry in @entries { entry.position == position and entry.payload is none }
  }

  @entries.filter_map(entry => if entry.payload is none { entry.position } else { none })
}

internal fn CheckedExcerpt.without_first(take self) -> CheckedExcerpt {
  require @entries.size > 0
  claim result.later == old @later and result.chain == old @chain
  claim identical(result.entries[..], (old @entries)[1..])

  _ = @entries.remove(0)
  self
}

// Checks that these are the entries from `first` to `last`, both included, of the log that leads to
// the entry whose hash is `trusted`.
pub fn Excerpt.verify(self, first: Int, last: Int, trusted: Hash) -> CheckedExcerpt
    fails BadExcerpt {
  // It passes exactly when it stands for a proof that does.
  claim if succeeds {
    @stands_for(result.chain, first, last) and is_valid(result.chain, first, trusted)
  }

  claim every whole: Proof {
    if @stands_for(whole.headers, first, last) and is_valid(whole.headers, first, trusted) {
      succeeds
    }
  }

  claim if succeeds {
    result.later.hash == trusted and @shows(result, first, skipped: 0)
  }

  // This follows from the above, but only a short claim can remove a caller's guard.
  claim if succeeds { result.entries.size > 0 }

  (checked, _) = @verify_keeping_proof(first, last, trusted)
  checked
}

// Does the work of `verify`, and also returns the proof that the excerpt stands for, which an
// Auditor goes on to check against other headers.
internal fn Excerpt.verify_keeping_proof(
  self,
  first: Int,
  last: Int,
  trusted: Hash,
) -> (CheckedExcerpt, Proof) fails BadExcerpt {
  claim if succeeds {
    (checked, whole) = result
    whole.headers == checked.chain
      and @stands_for(whole.headers, first, last)
      and is_valid(whole.headers, first, trusted)
      and checked.later.hash == trusted
      and @shows(checked, first, skipped: 0)
  }

  claim every whole: Proof {
    if @stands_for(whole.headers, first, last) and is_valid(whole.headers, first, trusted) {
      succeeds
    }
  }

  // The sizes are stated separately, since only short clauses remove guards in an importer's build.
  claim if succeeds { result.0.entries.size > 0 and result.1.headers.size > 0 }

  // The chain that was sent is checked twice: alone, so that junk is refused before anything is
  // rebuilt, and again with the rebuilt headers, whose links have to agree with it.
  @check_own_chain(trusted) catch reason { fail :bad_chain(reason) }
  whole = @rebuild_proof(first, last, proof_only(trusted))
  checked = whole.verify(first, trusted) catch reason { fail :bad_chain(reason) }

  var entries = List<CheckedEntry>()
  entries.reserve(@contents.size)
  for at, content in @contents {
    invariant entries.size == at

    header = whole.headers[whole.headers.size - 1 - at]
    entries.push(CheckedEntry {
      position: header.position,
      hash: header.hash(),
      payload_hash: header.payload_hash,
      payload: content.shown(),
      seal: Sealed(()),
    })
  }

  shown = CheckedExcerpt {
    later: checked.later(),
    entries,
    seal: Sealed(()),
    chain: proof_only(whole.headers),
  }

  (shown, whole)
}

// Checks just the headers that were sent, wherever they end.
fn Excerpt.check_own_chain(self, trusted: Hash) fails Rejection {
  claim succeeds == @has_valid_chain(trusted)

  // Hashing a header copies its links, and a made-up one can have any number of them.
  top = @chain.headers.first() else fail :empty
  if not top.is_well_formed() { fail :malformed_header(top.position) }
  _ = @chain.verify(@chain.headers[@chain.headers.size - 1].position, trusted)
}

// Returns the chain, continued through every entry from `last` back to `first`. It refuses a wrong
// stretch, and entries that don't lead to the header that the chain ends with. Whether the result
// passes as a proof is left to the caller.
fn Excerpt.rebuild_proof(self, first: Int, last: Int, trusted: ProofOnly<Hash>) -> Proof
    fails BadExcerpt {
  // The headers take several times the excerpt's memory, so they're never built for one whose own
  // chain doesn't pass.
  proved require @has_valid_chain(trusted)

  claim if succeeds { @stands_for(result.headers, first, last) }
  claim every whole: Proof {
    if @stands_for(whole.headers, first, last) { succeeds and result == whole }
  }

  // The sizes are stated separately, since only short clauses remove guards in an importer's build.
  claim if succeeds { 0 < @contents.size <= result.headers.size }

  end = @chain.headers.last() else fail :bad_chain(:empty)
  if end.position != last or not 0 <= first <= last or @contents.size - 1 != last - first {
    fail :wrong_stretch(@contents.size, end.position, first, last)
  }

  var stretch = @rebuild_stretch(first, last)
  prove every whole: Proof {
    if @stands_for(whole.headers, first, last) { stretch == @stretch_in(whole.headers) }
  } by {
    if @stands_for(whole.headers, first, last) {
      rebuilt_alike(self, stretch, @stretch_in(whole.headers), first, last, stretch.size)
    }
  }

  if stretch.pop() != end { fail :altered }
  stretch.reverse()
  Proof { headers: @chain.headers + stretch }
}

// Works out the stretch's headers, oldest first, as the log did when it appended them.
fn Excerpt.rebuild_stretch(self, first: Position, last: Position) -> List<Header> fails BadExcerpt {
  require first <= last and @contents.size - 1 == last - first
  claim succeeds == (@earlier_hashes.size == links.targets_before(first, last).size)
  claim if succeeds { result.size == @contents.size }
  claim if succeeds { @are_rebuilt(result, first, last) }

  earlier = links.targets_before(first, last)
  if @earlier_hashes.size != earlier.size { fail :wrong_hash_count }

  var headers = List<Header>(), hashes = List<Hash>()
  for at, content in @contents {
    invariant headers.size == at and hashes.size == at

    // Each header follows from its content, the headers before it and the earlier hashes.
    invariant @are_rebuilt(headers, first, last)

    position = first + at
    var listed = List<Link>()
    for level in 0..links.count(position) {
      invariant listed.size == level
      invariant every done, link in listed {
        link.position == position - (1 << done) and @is_rebuilt_link(link, headers, first, last)
      }

      target = position - (1 << level)
      hash = if target >= first {
        hashes[target - first]
      } else {
        // It's proved that `earlier` has every such target, but `find` still needs an `else`. It
        // isn't a panic, since `stet add` and `stet review` would report even an unreachable one to
        // every importer, as a place where the package may panic.
        @earlier_hashes[earlier.find(target) else fail :wrong_hash_count]
      }

      listed.push(Link { position: target, hash })
    }

    header = Header { position, payload_hash: content.payload_hash(), links: listed }
    hashes.push(header.hash())
    headers.push(header)
  }

  headers
}

fn Content.payload_hash(self) -> Hash {
  match self {
    :payload(bytes) => hash_payload(bytes)
    :withheld(hash) => hash
  }
}

fn Content.shown(self) -> List<u8>? {
  match self {
    :payload(bytes) => bytes
    :withheld(_) => none
  }
}

// Whether the headers that were sent pass as a proof of the last of them.
pub spec fn Excerpt.has_valid_chain(self, trusted: Hash) -> Bool {
  @chain.headers.last() is some(end) and is_valid(@chain.headers, end.position, trusted)
}

// Whether this excerpt is the short form of these headers, with `first` to `last` as its stretch.
pub spec fn Excerpt.stands_for(self, whole: [Header], first: Int, last: Int) -> Bool {
  0 <= first <= last
    and @contents.size == last - first + 1
    and @earlier_hashes.size == links.targets_before(first, last).size
    and @chain.headers.size > 0
    and whole.size == @chain.headers.size + last - first
    and whole[..@chain.headers.size] == @chain.headers
    and @are_rebuilt(@stretch_in(whole), first, last)
}

// The headers from the chain's last one on, oldest first.
pub spec fn Excerpt.stretch_in(self, whole: [Header]) -> [Header] {
  require 0 < @chain.headers.size <= whole.size

  whole[@chain.headers.size - 1..].reversed()
}

// Whether these are the first headers of the stretch, as the excerpt gives them.
pub spec fn Excerpt.are_rebuilt(self, headers: [Header], first: Position, last: Position) -> Bool {
  headers.size <= @contents.size and every at, header in headers {
    header.position == first + at
      and header.is_well_formed()
      and @contents[at].has_hash(header.payload_hash)
      and every link in header.links { @is_rebuilt_link(link, headers[..at], first, last) }
  }
}

// Whether the link has the hash of one of the stretch's headers, or the one that the excerpt
// carries for an earlier entry.
spec fn Excerpt.is_rebuilt_link(
  self,
  link: Link,
  headers: [Header],
  first: Position,
  last: Position,
) -> Bool {
  if link.position >= first {
    link.position - first < headers.size and headers[link.position - first].has_hash(link.hash)
  } else {
    links.targets_before(first, last).find(link.position) is some(at)
      and @earlier_hashes.get(at) == link.hash
  }
}

spec fn Content.has_hash(self, hash: Hash) -> Bool {
  match self {
    :payload(bytes) => is_payload_hash(hash, bytes)
    :withheld(given) => given == hash
  }
}

// Whether the result has this excerpt's entries in order, apart from the `skipped` oldest. Each has
// the hashes that the checked chain gives it, and the payload that the excerpt carries, if any.
pub spec fn Excerpt.shows(self, checked: CheckedExcerpt, first: Int, skipped: Size) -> Bool {
  checked.entries.size + skipped == @contents.size
    and @contents.size <= checked.chain.size
    and every at, entry in checked.entries {
      entry.position == first + skipped + at
        and entry.describes(checked.chain[checked.chain.size - 1 - skipped - at])
        and match @contents[skipped + at] {
          :payload(bytes) => entry.payload == bytes
          :withheld(_) => entry.payload is none
        }
    }
}
