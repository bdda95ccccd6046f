// An entry's header, and how it's hashed. The hashed bytes are a format that other programs rely
// on, so a change to them invalidates every hash that anyone has kept.

import codec
import json { Json }
import sha256
import ./links { Position }

// A SHA-256 digest. Its text is 64 hex digits.
pub data Hash { bytes: [u8; 32] }

pub Hash is Shown {
  fn text(self) -> Text { codec.hex(@bytes) }
}

pub Hash is FromText {
  misfit = "must be 64 hex digits"

  fn read(text: Str) -> Hash? {
    bytes = try codec.from_hex(text)
    if bytes.size != 32 { return none }
    var hash = Hash { bytes: [0; 32] }
    for at, byte in bytes { hash.bytes[at] = byte }
    hash
  }
}

// Names an entry, by its position and the hash of its header.
pub data Link { position: Position, hash: Hash }

pub Link is Json

// All that a proof shows of an entry. The links go back 1, 2, 4 and more positions, in that order.
pub data Header { position: Position, payload_hash: Hash, links: List<Link> }

pub Header is Json

// What's hashed starts with one of these, so that a payload can't pass for a header.
const payload_tag: u8 = 0
const header_tag: u8 = 1

pub fn hash_payload(payload: [u8]) -> Hash {
  claim is_payload_hash(result, payload)

  var hasher = sha256.Sha256.new()
  hasher.add([payload_tag])
  proof hasher.digest_after_matches_spec([payload_tag], payload)
  Hash { bytes: hasher.digest_with(payload) }
}

// Whether this is the payload's hash, in the format that README.md gives.
pub spec fn is_payload_hash(hash: Hash, payload: [u8]) -> Bool {
  hash.bytes[..] == sha256.sha256_of([0] + payload)
}

// Returns the entry's hash, which covers its payload and, through its links, every earlier entry.
pub fn Header.hash(self) -> Hash {
  claim @has_hash(result)

  var bytes: List<u8> = [header_tag]
  bytes.put_be64(u64(@position))
  bytes.extend(@payload_hash.bytes)
  for done, link in @links {
    invariant bytes
      == [header_tag] + field_bytes(@position, @payload_hash) + link_bytes(@links[..done])

    bytes.put_be64(u64(link.position))
    bytes.extend(link.hash.bytes)
  }

  Hash { bytes: sha256.sha256(bytes) }
}

// Returns true if the header links to just the positions that an entry in its place has to.
pub fn Header.is_well_formed(self) -> Bool {
  claim result
    == (@links.size == links.count(@position)
      and every level, link in @links { link.position == @position - (1 << level) })

  // `links.target` keeps a guard, which an auditor's program that `must not panic` would reject.
  @links.size == links.count(@position)
    and @links.size.all_below(level => @links[level].position == @position - (1 << level))
}

// Whether this is the header's hash.
pub spec fn Header.has_hash(self, hash: Hash) -> Bool {
  hash.bytes[..] == sha256.sha256_of(hashed_bytes(self))
}

spec fn field_bytes(position: Position, hash: Hash) -> [u8] {
  claim result.size == 40

  big_endian_bytes(position, 8) + hash.bytes[..]
}

spec fn link_bytes(listed: [Link]) -> [u8] {
  claim result.size == 40 * listed.size

  last = listed.last() else return []
  link_bytes(listed[..listed.size - 1]) + field_bytes(last.position, last.hash)
}

// The format that README.md gives. It doesn't use `header_tag`, so a change to that is caught.
pub spec fn hashed_bytes(header: Header) -> [u8] {
  [1] + field_bytes(header.position, header.payload_hash) + link_bytes(header.links)
}

// Different headers never give SHA-256 the same bytes.
pub proof fn hashed_bytes_are_distinct(a: Header, b: Header) {
  claim if hashed_bytes(a) == hashed_bytes(b) { a == b }

  link_bytes_are_distinct(a.links, b.links)
}

proof fn link_bytes_are_distinct(a: [Link], b: [Link]) {
  claim if link_bytes(a) == link_bytes(b) { a == b }

  if a.size == b.size and a.size > 0 and link_bytes(a) == link_bytes(b) {
    last = a.size - 1
    link_bytes_are_distinct(a[..last], b[..last])
  }
}
