// The log itself, which its operator keeps in memory.

import idmap { Id, IdMap }
import ./excerpt { Content, Excerpt }
import ./header { Hash, Header, Link, hash_payload, is_payload_hash }
import ./links { Position }
import ./verifier { Proof }

// A link is stored as the id of the entry that it names, so a header always shows that entry's own
// hash. Nothing is ever removed, so an entry's place in the map is its position.
type Entry { payload: List<u8>, payload_hash: Hash, hash: Hash, back_links: List<Id<Entry>> }

pub type SkipLog { entries: IdMap<Entry> }
  claim every position, entry in @entries.values {
    are_links_of(@entries, position, entry.back_links)
  }
  claim every position, entry in @entries.values {
    header_in(@entries.values, position, entry.payload_hash).has_hash(entry.hash)
  }
  claim every entry in @entries.values { entry.payload_hash == hash_payload(entry.payload) }

// Why no proof or excerpt was built.
pub type NoProof =
  | no_such_entry(position: Int)
  | out_of_order(earlier: Int, later: Int)
  // The first position to withhold that isn't in the excerpt's stretch.
  | outside_stretch(position: Int)

pub NoProof is Shown {
  fn text(self) -> Text {
    match self {
      :no_such_entry(position) => "the log has no entry {position}"
      :out_of_order(earlier, later) => "entry {earlier} comes after entry {later}"
      :outside_stretch(position) =>
        "entry {position} can't be withheld, as it's outside the stretch"
    }
  }
}

pub fn SkipLog.new() -> SkipLog {
  claim result.size() == 0

  SkipLog { entries: IdMap.new() }
}

pub fn SkipLog.size(self) -> Size { @entries.size() }

// Adds an entry to the end of the log, and returns its position and hash.
pub fn SkipLog.append(edit self, payload: [u8]) -> Link {
  claim @size() == (old self).size() + 1 and result.position == (old self).size()
  claim @payload(result.position) == payload and @hash(result.position) == result.hash

  // No earlier entry changes.
  claim every position in 0..result.position {
    @payload(position) == (old self).payload(position)
      and @hash(position) == (old self).hash(position)
      and @header(position) == (old self).header(position)
  }

  position = @size()
  back_links =
    List.filled_by(links.count(position), level => @entries.id_at(links.target(position, level)))
  payload_hash = hash_payload(payload)
  hash = @make_header(position, payload_hash, back_links).hash()
  _ = @entries.add(Entry { payload, payload_hash, hash, back_links })
  Link { position, hash }
}

// Returns what was appended at this position, or none if the log has no such entry.
pub fn SkipLog.payload(self, position: Int) -> [u8]? {
  entry = try @entries.values.get(position)
  entry.payload[..]
}

// Returns the hash of the entry at this position, or none if the log has no such entry.
pub fn SkipLog.hash(self, position: Int) -> Hash? { @entries.values.get(position)?.hash }

// Returns the header of the entry at this position, or none if the log has no such entry.
pub fn SkipLog.header(self, position: Int) -> Header? {
  claim (result is not none) == (0 <= position < @size())
  claim if result is some(found) {
    found.position == position
      and found.hash() == @hash(position)
      and @payload(position) is some(payload)
      and found.payload_hash == hash_payload(payload)
  }

  // Entry n has a link for each 2^k that divides n. It goes to n − 2^k, and has that entry's hash.
  claim if result is some(found) {
    found.links.size <= 63 and every k in 0..63 {
      (k < found.links.size) == (position > 0 and position % (1 << k) == 0)
    }
  }

  claim if result is some(found) {
    every k, link in found.links {
      link.position == position - (1 << k) and link.hash == @hash(link.position)
    }
  }

  if 0 <= position < @size() { @header_at(position) } else { none }
}

// Returns a proof that one entry precedes another, or is the same one.
pub fn SkipLog.build_proof(self, earlier: Int, later: Int) -> Proof fails NoProof {
  claim succeeds == (0 <= earlier <= later < @size())
  claim if succeeds {
    result.headers.size <= 2 * links.ceil_log2(later - earlier + 1) + 1
  }

  // The check against the later entry's hash will pass.
  claim if succeeds {
    @hash(later) is some(trusted) and verifier.is_valid(result.headers, earlier, trusted)
  }

  // It has only this log's headers.
  claim if succeeds {
    @has_all(result.headers) and result.headers[0].position == later
  }

  if not 0 <= earlier < @size() { fail :no_such_entry(earlier) }
  if not 0 <= later < @size() { fail :no_such_entry(later) }
  if earlier > later { fail :out_of_order(earlier, later) }

  var headers: List<Header> = [@header_at(later)], position = later
  while position > earlier {
    decreases position
    invariant earlier <= position <= later
    invariant headers.size >= 1
      and headers[0].position == later
      and headers[headers.size - 1].position == position
    invariant headers.size + links.hop_budget(position, earlier)
      <= links.hop_budget(later, earlier) + 1
    invariant every found in headers {
      @holds(found) and found.is_well_formed() and @knows(found.links)
    }

    invariant every at in 1..headers.size { verifier.is_hop(headers[at - 1], headers[at]) }

    level = links.longest_toward(position, earlier)
    position = links.target(position, level)
    next = @header_at(position)
    prove headers[headers.size - 1].links[level]
      == Link { position, hash: @entries.values[position].hash }
    headers.push(next)
  }

  Proof { headers }
}

// Returns the entries from `first` to `last`, both included, for an auditor who trusts the hash of
// entry `later`. Those in `withhold` carry only the hash of their payload. It lists positions in
// the log, which all have to be from `first` to `last`.
pub fn SkipLog.build_excerpt(
  self,
  first: Int,
  last: Int,
  later: Int,
  withhold: [Int] = [],
) -> Excerpt fails NoProof {
  claim succeeds
    == (0 <= first <= last <= later < @size()
      and every position in withhold { first <= position <= last })

  claim if succeeds {
    result.chain.headers.size <= 2 * links.ceil_log2(later - last + 1) + 1
      and result.earlier_hashes.size <= 64
  }

  claim if succeeds {
    @hash(later) is some(trusted)
      and verifier.is_valid(result.chain.headers, last, trusted)
      and @has_all(result.chain.headers)
  }

  claim if succeeds {
    @is_source_of(result, first, last) and result.chain.headers[0].position == later
  }

  // Every position that was named is in the excerpt, and is withheld.
  claim if succeeds {
    every position in withhold {
      first <= position <= last and result.contents[position - first] is :withheld(_)
    }
  }

  // Just the entries that were named are withheld.
  claim if succeeds {
    every at, content in result.contents { (content is :withheld(_)) == withhold.has(first + at) }
  }

  if not 0 <= first < @size() { fail :no_such_entry(first) }
  chain = @build_proof(last, later)
  if first > last { fail :out_of_order(first, last) }
  if withhold.first_where(position => not first <= position <= last) is some(stray) {
    fail :outside_stretch(stray)
  }

  hidden = Set.of(withhold)
  Excerpt {
    chain,
    earlier_hashes: links.targets_before(first, last).map(target => @entries.values[target].hash),
    contents: List.filled_by(last - first + 1, at => {
      @entries.values[first + at].content(hidden.has(first + at))
    }),
  }
}

fn Entry.content(self, is_withheld: Bool) -> Content {
  if is_withheld { :withheld(@payload_hash) } else { :payload(@payload) }
}

fn SkipLog.header_at(self, position: Position) -> Header {
  proved require position < @size()
  claim result.position == position and @holds(result) and result.is_well_formed()
  claim @knows(result.links)

  entry = @entries.values[position]
  @make_header(position, entry.payload_hash, entry.back_links)
}

fn SkipLog.make_header(
  self,
  position: Position,
  payload_hash: Hash,
  back_links: [Id<Entry>],
) -> Header {
  proved require position <= @size() and are_links_of(@entries, position, back_links)
  claim result == header_in(@entries.values, position, payload_hash)

  Header {
    position,
    payload_hash,
    links: back_links.map(id => Link {
      position: @entries.position_of(id),
      hash: @entries.at(id).hash,
    }),
  }
}

// Whether this is the header of one of the log's entries.
pub spec fn SkipLog.holds(self, found: Header) -> Bool {
  found.position < @size()
    and found
      == header_in(@entries.values, found.position, @entries.values[found.position].payload_hash)
}

// Whether each of these is the header that the log gives for its position.
pub spec fn SkipLog.has_all(self, headers: [Header]) -> Bool {
  every found in headers { @header(found.position) == found }
}

// Whether the excerpt has this log's payloads from `first` to `last`, or their hashes, and this
// log's hashes of the earlier entries that they link to.
pub spec fn SkipLog.is_source_of(self, sent: Excerpt, first: Position, last: Position) -> Bool {
  earlier = links.targets_before(first, last)
  sent.earlier_hashes.size == earlier.size
    and (every at, target in earlier { sent.earlier_hashes[at] == @hash(target) })
    and sent.contents.size == last - first + 1
    and every at, content in sent.contents {
      @payload(first + at) is some(real) and match content {
        :payload(bytes) => bytes == real
        :withheld(hash) => is_payload_hash(hash, real)
      }
    }
}

// Whether each link has the hash of the log's entry at its position.
spec fn SkipLog.knows(self, listed: [Link]) -> Bool {
  every link in listed {
    link.position < @size() and link.hash == @entries.values[link.position].hash
  }
}

// Whether these ids find just the entries that the one at this position has to link to.
spec fn are_links_of(entries: IdMap<Entry>, position: Position, ids: [Id<Entry>]) -> Bool {
  ids.size == links.count(position) and every level, id in ids {
    entries.has(id) and entries.position_of(id) == links.target(position, level)
  }
}

// The header that an entry at this position has to have, given the entries before it.
spec fn header_in(entries: [Entry], position: Position, payload_hash: Hash) -> Header {
  require position <= entries.size

  Header {
    position,
    payload_hash,
    links: range_list(0, links.count(position)).map(level => {
      target = links.target(position, level)
      Link { position: target, hash: entries[target].hash }
    }),
  }
}
