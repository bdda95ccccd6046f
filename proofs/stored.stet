// The lemmas behind the laws about stored proofs and excerpts in proved.stet.

part of proved

// Two chains of a log's own headers that meet at one position pass as one chain too.
proof fn own_chains_join(
  log: SkipLog,
  follower: Auditor,
  stored: [Header],
  earlier: Int,
  fresh: [Header],
  hash: Hash,
) {
  require log.has_all(stored), is_valid(stored, earlier, hash)
  require log.has_all(fresh), is_valid(fresh, stored[0].position, follower.latest.hash)
  claim follower.accepts_stored(stored, earlier, fresh, hash)

  // The log has only one header at the position where they meet.
  prove fresh[fresh.size - 1] == stored[0]

  own_links_agree(log, auditor.joined(fresh, stored))
}
