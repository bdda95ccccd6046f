// Tests of comparing two Auditors.

import ./auditor { Auditor, BadStored }
import ./forgeries { two_faced_headers }
import ./header { Header }
import ./helpers { auditor_at, log_of, refusal_of }
import ./verifier { Proof }

// This is how README.md says to compare two Auditors.
fn compare(ahead: Auditor, behind: Auditor, fresh: Proof) fails BadStored {
  checked = ahead.verify_stored(behind.history, 0, fresh)
  expect checked.later() == behind.latest
}

test "auditors of one log agree, wherever they are, and neither changes" {
  log = log_of(13)
  later = each(0..13)
  ahead = auditor_at(log, later)
  for earlier in 0..=later {
    behind = auditor_at(log, earlier)
    expect compare(ahead, behind, log.build_proof(earlier, later)) succeeds
    expect ahead == auditor_at(log, later) and behind == auditor_at(log, earlier)
  }
}

test "auditors that compare the wrong way round don't agree" {
  log = log_of(13)
  at_7 = auditor_at(log, 7)
  expect refusal_of(() => compare(at_7, auditor_at(log, 12), log.build_proof(7, 12)))
    == "the fresh proof is rejected: the proof's first header doesn't have the trusted hash"
  expect at_7 == auditor_at(log, 7)
}

test "auditors of different logs don't agree, by either log's proof" {
  log = log_of(13)
  other = log_of(13, prefix: "x")
  ahead = auditor_at(log, 12)
  position = each(7, 12)
  behind = auditor_at(other, position)
  expect compare(ahead, behind, log.build_proof(position, 12)) fails :bad_stored_proof(_)
  expect compare(ahead, behind, other.build_proof(position, 12)) fails :bad_fresh_proof(_)
  expect ahead == auditor_at(log, 12) and behind == auditor_at(other, position)
}

test "auditors don't agree if a long link jumps to another past, though their hashes match" {
  cheating = two_faced_headers(13, from: 8, to: 4)
  lead: List<Header> = each([cheating[8]], [cheating[12], cheating[8]])
  ahead = Auditor.new(Proof { headers: lead + [cheating[0]] }, lead[0].hash())
  behind = auditor_at(log_of(13), 7)
  fresh = Proof { headers: lead + [cheating[7]] }
  expect ahead.verify(fresh, 7).earlier() == behind.latest
  expect compare(ahead, behind, fresh) fails :contradiction(:conflicting_links(4))
}
