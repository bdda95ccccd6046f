// Builds a log of over a million entries, and checks proofs and excerpts across all of it.
import json
import skiplog { Auditor, CheckedExcerpt, Excerpt, SkipLog }

const size = (1 << 20) + 1

fn main() {
  var log = SkipLog.new()
  first = log.append("entry 0")
  var auditor = Auditor.new(log.build_proof(0, 0), first.hash)
  for position in 1..size {
    newest = log.append("entry {position}")
    if position % 1021 == 0 or position == size - 1 {
      auditor.advance(log.build_proof(auditor.latest.position, position), newest.hash)
    }
  }

  // A position that's all ones has the longest way back.
  later = size - 2
  trusted = log.hash(later) else panic("entry {later} is missing")
  for earlier in 1..later by 97 {
    chain = log.build_proof(earlier, later)
    if chain.headers.size > 41 { panic("the proof from {earlier} is too long") }
    if not chain.verify(earlier, trusted).has_payload("entry {earlier}") {
      panic("entry {earlier} has the wrong payload")
    }
  }

  if auditor.history.headers.size != 2 { panic("the auditor kept more than it needs") }
  check_excerpts(log)
  check_stored_excerpt(log)
}

// These read only the first million entries.
fn check_excerpts(log: SkipLog) {
  newest = 999_999
  trusted = log.hash(newest) else panic("entry {newest} is missing")
  sent = json.encode(log.build_excerpt(500_000, 500_999, newest))
  if sent.size >= 120_000 { panic("1,000 entries took {sent.size} bytes") }
  expect_entries(json.decode<Excerpt>(sent).verify(500_000, 500_999, trusted), 500_000, 500_999)

  started = Clock.monotonic()
  whole = log.build_excerpt(0, newest, newest)
  expect_entries(whole.verify(0, newest, trusted), 0, newest)
  elapsed = Clock.monotonic() - started
  if elapsed > 10s { panic("the whole log's excerpt took {elapsed}") }

  start = log.build_proof(0, 0)
  var auditor = Auditor.new(start, start.headers[0].hash())
  expect_entries(auditor.catch_up(whole, trusted), 1, newest)

  // Withholding takes no longer for a long list of positions.
  withhold = List.filled_by(500_000, at => newest - 2 * at)
  half = auditor.verify_excerpt(log.build_excerpt(1, newest, newest, withhold), 1, newest)
  if half.withheld() != withhold.reversed() { panic("the wrong entries were withheld") }
}

fn check_stored_excerpt(log: SkipLog) {
  newest = 999_999
  trusted = log.hash(newest) else panic("entry {newest} is missing")
  auditor = Auditor.new(log.build_proof(0, newest), trusted)
  stored = log.build_excerpt(0, 899_999, 900_000)
  fresh = log.build_proof(900_000, newest)

  started = Clock.monotonic()
  checked = auditor.verify_stored_excerpt(stored, 0, 899_999, fresh)
  elapsed = Clock.monotonic() - started
  if elapsed > 10s { panic("the stored excerpt took {elapsed}") }
  if checked.later.hash != log.hash(900_000) { panic("the later entry is wrong") }
  expect_entries(checked, 0, 899_999)
}

fn expect_entries(checked: CheckedExcerpt, first: Int, last: Int) {
  if checked.entries.size != last - first + 1 { panic("there are {checked.entries.size} entries") }
  for at, entry in checked.entries {
    if entry.position != first + at or entry.payload != "entry {first + at}".bytes {
      panic("entry {first + at} is wrong")
    }
  }
}
