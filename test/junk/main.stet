// Writes a made-up excerpt to a file, or has one check refuse it and measures the memory that
// takes.
import io
import json
import skiplog { Auditor, Content, Excerpt, Hash, Header, Link, Proof, SkipLog }
import unix

const size = 2_000_000
const zeros = Hash { bytes: [0; 32] }

fn main() {
  var log = SkipLog.new()
  for position in 0..13 { _ = log.append("e{position}") }

  [action, kind, file] = Env.args() else { panic("give an action, a kind and a file") }
  if action.text() == "write" {
    io.save("{file}", json.encode(made_up(kind.text(), log)))
    return
  }

  text = io.read("{file}")
  sent = json.decode<Excerpt>(text)
  after_reading = peak_memory()

  // A conflict is only reached under the hash of the chain that has it.
  trusted = if kind.text() == "conflict" {
    sent.chain.headers[0].hash()
  } else {
    auditor_at(log, 12).latest.hash
  }

  if passes(action.text(), sent, log, trusted) { panic("{action} passed the {kind} excerpt") }
  peak = peak_memory()

  // The text is read again, as a caller's might be, so that the check can't reuse its memory.
  if not text.ends_with("}") { panic("the file is cut short") }
  Console.print("{action} of {kind}: {after_reading >> 20} MB to read, {peak >> 20} MB to refuse")
  if peak > after_reading + after_reading / 4 { panic("that's over a quarter more") }
}

// The first two kinds have their bulk in their contents, and the others in their headers.
fn made_up(kind: Str, log: SkipLog) -> Excerpt {
  real = log.build_proof(12, 12).headers
  link = Link { position: size - 2, hash: zeros }
  end = Header { position: size - 1, payload_hash: zeros, links: [link] }
  crowded = Header { ..end, links: List.filled(300_000, link) }
  (headers, count): (List<Header>, Size) = match kind {
    "plain" => ([end], size)
    "real_start" => (real + [end], size)
    "many_links" => ([Header { ..crowded, position: 12 }, end], 1)
    "many_links_later" => (real + [crowded], 1)
    "many_headers" => (real + List.filled(150_000, end), 1)
    "conflict" => (conflicting_chain(), 1)
    else => panic("there's no kind {kind}")
  }

  Excerpt {
    chain: Proof { headers },
    earlier_hashes: [],
    contents: List.filled(count, Content.payload([])),
  }
}

// Every hop is sound, and only the last headers have links that conflict.
fn conflicting_chain() -> List<Header> {
  var headers = List<Header>(), hashes = List<Hash>()
  for position in 0..120_000 {
    count = if position == 0 { 0 } else { position.trailing_zeros() + 1 }
    var listed = List.filled_by(count, level => {
      Link { position: position - (1 << level), hash: hashes[position - (1 << level)] }
    })

    if position == 2 { listed[1].hash = zeros }
    header = Header { position, payload_hash: zeros, links: listed }
    hashes.push(header.hash())
    headers.push(header)
  }

  headers.reverse()
  headers
}

// Asks for just the stretch that the excerpt claims to be, which gets furthest into the check.
fn passes(check: Str, sent: Excerpt, log: SkipLog, trusted: Hash) -> Bool {
  last = sent.chain.headers[sent.chain.headers.size - 1].position
  first = last + 1 - sent.contents.size
  at_12 = auditor_at(log, 12)
  var at_0 = auditor_at(log, 0)
  _ = match check {
    "verify" => sent.verify(first, last, trusted)
    "verify_excerpt" => at_12.verify_excerpt(sent, first, last)
    "verify_stored_excerpt" =>
      at_12.verify_stored_excerpt(sent, first, last, log.build_proof(12, 12))
    "catch_up" => at_0.catch_up(sent, trusted)
    else => panic("there's no check {check}")
  } catch _ {
    if at_0.latest.position != 0 { panic("a refusal moved the auditor") }
    return false
  }

  true
}

fn auditor_at(log: SkipLog, position: Int) -> Auditor {
  history = log.build_proof(0, position)
  Auditor.new(history, history.headers[0].hash())
}

fn peak_memory() -> Int {
  :ok(_, _, bytes) = Process.resource_usage() else panic("the memory can't be measured")
  bytes
}
