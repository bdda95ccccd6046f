// Writes a made-up excerpt to a file, or has one check refuse it and measures the memory that
// takes.
import io
import json
import skiplog { Auditor, Content, Excerpt, Hash, Header, Link, Proof, SkipLog }
import unix

const size = 2_000_000
const zeros = Hash { bytes: [0; 32] }

fn main() {
  var log = SkipLog.new()
  for position in 0..13 { _ = log.append("e{position}") }

  [action, kind, file] = Env.args() else { panic("give an action, a kind and a file") }
  if action.text() == "write" {
    io.save("{file}", json.encode(made_up(kind.text(), log)))
    return
  }

  sent = json.decode<Excerpt>(io.read("{file}"))
  after_reading = peak_memory()
  if passes(action.text(), sent, log) { panic("{action} passed the {kind} excerpt") }
  peak = peak_memory()
  Console.print("{action} of {kind}: {after_reading >> 20} MB to read, {peak >> 20} MB to refuse")
  if peak > after_reading + after_reading / 4 { panic("that's over a quarter more") }
}

fn made_up(kind: Str, log: SkipLog) -> Excerpt {
  end = Header {
    position: size - 1,
    payload_hash: zeros,
    links: [Link { position: size - 2, hash: zeros }],
  }

  headers: List<Header> = match kind {
    "plain" => [end]
    "real_start" => log.build_proof(12, 12).headers + [end]
    else => panic("there's no kind {kind}")
  }

  Excerpt {
    chain: Proof { headers },
    earlier_hashes: [],
    contents: List.filled(size, Content.payload([])),
  }
}

fn passes(check: Str, sent: Excerpt, log: SkipLog) -> Bool {
  trusted = log.hash(12) else panic("entry 12 is missing")
  at_12 = Auditor.new(log.build_proof(0, 12), trusted)
  start = log.build_proof(0, 0)
  var at_0 = Auditor.new(start, start.headers[0].hash())
  fresh = log.build_proof(12, 12)
  _ = match check {
    "verify" => sent.verify(0, size - 1, trusted)
    "verify_excerpt" => at_12.verify_excerpt(sent, 0, size - 1)
    "verify_stored_excerpt" => at_12.verify_stored_excerpt(sent, 0, size - 1, fresh)
    "catch_up" => at_0.catch_up(sent, trusted)
    else => panic("there's no check {check}")
  } catch _ {
    if at_0.latest.position != 0 { panic("a refusal moved the auditor") }
    return false
  }

  true
}

fn peak_memory() -> Int {
  :ok(_, _, bytes) = Process.resource_usage() else panic("the memory can't be measured")
  bytes
}
