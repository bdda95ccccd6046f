#!/bin/sh
# Shows that any program which adds the package can say `must terminate`, and that one which only
# audits can say `must not panic`. The package's own `must` lines don't show that, since they may
# use its claims, and an importer's can't.
set -eu
cd "$(dirname "$0")/.."
package=$PWD
folder=$(mktemp -d)
trap 'rm -rf "$folder"' EXIT
status=0

cd "$folder"
stet new importer tool empty >/dev/null
cd importer
stet add "$package" audit/skiplog

# Takes what the program on standard input stands for.
expect_releasable() {
  cat >src/main.stet
  if ! stet prove --thorough >../report 2>&1; then
    echo "$1 can't be released:"
    cat ../report
    status=1
  fi
}

# This makes every call that an auditor has, on input that could be anything.
cat >src/audit.stet <<'END'
import json
import audit/skiplog { Auditor, Excerpt, Hash, Proof }

pub fn audit(sent: Str, published: Str, position: Int) -> Bool {
  chain = json.decode<Proof>(sent)
  trusted = Hash.read(published) else return false
  if chain.headers.any(header => not header.is_well_formed() or header.hash() == trusted) {
    return false
  }

  var auditor = Auditor.new(chain, trusted)
  auditor.advance(chain, trusted) catch reason { Console.print("{reason}") }
  checked = chain.verify(position, trusted)
  Console.print("{json.encode(auditor.history)} {checked.payload_hash()}")
  auditor.verify(chain, position).earlier() == checked.later() and checked.has_payload(sent)
}

pub fn read_period(sent: Str, published: Str, first: Int, last: Int) -> Bool {
  excerpt = json.decode<Excerpt>(sent)
  trusted = Hash.read(published) else return false
  var auditor = Auditor.new(excerpt.chain, trusted)
  news = auditor.catch_up(excerpt, trusted) catch reason {
    Console.print("{reason}")
    return false
  }

  checked = excerpt.verify(first, last, trusted)
  auditor.verify_excerpt(excerpt, first, last).withheld() == news.withheld()
    and checked.entries.any(entry => entry.has_payload(sent))
}

pub fn reopen(filed: Str, sent: Str, published: Str, first: Int, last: Int) -> Bool {
  stored = json.decode<Excerpt>(filed)
  fresh = json.decode<Proof>(sent)
  auditor = Auditor.new(fresh, Hash.read(published) else return false)
  checked = auditor.verify_stored(stored.chain, last, fresh) catch reason {
    Console.print("{reason}")
    return false
  }

  auditor.verify_stored_excerpt(stored, first, last, fresh).later == checked.later()
}
END

expect_releasable "an auditor that must not panic" <<'END'
must not panic

import ./audit

fn main() {
  [filed, sent, published, position, end] = Env.args() else { return }
  first = position.to_int() else return
  _ = audit.audit(sent.text(), published.text(), first)
  last = end.to_int() else return
  _ = audit.read_period(sent.text(), published.text(), first, last)
  _ = audit.reopen(filed.text(), sent.text(), published.text(), first, last)
}
END

expect_releasable "a program that must terminate" <<'END'
must terminate

import json
import audit/skiplog { SkipLog }
import ./audit

fn main() {
  // With a SkipLog, README.md says to write this in place of `must not panic`.
  claim never panics

  var log = SkipLog.new()
  newest = log.append("entry 0")
  if log.payload(0) is none or log.hash(0) is none or log.header(0) is none { return }
  chain = log.build_proof(0, log.size() - 1) catch reason { return Console.print("{reason}") }
  _ = audit.audit(json.encode(chain), "{newest.hash}", 0)
  excerpt = log.build_excerpt(0, 0, log.size() - 1, withhold: [0])
  _ = audit.read_period(json.encode(excerpt), "{newest.hash}", 0, 0)
  _ = audit.reopen(json.encode(excerpt), json.encode(chain), "{newest.hash}", 0, 0)
}
END

exit $status
