#!/bin/sh
# Shows that a program can add the package and still say `must terminate` or `must not panic`.
# The package's own `must` lines don't show that. They may use its claims, and an importer's can't.
set -eu
folder=$(mktemp -d)
trap 'rm -rf "$folder"' EXIT
status=0

# The package is added from a copy, since the other scripts are changing tmp/ meanwhile.
mkdir "$folder/skiplog"
cp -R ./*.stet proofs "$folder/skiplog"
cd "$folder"
stet new importer tool empty >/dev/null
cd importer
stet add ../skiplog audit/skiplog >/dev/null

# Takes what the program on standard input stands for.
expect_releasable() {
  cat >src/main.stet
  if ! stet prove >../report 2>&1; then
    echo "$1 can't be released:"
    cat ../report
    status=1
  fi
}

expect_releasable "an operator that must terminate" <<'END'
must terminate

import audit/skiplog { SkipLog }

fn main() {
  var log = SkipLog.new()
  _ = log.append("entry 0")
  _ = log.build_proof(0, 0)
}
END

expect_releasable "an auditor that must not panic" <<'END'
must not panic

import audit/skiplog { Hash, Proof }

fn main() { _ = Proof { headers: [] }.verify(0, Hash { bytes: [0; 32] }) }
END

exit $status
