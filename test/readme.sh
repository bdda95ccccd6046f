#!/bin/sh
# Runs README.md's examples, since callers copy them. Each has to print what its comments say, and
# has to keep an auditor safe when the operator cheats.
set -eu
mkdir -p tmp
folder=$(mktemp -d tmp/readme.XXXXXX)
trap 'rm -rf "$folder"' EXIT
status=0

awk -v folder="$folder" '
  /^```$/ { file = "" }
  file { sub("audit/skiplog", "skiplog"); print >file }
  /^```stet$/ { file = folder "/example_" ++count ".stet" }
' README.md

# Takes what went wrong, and shows what the last run printed.
complain() {
  echo "$1"
  cat "$folder/report"
  status=1
}

for example in "$folder"/example_*.stet; do
  name=$(basename "$example" .stet)
  sed -n 's|^ *Console\.print(.*)  // ||p' "$example" >"$folder/expected"
  if ! stet run "$example" >"$folder/report" 2>&1; then
    complain "$name fails:"
  elif ! grep -Fxf "$folder/expected" "$folder/report" | cmp -s - "$folder/expected"; then
    complain "$name doesn't print what its comments say:"
  fi

  # The operator rewrites the log just before it grows. An Auditor that was kept refuses to move on,
  # where one that's started afresh would accept the new past.
  awk '
    /^  newer = trail\.append/ {
      print "  var rewritten = SkipLog.new()"
      print "  for _ in 0..trail.size() { _ = rewritten.append(\"forged\") }"
      print "  trail = rewritten"
    }
    { print }
  ' "$example" >"$folder/rewritten.stet"
  if stet run "$folder/rewritten.stet" >"$folder/report" 2>&1 ||
    ! grep -q "the header of entry [0-9]* doesn't match the link to it" "$folder/report"; then
    complain "$name has an Auditor that accepts a rewritten log:"
  fi
done

# Whichever way the README compares Auditors has to expose a long link to a forged entry.
if example=$(grep -l '^fn agree(' "$folder"/example_*.stet); then
  sed '/^fn main()/,$d' "$example" >"$folder/two_faced.stet"
  cat >>"$folder/two_faced.stet" <<'END'
fn main() -> u8 {
  var log = SkipLog.new()
  for position in 0..7 { _ = log.append("e{position}") }
  published = log.append("e7")
  behind = Auditor.new(log.build_proof(0, 7), published.hash)

  _ = log.append("e8")
  var history = log.build_proof(0, 8), fresh = log.build_proof(7, 8)
  fresh.headers[0].links[2].hash = published.hash
  history.headers[0] = fresh.headers[0]
  ahead = Auditor.new(history, history.headers[0].hash())
  if agree(ahead, behind.history, behind.latest.hash, fresh) { 1 } else { 0 }
}
END
  stet run "$folder/two_faced.stet" >"$folder/report" 2>&1 ||
    complain "two Auditors with different pasts agree:"
else
  echo "no example shows how to compare two Auditors"
  status=1
fi

exit $status
