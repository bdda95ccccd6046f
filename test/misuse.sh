#!/bin/sh
# Shows that a program which imports the package can't build, edit or decode a checked result or
# an Auditor. Each misuse has to be refused with one particular error, so that a typo can't pass.
set -eu
mkdir -p tmp
folder=$(mktemp -d tmp/misuse.XXXXXX)
trap 'rm -rf "$folder"' EXIT
status=0

# Takes the error that the code should get, or "" for none, and then the code.
expect_error() {
  cat >"$folder/importer.stet" <<END
import bytes
import json
import skiplog { Auditor, Checked, CheckedEntry, CheckedExcerpt, Excerpt, Link, Proof }

$2
END
  if stet check "$folder/importer.stet" >"$folder/report" 2>&1; then
    found=""
  else
    found=$(sed -n 's/^[^ ]*importer\.stet:[0-9:]* error: \([a-z-]*\):.*/\1/p' "$folder/report" | sort -u)
    found=${found:-some other failure}
  fi
  if [ "$found" != "$1" ]; then
    printf 'expected %s, but got %s, for:\n%s\n' "${1:-no error}" "${found:-no error}" "$2"
    cat "$folder/report"
    status=1
  fi
}

# The same forms are accepted for a Proof, which anyone may make.
expect_error "" '
pub fn build() -> Proof { Proof { headers: [] } }
pub fn rebuild(chain: Proof) -> Proof { Proof { ..chain, headers: [] } }
pub fn change(edit chain: Proof) { chain.headers.truncate(1) }
pub fn decode(text: Str) -> Proof { json.decode<Proof>(text) }
data Saved { value: Proof }
Saved is json.Json, bytes.Bytes
pub port Source { get() -> Proof }
pub port Editor { change(edit chain: Proof) }
pub fn lend(edit chain: Proof) { Editor.change(edit chain) }
pub fn look(auditor: Auditor) -> Link { auditor.verify(auditor.history, 0).earlier() }
pub fn entries_of(sent: Excerpt, later: Link) -> List<CheckedEntry> { sent.verify(0, 0, later.hash).entries }'

expect_error private-field 'pub fn f() -> Checked { Checked {} }'
expect_error private-field 'pub fn f(real: Checked) -> Checked { Checked { ..real } }'
expect_error private-field 'pub fn f(edit a: Checked, b: Checked) { a.findings = b.findings }'
expect_error not-yours 'pub port Source { get() -> Checked }'
expect_error not-yours 'pub port Editor { change(edit checked: Checked) }
pub fn f(edit checked: Checked) { Editor.change(edit checked) }'

for type in CheckedExcerpt CheckedEntry; do
  expect_error private-field "pub fn f(real: $type) -> $type { $type { ..real } }"
  expect_error not-yours "pub port Source { get() -> $type }"
  expect_error not-yours "pub port Editor { change(edit checked: $type) }
pub fn f(edit checked: $type) { Editor.change(edit checked) }"
done
expect_error private-field 'pub fn f(later: Link) -> CheckedExcerpt { CheckedExcerpt { later, entries: [] } }'
expect_error private-field 'pub fn f(edit checked: CheckedExcerpt, later: Link) { checked.later = later }'
expect_error private-field 'pub fn f(edit checked: CheckedExcerpt) { checked.entries.truncate(1) }'
expect_error private-field 'pub fn f(edit entry: CheckedEntry) { entry.payload = none }'

expect_error private-field 'pub fn f(latest: Link, history: Proof) -> Auditor { Auditor { latest, history } }'
expect_error private-field 'pub fn f(real: Auditor, latest: Link) -> Auditor { Auditor { ..real, latest } }'
expect_error private-field 'pub fn f(edit auditor: Auditor, latest: Link) { auditor.latest = latest }'
expect_error private-field 'pub fn f(edit auditor: Auditor) { auditor.history.headers.truncate(1) }'

for type in Checked CheckedExcerpt CheckedEntry Auditor; do
  expect_error not-yours "pub fn $type.tamper(edit self) {}"
  expect_error unmet-trait "pub fn f(text: Str) -> $type { json.decode<$type>(text) }"
  expect_error unmet-trait "pub fn f(saved: [u8]) -> $type? { bytes.try_decode<$type>(saved) }"
  for format in json.Json bytes.Bytes; do
    expect_error unmet-trait "data Saved { value: $type }
Saved is $format"
  done
done

exit $status
