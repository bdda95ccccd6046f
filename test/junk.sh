#!/bin/sh
# Shows that refusing a large made-up excerpt takes little more memory than reading it. Each check
# runs in a process of its own, so that the peak is that check's.
set -eu
mkdir -p tmp
folder=$(mktemp -d tmp/junk.XXXXXX)
trap 'rm -rf "$folder"' EXIT
status=0

stet build test/junk/main.stet -o "$folder/junk"
for kind in plain real_start many_links many_links_later many_headers conflict; do
  "$folder/junk" write $kind "$folder/sent.json"
  for check in verify verify_excerpt verify_stored_excerpt catch_up; do
    "$folder/junk" $check $kind "$folder/sent.json" || status=1
  done
done

exit $status
