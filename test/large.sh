#!/bin/sh
# Runs the million-entry check, which takes about ten seconds. It has to be an optimized build, since
# in a development build idmap checks all of its slots on every add.
set -e
stet build test/large/main.stet -o tmp/large
tmp/large
