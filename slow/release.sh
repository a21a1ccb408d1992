#!/bin/sh
# Runs test/release.sh and test/readme.sh with an empty cache, as on a new machine, and also fails if
# a proof takes a long search. One that only just passes here may be lost beside another caller's
# code, so it needs a step. Run this from the package's folder after a change to a claim, or to code
# that has one.
set -eu

STET_CACHE=$(mktemp -d)
export STET_CACHE
trap 'rm -rf "$STET_CACHE"' EXIT
test/release.sh --no-long-searches
test/readme.sh --no-long-searches
