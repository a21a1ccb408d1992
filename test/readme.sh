#!/bin/sh
# Releases each program in README.md, and checks that it prints what's shown.
set -eu

work=$(mktemp -d)
trap 'rm -rf "$work"' EXIT

# A program may be followed by a block that shows what it prints.
awk -v work="$work" '
  /^```stet$/ { file = work "/readme" ++count ".stet"; next }
  /^```text$/ { file = work "/readme" count ".shown"; next }
  /^```$/ { file = "" }
  file { print > file }
' README.md

# Nothing else runs README.md's programs, so it's a failure if none was found.
test -s "$work/readme1.stet"
test/callers/release_each.sh "$work" "$@"
