#!/bin/sh
# A caller's release proves the package's claims again, without the searches that are saved in
# proofs/found/. So the package's own checks can't show that it works. This releases each program in
# test/callers/.
set -eu

work=$(mktemp -d)
trap 'rm -rf "$work"' EXIT

for caller in test/callers/*.stet; do
  sed 's|^import percentages|import local/percentages|' "$caller" > "$work/$(basename "$caller")"
done

test/callers/release_each.sh "$work" "$@"
