#!/bin/sh
# A caller's release proves the package's claims again, without the searches that are saved in
# proofs/found/. So the package's own checks can't show that it works. This releases each program in
# test/callers/, and each whole one in README.md, alone in a new project.
set -eu

package=$PWD
work=$(mktemp -d)
trap 'rm -rf "$work"' EXIT
cd "$work"

for caller in "$package"/test/callers/*.stet; do
  sed 's|^import percentages|import local/percentages|' "$caller" > "$(basename "$caller")"
done

# A program in README.md may be followed by a block that shows what it prints.
awk '
  /^```stet$/ { file = "readme" ++count ".stet"; next }
  /^```text$/ { file = "readme" count ".shown"; next }
  /^```$/ { file = "" }
  file { print > file }
' "$package/README.md"

# Nothing else runs README.md's programs, so it's a failure if none was found.
test -s readme1.stet

for program in *.stet; do
  name=${program%.stet}

  # Otherwise each line is shown in a comment, after its `Console.print` or on the next line.
  if [ ! -e "$name.shown" ]; then
    sed -n '/Console.print/{/  \/\/ /!n; s|.*  // ||p;}' "$program" > "$name.shown"
  fi

  echo "Releasing $name"
  stet new "$name" tool empty > /dev/null
  cp "$program" "$name/src/main.stet"
  (cd "$name" && stet add "$package" local/percentages > /dev/null && stet release)
  "$name/out/main" | diff "$name.shown" -

  if [ "${1-}" = --no-long-searches ] && ls "$name"/proofs/found/* 2> /dev/null; then
    echo "Those proofs took a long search, which another caller's release may not finish."
    exit 1
  fi
done
