#!/bin/sh
# Releases each NAME.stet in a folder, alone in a new project, and checks that it prints NAME.shown.
# Usage, from the package's folder: release_each.sh FOLDER [--no-long-searches]
set -eu

package=$PWD
cd "$1"

for program in *.stet; do
  name=${program%.stet}

  # Without that file, each line is shown in a comment, after its `Console.print` or below it.
  if [ ! -e "$name.shown" ]; then
    sed -n '/Console.print/{/  \/\/ /!n; s|.*  // ||p;}' "$program" > "$name.shown"
  fi

  echo "Releasing $name"
  stet new "$name" tool empty > /dev/null
  cp "$program" "$name/src/main.stet"
  (cd "$name" && stet add "$package" local/percentages > /dev/null && stet release)
  "$name/out/main" | diff "$name.shown" -

  if [ "${2-}" = --no-long-searches ] && ls "$name"/proofs/found/* 2> /dev/null; then
    echo "Those proofs took a long search, which another caller's release may not finish."
    exit 1
  fi
done
