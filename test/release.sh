#!/bin/sh
# A caller's release proves the package's claims again, so the package's own checks can't show that
# it works. This adds the package to a new project, and releases a program there.
set -eu

package=$PWD
work=$(mktemp -d)
trap 'rm -rf "$work"' EXIT

cd "$work"
stet new app tool empty
cd app
stet add "$package" local/percentages
cat > src/main.stet <<'END'
import local/percentages { Bridge, Row }

fn main() {
  Console.print("{Bridge([Row("tea", 1, 1)], [Row("tea", 2, 1)]).total.price}")
}
END

stet release
test "$(out/main)" = -3/4
