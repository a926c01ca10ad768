#!/bin/sh
# Adds the package to a new program, which has to be released when it says that it must not panic,
# and when it says that it must terminate. Only such a program shows this, since its release proves
# the package's guards and loops again, and has fewer ways to do so than `stet prove` has here.
#
# It can take a few minutes, so the gate doesn't run it. Run it from the project's top after any
# change to the package's code or proofs.
set -eu

package=$(pwd)
folder=$(mktemp -d)
trap 'rm -rf "$folder"' EXIT
cd "$folder"
stet new strict tool empty
cd strict
stet add "$package" local/escaping

release() {
  for line in 'must not panic' 'must terminate'; do
    printf '%s\n\n%s\n' "$line" "$1" > src/main.stet
    stet release
  done
}

# README.md's first example.
release "$(awk '/^```$/ { exit } is_inside; /^```stet$/ { is_inside = 1 }' "$package/README.md")"

# A call that's added to the package has to be added to this program too.
for call in $(sed -En 's/^pub (simd )?fn ([A-Za-z]+\.[a-z_]+).*/\2/p' "$package"/*.stet); do
  grep -qi "$call(" "$package/tests/every_call.stet" || { echo "not called: $call"; exit 1; }
done

release "$(sed 's|^import escaping|import local/escaping|' "$package/tests/every_call.stet")"
