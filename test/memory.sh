#!/bin/sh
# Checks that keeping fields from `read_field` peaks no more than a fifth above keeping them from
# `unescape`.
set -eu

mkdir -p tmp
stet build tests/memory.stet -o tmp/memory

compare() {
  usual=$(tmp/memory unescape "$@")
  peak=$(tmp/memory read_field "$@")
  echo "$*: $peak KB, against $usual KB"
  [ $((5 * peak)) -le $((6 * usual)) ]
}

for size in 10 70 200; do compare 4000000 "$size" plain; done

# The sizes are on each side of a row and of two, and then go up to a field that's all there is.
for size in 0 1 63 64 65 128 129 300 500 1100 2100 4200 9000 17000 33000 70000 140000 300000 \
  1100000 4300000 17000000 40000000; do
  for kind in plain quotes stacked; do compare $((40000000 / (size + 100) + 1)) "$size" "$kind"; done
done
compare 1 100000000 plain
compare 1 100000000 stacked
