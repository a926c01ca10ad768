#!/bin/sh
# Checks that keeping fields from `read_field` peaks no more than a fifth above keeping them from
# `unescape`.
set -eu

mkdir -p tmp
stet build tests/memory.stet -o tmp/memory

compare() {
  usual=$(tmp/memory unescape "$@")
  peak=$(tmp/memory read_field "$@")
  echo "$*: $peak KB, against $usual KB"
  [ $((5 * peak)) -le $((6 * usual)) ]
}

for size in 10 70 200; do compare 4000000 "$size"; done
