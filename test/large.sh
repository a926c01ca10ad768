#!/bin/sh
# Runs tests/large.stet as an optimized build. Tests and .stet scripts run vector code a lane at a
# time, so only this tries the instructions that a user's program has.
set -eu

mkdir -p tmp
stet build tests/large.stet -o tmp/large
tmp/large
STET_CORES=1 tmp/large

# A processor that has AVX-512 would otherwise never run the narrower code.
stet build tests/large.stet --no-avx512 -o tmp/large
tmp/large
