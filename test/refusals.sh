#!/bin/sh
# Checks that a fault in a long text isn't much slower to refuse than the text is to read.
set -eu

mkdir -p tmp
stet build tests/refusals.stet -o tmp/refusals
STET_CORES=1 tmp/refusals
