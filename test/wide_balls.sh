#!/bin/sh
# Compares the built vector code with the plain version, for balls up to the widest.
set -e
mkdir -p tmp

stet build tests/programs/compare.stet -o tmp/wide
stet build tests/programs/compare.stet --no-avx512 -o tmp/wide_avx2
tmp/wide_avx2 wide &
avx2=$!
status=0
tmp/wide wide || status=$?
wait $avx2
exit $status
