#!/bin/sh
# Only an optimized build has vector instructions, so this builds the programs before it runs them.
set -e
mkdir -p tmp

stet build tests/programs/compare.stet -o tmp/compare
tmp/compare

# The same again, as a processor without AVX-512 would run it.
stet build tests/programs/compare.stet --no-avx512 -o tmp/compare_avx2
tmp/compare_avx2

stet build examples/demo.stet -o tmp/demo
tmp/demo > tmp/demo.txt
grep -Fx 'Found 32000 of 32000 mineral lines, with 0 false alarms.' tmp/demo.txt
