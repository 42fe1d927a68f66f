#!/bin/sh
# The spec asks for vector minimums and maximums, but scalar code would give the same answers and
# pass every proof. So this looks for them in the machine code of each loop that erodes or dilates.
set -e
if [ "$(uname -m)" != x86_64 ]; then
  echo "Skipped, since this only knows x86-64's instructions."
  exit 0
fi

mkdir -p tmp
stet build tests/programs/compare.stet --no-avx512 -o tmp/vectors

# Takes a function, and the instructions that it has to use on vectors of 32 bytes.
expect_vectors() {
  name=$1
  shift
  stet asm "$name" tmp/vectors -v > tmp/vectors.txt
  for instruction in "$@"; do
    if ! grep -q "$instruction ymm" tmp/vectors.txt; then
      echo "$name has no $instruction on a vector of 32 bytes."
      exit 1
    fi
  done
}

# AVX2 has no minimum or maximum of 64-bit lanes, so those compare and then blend.
expect_vectors clean_in_u16 vpminuw vpmaxuw
expect_vectors clean_in_u32 vpminud vpmaxud
expect_vectors clean_in_int vpcmpgtq vpblendvb

# The staircase dilates by eroding upside down, so it only needs minimums.
expect_vectors erode_packed vpminuw
for loop in search_whole_rows search_group_edges search_inside_groups erode; do
  expect_vectors "$loop" vpminud vpcmpgtq vpblendvb
done
