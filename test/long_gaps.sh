#!/bin/sh
# Cleans and lists a million readings with very many bad pixels, and times each call.
set -e
mkdir -p tmp

stet build tests/programs/long_gaps.stet -o tmp/long_gaps
tmp/long_gaps
