#!/bin/sh
# Lists the lines in a million readings of several shapes, each within a second.
set -e
mkdir -p tmp

stet build tests/programs/long_spectra.stet -o tmp/long_spectra
tmp/long_spectra
