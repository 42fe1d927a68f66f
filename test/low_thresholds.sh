#!/bin/sh
# Times the plain listing of long spectra, with thresholds of 0 or less.
set -e
mkdir -p tmp

stet build tests/programs/low_thresholds.stet -o tmp/low_thresholds

# A call is only timed once it returns, and a quadratic one would take ten minutes.
timeout 120 tmp/low_thresholds
