#!/bin/sh
# Adds this package to a new program, and proves claims there that rely on those of `clean` and
# `list_lines`. That proves the package again, without proofs/found/, so it fails if a proof here
# needs a long search.
# Run it from the project's top.
set -e
package=$PWD
folder=$(mktemp -d)
trap 'rm -rf "$folder"' EXIT
cd "$folder"

stet new . tool empty > /dev/null
stet add "$package" rocks/rollingball > /dev/null
cat > src/main.stet <<'END'
import rocks/rollingball { Ball }

fn put_together(spectrum: [i32], ball: Ball, at: Size) -> Int {
  require at < spectrum.size
  claim never panics
  claim result == spectrum[at]

  cleaned = rollingball.clean(spectrum, ball)
  Int(cleaned.baseline[at]) + cleaned.peaks[at]
}

fn marked_baseline(spectrum: [i32], ball: Ball, at: Size) -> Int {
  require at < spectrum.size
  claim never panics
  claim result <= spectrum[at]

  rollingball.clean(spectrum, ball, bad_pixels: [at]).baseline[at]
}

fn threshold_used(spectrum: [i32], ball: Ball, threshold: Int) -> Int {
  claim never panics
  claim result == threshold

  rollingball.list_lines(spectrum, ball, threshold).threshold
}

fn main() {
  Console.print("{put_together([1, 9, 3], Ball(radius: 3, height: 2), 1)}")
  Console.print("{marked_baseline([9, 0, 9], Ball(radius: 3, height: 2), 1)}")
  Console.print("{threshold_used([1, 9, 3], Ball(radius: 3, height: 2), 5)}")
}
END
stet prove

# The README's way to read the result under a `must` line.
cat > src/main.stet <<'END'
must only panic explicitly

import rocks/rollingball { Ball }

fn main() {
  spectrum = List.filled(Env.args().size, i32(4))
  peaks = rollingball.clean(spectrum, Ball(radius: 3, height: 2)).peaks
  for at in 0..spectrum.size {
    peak = peaks.get(at) else panic("each reading has a peak")
    Console.print("{peak}")
  }

  for line in rollingball.list_lines(spectrum, Ball(radius: 3, height: 2)).lines {
    Console.print("{line.position}")
  }
}
END
stet prove
