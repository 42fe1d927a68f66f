#!/bin/sh
# Adds this package to a new program, and proves claims there that rely on those of `clean` and
# `list_lines`. That proves the package again, without proofs/found/, so it fails if a proof here
# needs a long search.
# Run it from the project's top.
set -e
package=$PWD
folder=$(mktemp -d)
trap 'rm -rf "$folder"' EXIT
cd "$folder"

stet new . tool empty > /dev/null
stet add "$package" rocks/rollingball > /dev/null
cat > src/main.stet <<'END'
import rocks/rollingball { Ball }

fn put_together(spectrum: [i32], ball: Ball, at: Size) -> Int {
  require at < spectrum.size
  claim never panics
  claim result == spectrum[at]

  cleaned = rollingball.clean(spectrum, ball)
  Int(cleaned.baseline[at]) + cleaned.peaks[at]
}

fn marked_baseline(spectrum: [i32], ball: Ball, at: Size) -> Int {
  require at < spectrum.size
  claim never panics
  claim result <= spectrum[at]

  rollingball.clean(spectrum, ball, bad_pixels: [at]).baseline[at]
}

fn threshold_used(spectrum: [i32], ball: Ball, threshold: Int) -> Int {
  claim never panics
  claim result == threshold

  rollingball.list_lines(spectrum, ball, threshold).threshold
}

// These rely on what a call with no marks says of the spectrum itself.

pub fn first_peak(spectrum: [i32], ball: Ball) -> u32 {
  require not spectrum.is_empty()
  claim result == 0

  rollingball.clean(spectrum, ball).peaks[0]
}

pub fn spike_peak(spectrum: [i32], ball: Ball, at: Size) -> u32 {
  require 0 < at < spectrum.size - 1, ball.radius > 0
  claim result >= spectrum[at] - max(spectrum[at - 1], spectrum[at + 1]) - ball.height

  rollingball.clean(spectrum, ball).peaks[at]
}

pub fn low_floor(spectrum: [i32], ball: Ball) -> Int {
  require every peak in rollingball.clean(spectrum, ball).peaks { peak <= 5 }
  claim result <= 5

  rollingball.list_lines(spectrum, ball).floor
}

// These rely on where the lines are, and how wide.

pub fn lines_inside(spectrum: [i32], ball: Ball, bad_pixels: [Int]) -> List<rollingball.Line> {
  claim every line in result { 0 <= line.position < spectrum.size }

  rollingball.list_lines(spectrum, ball, bad_pixels: bad_pixels).lines
}

pub fn wide_lines(spectrum: [i32], ball: Ball) -> List<rollingball.Line> {
  claim every line in result { line.width >= 2 }
  claim every line in result { 0 <= line.first <= line.position <= line.last < spectrum.size }

  rollingball.list_lines(spectrum, ball, least_width: 2).lines
}

fn main() {
  Console.print("{put_together([1, 9, 3], Ball(radius: 3, height: 2), 1)}")
  Console.print("{marked_baseline([9, 0, 9], Ball(radius: 3, height: 2), 1)}")
  Console.print("{threshold_used([1, 9, 3], Ball(radius: 3, height: 2), 5)}")
}
END
stet prove

# The README's way to read the result under a `must` line.
cat > src/main.stet <<'END'
must only panic explicitly

import rocks/rollingball { Ball }

fn main() {
  spectrum = List.filled(Env.args().size, i32(4))
  peaks = rollingball.clean(spectrum, Ball(radius: 3, height: 2)).peaks
  for at in 0..spectrum.size {
    peak = peaks.get(at) else panic("each reading has a peak")
    Console.print("{peak}")
  }

  for line in rollingball.list_lines(spectrum, Ball(radius: 3, height: 2)).lines {
    Console.print("{line.position}")
  }
}
END
stet prove
