// The plain version, which handles one wavelength at a time. It says what the right answer is, so
// keep it obvious, and share no steps with the vector code that is compared with it.

import ./ball { Ball }
import ./cleaned { Cleaned }
import ./model { drop_at, fits, is_baseline }

pub fn clean(spectrum: [i32], ball: Ball) -> Cleaned {
  claim result.baseline.size == spectrum.size and result.peaks.size == spectrum.size
  claim every at in 0..spectrum.size { result.baseline[at] <= spectrum[at] }
  claim every at in 0..spectrum.size { result.baseline[at] + result.peaks[at] == spectrum[at] }
  claim every at in 0..spectrum.size { is_baseline(spectrum, ball, at, result.baseline[at]) }

  if spectrum.is_empty() { return Cleaned { baseline: [], peaks: [] } }

  // The ball rolls in from beyond one end and out past the other, so `tops[0]` is for the center
  // that is a radius before the first wavelength.
  var tops = List<Int>()
  for i in 0..spectrum.size + 2 * Int(ball.radius) {
    invariant tops.size == i
    invariant every j in 0..i { is_top(spectrum, ball, j - ball.radius, tops[j]) }

    tops.push(erode_at(spectrum, ball, i - ball.radius))
  }

  var baseline = List<i32>(), peaks = List<u32>()
  for at, reading in spectrum {
    invariant baseline.size == at and peaks.size == at
    invariant every j in 0..at { baseline[j] + peaks[j] == spectrum[j] }
    invariant every j in 0..at { is_baseline(spectrum, ball, j, baseline[j]) }

    level = dilate_at(tops, ball, at)
    proof dilation_is_baseline(spectrum, ball, tops, at, level)
    baseline.push(i32(level))
    peaks.push(u32(reading - level))
  }

  Cleaned { baseline, peaks }
}

// Returns how high the ball's top can be pushed before its surface touches a reading.
fn erode_at(spectrum: [i32], ball: Ball, center: Int) -> Int {
  proved require not spectrum.is_empty()
  proved require -Int(ball.radius) <= center < spectrum.size + ball.radius
  claim is_top(spectrum, ball, center, result)

  first = max(center - ball.radius, 0)
  var top = Int.max_value()
  for at in first..min(center + ball.radius + 1, spectrum.size) {
    top = min(top, Int(spectrum[at]) + ball.drops[(at - center).abs()])
  }

  top
}

// Returns the highest that the ball's surface gets at one wavelength, as it rolls past.
fn dilate_at(tops: [Int], ball: Ball, at: Size) -> Int {
  proved require at + 2 * ball.radius < tops.size
  claim is_highest(tops, ball, at, result)

  first = at - ball.radius
  var level = tops[at] - ball.drops[ball.radius]
  for center in first + 1..at + ball.radius + 1 {
    level = max(level, tops[center + ball.radius] - ball.drops[(at - center).abs()])
  }

  level
}

spec fn is_top(spectrum: [i32], ball: Ball, center: Int, top: Int) -> Bool {
  fits(spectrum, ball, center, top) and not fits(spectrum, ball, center, top + 1)
}

spec fn surface(tops: [Int], ball: Ball, center: Int, at: Int) -> Int {
  require 0 <= center + ball.radius < tops.size

  tops[center + ball.radius] - drop_at(ball, center, at)
}

spec fn is_highest(tops: [Int], ball: Ball, at: Size, level: Int) -> Bool {
  require at + 2 * ball.radius < tops.size

  (every c in at - ball.radius..at + ball.radius + 1 { surface(tops, ball, c, at) <= level })
    and (any c in at - ball.radius..at + ball.radius + 1 { surface(tops, ball, c, at) == level })
}

proof fn dilation_is_baseline(spectrum: [i32], ball: Ball, tops: [Int], at: Size, level: Int) {
  require at < spectrum.size, tops.size == spectrum.size + 2 * ball.radius
  require every j in 0..tops.size { is_top(spectrum, ball, j - ball.radius, tops[j]) }
  require is_highest(tops, ball, at, level)
  claim is_baseline(spectrum, ball, at, level)
  claim i32.min_value() <= level <= spectrum[at]

  // The ball always fits with its top at the lowest possible reading, so the level is an i32.
  prove fits(spectrum, ball, at, i32.min_value())
}
