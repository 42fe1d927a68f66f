// What a baseline is, in terms of the ball alone, and why eroding and then dilating finds it.

import ../bridging/bridging_model { bridged_of }
import ./ball { Ball }
import ./cleaned { Cleaned }

// How far the ball's surface is below its top, at a wavelength that it covers.
pub spec fn drop_at(ball: Ball, center: Int, at: Int) -> Int {
  if (at - center).abs() <= ball.radius { ball.drops[(at - center).abs()] } else { 0 }
}

// The ball is on or beneath every reading that it covers. Beyond the ends, nothing is in its way.
pub spec fn fits(spectrum: [i32], ball: Ball, center: Int, top: Int) -> Bool {
  every at in 0..spectrum.size {
    if (at - center).abs() <= ball.radius { top - drop_at(ball, center, at) <= spectrum[at] }
  }
}

// The ball can be put beneath the spectrum so that its surface is at this level at this wavelength.
pub spec fn reaches(spectrum: [i32], ball: Ball, at: Int, level: Int) -> Bool {
  any center in at - ball.radius..at + ball.radius + 1 {
    fits(spectrum, ball, center, level + drop_at(ball, center, at))
  }
}

// The baseline is the highest level that the ball reaches.
pub spec fn is_baseline(spectrum: [i32], ball: Ball, at: Int, level: Int) -> Bool {
  reaches(spectrum, ball, at, level) and not reaches(spectrum, ball, at, level + 1)
}

// The readings are split at their baseline. This is what rolling the ball does, once any bad pixels
// have been bridged.
pub spec fn is_split(spectrum: [i32], ball: Ball, cleaned: Cleaned) -> Bool {
  cleaned.baseline.size == spectrum.size
    and cleaned.peaks.size == spectrum.size
    and every at in 0..spectrum.size {
      is_baseline(spectrum, ball, at, cleaned.baseline[at])
        and cleaned.baseline[at] + cleaned.peaks[at] == spectrum[at]
    }
}

// A call's baseline is the highest level that the ball reaches beneath the bridged spectrum,
// of those that aren't above the owner's own reading. Beyond its ends, the baseline is the nearest
// unmarked reading, or the owner's own if that's lower.
spec fn is_cleaned_at(spectrum: [i32], ball: Ball, bad_pixels: [Int], at: Int, level: Int) -> Bool {
  require 0 <= at < spectrum.size <= Size.max_items()

  bridged = bridged_of(spectrum, bad_pixels)
  if at < bridged.start { return level == min(spectrum[bridged.start], spectrum[at]) }
  if at >= bridged.end() {
    return level == min(spectrum[bridged.end() - 1], spectrum[at])
  }

  level <= spectrum[at]
    and reaches(bridged.readings, ball, at - bridged.start, level)
    and (level == spectrum[at]
      or not reaches(bridged.readings, ball, at - bridged.start, level + 1))
}

// The right result of cleaning, with any bad pixels or none.
pub spec fn is_cleaned(spectrum: [i32], ball: Ball, bad_pixels: [Int], cleaned: Cleaned) -> Bool {
  cleaned.baseline.size == spectrum.size
    and cleaned.peaks.size == spectrum.size
    and every at in 0..spectrum.size {
      is_cleaned_at(spectrum, ball, bad_pixels, at, cleaned.baseline[at])
        and cleaned.baseline[at] + cleaned.peaks[at] == spectrum[at]
    }
}

pub proof fn only_one_cleaning(
  spectrum: [i32],
  ball: Ball,
  bad_pixels: [Int],
  a: Cleaned,
  b: Cleaned,
) {
  require is_cleaned(spectrum, ball, bad_pixels, a), is_cleaned(spectrum, ball, bad_pixels, b)
  claim a == b
}

// The ball can't be pushed any higher at this center.
pub spec fn is_top(spectrum: [i32], ball: Ball, center: Int, top: Int) -> Bool {
  fits(spectrum, ball, center, top) and not fits(spectrum, ball, center, top + 1)
}

// `tops[0]` is for the center that is a radius before the first wavelength.
pub spec fn surface(tops: [Int], ball: Ball, center: Int, at: Int) -> Int {
  require 0 <= center + ball.radius < tops.size

  tops[center + ball.radius] - drop_at(ball, center, at)
}

pub spec fn is_highest(tops: [Int], ball: Ball, at: Size, level: Int) -> Bool {
  require at + 2 * ball.radius < tops.size

  (every c in at - ball.radius..at + ball.radius + 1 { surface(tops, ball, c, at) <= level })
    and (any c in at - ball.radius..at + ball.radius + 1 { surface(tops, ball, c, at) == level })
}

pub proof fn dilation_is_baseline(spectrum: [i32], ball: Ball, tops: [Int], at: Size, level: Int) {
  require at < spectrum.size, tops.size == spectrum.size + 2 * ball.radius
  require every j in 0..tops.size { is_top(spectrum, ball, j - ball.radius, tops[j]) }
  require is_highest(tops, ball, at, level)
  claim is_baseline(spectrum, ball, at, level)
  claim i32.min_value() <= level <= spectrum[at]

  // The ball always fits with its top at the lowest possible reading, so the level is an i32.
  prove fits(spectrum, ball, at, i32.min_value())
}
