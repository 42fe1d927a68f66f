// Why the peaks that cleaning gives are as listing needs them. Only proofs use this.

import ../cleaning/ball { Ball }
import ../cleaning/cleaned { Cleaned }
import ../cleaning/cleaning_model { drop_at, fits, is_split }
import ./listing_model { has_dark_ends, has_short_stretches, is_lit }

// Wherever the ball is pushed up it touches a reading, which then has no peak.
pub proof fn peaks_can_be_listed(spectrum: [i32], ball: Ball, cleaned: Cleaned) {
  require is_split(spectrum, ball, cleaned)
  claim has_dark_ends(cleaned.peaks) and has_short_stretches(cleaned.peaks)

  if spectrum.size > 0 {
    touch_has_no_peak(spectrum, ball, cleaned, -ball.radius)
    touch_has_no_peak(spectrum, ball, cleaned, spectrum.size - 1 + ball.radius)
  }

  prove every first in 0..spectrum.size {
    every last in first..spectrum.size {
      if is_lit(cleaned.peaks, first, last) { last - first < 2 * ball.radius }
    }
  } by {
    touch_has_no_peak(spectrum, ball, cleaned, first + ball.radius)
  }
}

proof fn touch_has_no_peak(spectrum: [i32], ball: Ball, cleaned: Cleaned, center: Int) {
  spec first = max(center - ball.radius, 0)
  spec last = min(center + ball.radius, spectrum.size - 1)

  require is_split(spectrum, ball, cleaned), first <= last

  claim any at in first..last + 1 { cleaned.peaks[at] == 0 }

  touch = touch_of(spectrum, ball, center, first, last)
  prove fits(spectrum, ball, center, spectrum[touch] + drop_at(ball, center, touch))
}

// Which of the readings in `first..=last` the ball touches first, as it's pushed up.
spec fn touch_of(spectrum: [i32], ball: Ball, center: Int, first: Int, last: Int) -> Int {
  require 0 <= first <= last < spectrum.size
  decreases last - first
  claim first <= result <= last
  claim every at in first..last + 1 {
    spectrum[result] + drop_at(ball, center, result) <= spectrum[at] + drop_at(ball, center, at)
  }

  if last == first { return last }
  best = touch_of(spectrum, ball, center, first, last - 1)
  is_lower =
    spectrum[last] + drop_at(ball, center, last) < spectrum[best] + drop_at(ball, center, best)
  if is_lower { last } else { best }
}
