// Why a constant glow changes nothing, and a straight one leaves nothing.

part of proved

// A constant glow

proof fn peaks_ignore_glow(
  spectrum: [i32],
  glowing: [i32],
  glow: Int,
  ball: Ball,
  bad_pixels: [Int],
) {
  spec bridged = bridged_of(spectrum, bad_pixels).readings
  spec bridged_glowing = bridged_of(glowing, bad_pixels).readings

  require has_glow(glowing, spectrum, glow), spectrum.size <= Size.max_items()

  claim clean(bridged_glowing, ball).peaks == clean(bridged, ball).peaks
  claim clean(glowing, ball, bad_pixels).peaks == clean(spectrum, ball, bad_pixels).peaks

  bridge_rises_with_glow(spectrum, glowing, glow, bad_pixels)
  (smooth, smooth_glowing) = (clean(bridged, ball), clean(bridged_glowing, ball))
  baseline_rises_with_glow(bridged, bridged_glowing, glow, ball, smooth, smooth_glowing)
}

proof fn lists_ignore_glow(
  spectrum: [i32],
  glowing: [i32],
  glow: Int,
  ball: Ball,
  threshold: Int?,
  least_width: Int,
  bad_pixels: [Int],
) {
  spec before = list_lines(spectrum, ball, threshold, least_width, bad_pixels)
  spec after = list_lines(glowing, ball, threshold, least_width, bad_pixels)

  require has_glow(glowing, spectrum, glow), spectrum.size <= Size.max_items()

  claim after == before

  bridge_rises_with_glow(spectrum, glowing, glow, bad_pixels)
  peaks_ignore_glow(spectrum, glowing, glow, ball, bad_pixels)
  (bridged, bridged_glowing) = (bridged_of(spectrum, bad_pixels), bridged_of(glowing, bad_pixels))
  peaks = clean(bridged.readings, ball).peaks
  listing_ignores_glow(bridged, bridged_glowing, glow, peaks, threshold, least_width, before, after)
}

proof fn bridge_rises_with_glow(spectrum: [i32], glowing: [i32], glow: Int, bad_pixels: [Int]) {
  spec before = bridged_of(spectrum, bad_pixels)
  spec after = bridged_of(glowing, bad_pixels)

  require has_glow(glowing, spectrum, glow), spectrum.size <= Size.max_items()

  claim has_glow(after.readings, before.readings, glow)
  claim after.start == before.start and after.is_marked == before.is_marked

  prove every at in 0..spectrum.size {
    bridged_at(glowing, bad_pixels, at) == bridged_at(spectrum, bad_pixels, at) + glow
  }
}

proof fn baseline_rises_with_glow(
  spectrum: [i32],
  glowing: [i32],
  glow: Int,
  ball: Ball,
  before: Cleaned,
  after: Cleaned,
) {
  require has_glow(glowing, spectrum, glow)
  require is_split(spectrum, ball, before), is_split(glowing, ball, after)
  claim has_glow(after.baseline, before.baseline, glow) and after.peaks == before.peaks

  prove every at in 0..spectrum.size { after.baseline[at] == before.baseline[at] + glow } by {
    (low, high) = (before.baseline[at], after.baseline[at])

    // It rises by at least the glow.
    baseline_rises_with_near_readings(spectrum, glowing, ball, at, glow, low, high)

    // Seen from the other side, it rises by no more.
    baseline_rises_with_near_readings(glowing, spectrum, ball, at, -glow, high, low)
  }
}

proof fn listing_ignores_glow(
  bridged: Bridged,
  glowing: Bridged,
  glow: Int,
  peaks: [u32],
  threshold: Int?,
  least_width: Int,
  before: Listing,
  after: Listing,
) {
  spec signal = signal_of(peaks, after.floor)

  require has_glow(glowing.readings, bridged.readings, glow)
  require glowing.start == bridged.start, glowing.is_marked == bridged.is_marked
  require is_listing(bridged, peaks, threshold, least_width, before)
  require is_listing(glowing, peaks, threshold, least_width, after)

  claim after == before

  prove bends_of(closed_up(glowing.readings, glowing.is_marked))
    == bends_of(closed_up(bridged.readings, bridged.is_marked))

  prove raised_of(glowing.readings, signal) == raised_of(bridged.readings, signal) by {
    raising_ignores_glow(bridged.readings, glowing.readings, glow, signal)
  }

  // With the same peaks, bends and flat tops, the model allows only one answer.
  only_one_listing(bridged, peaks, threshold, least_width, before, after)
}

proof fn raising_ignores_glow(readings: [i32], glowing: [i32], glow: Int, signal: [u32]) {
  require has_glow(glowing, readings, glow), signal.size == readings.size
  claim raised_of(glowing, signal) == raised_of(readings, signal)
}

// A straight glow

// The ball reaches every reading.
spec fn is_followed(readings: [i32], ball: Ball) -> Bool {
  every at in 0..readings.size { reaches(readings, ball, at, readings[at]) }
}

proof fn reached_readings_have_no_peaks(
  spectrum: [i32],
  ball: Ball,
  bad_pixels: [Int],
  split: Cleaned,
) {
  spec bridged = bridged_of(spectrum, bad_pixels)

  require spectrum.size <= Size.max_items(), is_cleaned(spectrum, ball, bad_pixels, split)
  require is_followed(bridged.readings, ball)

  claim every at in 0..spectrum.size { bad_pixels.has(at) or split.peaks[at] == 0 }
}

proof fn ball_reaches_bridged_glow(
  spectrum: [i32],
  first: Int,
  slope: Int,
  ball: Ball,
  bad_pixels: [Int],
) {
  spec bridged = bridged_of(spectrum, bad_pixels)
  spec readings = bridged.readings

  require spectrum.size <= Size.max_items(), any at in 0..spectrum.size { not bad_pixels.has(at) }
  require every at in 0..spectrum.size { bad_pixels.has(at) or spectrum[at] == first + slope * at }

  claim is_followed(readings, ball)

  prove every i in 0..readings.size {
    readings[i] == first + slope * bridged.start + slope * i
  } by {
    bridge_follows_straight_glow(spectrum, first, slope, bad_pixels, i)
  }

  prove every i in 0..readings.size { reaches(readings, ball, i, readings[i]) } by {
    ball_reaches_straight_glow(readings, first + slope * bridged.start, slope, ball, i)
  }
}

proof fn bridge_follows_straight_glow(
  spectrum: [i32],
  first: Int,
  slope: Int,
  bad_pixels: [Int],
  i: Size,
) {
  spec bridged = bridged_of(spectrum, bad_pixels)

  require spectrum.size <= Size.max_items(), any at in 0..spectrum.size { not bad_pixels.has(at) }
  require every at in 0..spectrum.size { bad_pixels.has(at) or spectrum[at] == first + slope * at }
  require i < bridged.readings.size

  claim bridged.readings[i] == first + slope * bridged.start + slope * i

  at = bridged.start + i
  if bad_pixels.has(at) {
    (left, right) =
      (unmarked_on_left(bad_pixels, at), unmarked_on_right(bad_pixels, spectrum.size, at))
    line_follows_slope(spectrum[left], spectrum[right], slope, at - left, right - left)
  }
}

proof fn line_follows_slope(from: i32, to: i32, slope: Int, step: Int, steps: Int) {
  require 0 < step < steps, Int(to) - from == slope * steps
  claim on_line(from, to, step, steps) == from + slope * step
}

proof fn ball_reaches_straight_glow(spectrum: [i32], first: Int, slope: Int, ball: Ball, at: Size) {
  require at < spectrum.size, every i in 0..spectrum.size { spectrum[i] == first + slope * i }
  claim reaches(spectrum, ball, at, spectrum[at])

  touch = touch_on_slope(ball, slope, ball.radius)
  center = at - touch
  prove every other in 0..spectrum.size {
    if (other - center).abs() <= ball.radius {
      spectrum[at] + drop_at(ball, center, at) - drop_at(ball, center, other) <= spectrum[other]
    }
  }
}

spec fn on_slope(ball: Ball, slope: Int, distance: Int) -> Int {
  slope * distance + drop_at(ball, 0, distance)
}

// Where the ball touches a slope, of the distances from its first rim up to `last`.
spec fn touch_on_slope(ball: Ball, slope: Int, last: Int) -> Int {
  require last >= -ball.radius
  decreases last + ball.radius
  claim -ball.radius <= result <= last
  claim every distance in -ball.radius..last + 1 {
    on_slope(ball, slope, result) <= on_slope(ball, slope, distance)
  }

  if last == -ball.radius { return last }
  best = touch_on_slope(ball, slope, last - 1)
  if on_slope(ball, slope, last) < on_slope(ball, slope, best) { last } else { best }
}
