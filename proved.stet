// Rules that compare two calls, and the harms of a false peak or a lost one.

import ./bridging/bridged { Bridged }
import ./bridging/bridging_model {
  bridged_at, bridged_of, on_line, unmarked_on_left, unmarked_on_right,
}
import ./cleaning/cleaning_model { drop_at, fits, is_baseline, is_cleaned, is_split, reaches }
import ./listing/listing_model {
  are_shifted, bends_of, closed_up, flat_top_has_one_summit, is_flat_top, is_listing, is_median,
  lines_are_in_order, no_peaks_make_no_lines, only_one_listing, raised_of, signal_of,
  start_only_shifts_listing, unmarked_before, wide_lines_are_some_of_all,
}
import ./rollingball { Ball, Cleaned, Listing, clean, clean_plain, list_lines }

spec fn has_glow(glowing: [i32], spectrum: [i32], glow: Int) -> Bool {
  glowing.size == spectrum.size
    and every at in 0..spectrum.size { glowing[at] == spectrum[at] + glow }
}

pub proof fn constant_glow_leaves_peaks_unchanged(
  spectrum: [i32],
  glowing: [i32],
  glow: Int,
  ball: Ball,
) {
  require has_glow(glowing, spectrum, glow)
  claim clean(glowing, ball).peaks == clean(spectrum, ball).peaks
  claim clean_plain(glowing, ball).peaks == clean_plain(spectrum, ball).peaks

  baseline_rises_with_glow(
    spectrum,
    glowing,
    glow,
    ball,
    clean(spectrum, ball),
    clean(glowing, ball),
  )

  baseline_rises_with_glow(
    spectrum,
    glowing,
    glow,
    ball,
    clean_plain(spectrum, ball),
    clean_plain(glowing, ball),
  )
}

proof fn baseline_rises_with_glow(
  spectrum: [i32],
  glowing: [i32],
  glow: Int,
  ball: Ball,
  before: Cleaned,
  after: Cleaned,
) {
  require has_glow(glowing, spectrum, glow)
  require is_split(spectrum, ball, before), is_split(glowing, ball, after)
  claim has_glow(after.baseline, before.baseline, glow) and after.peaks == before.peaks

  prove every at in 0..spectrum.size { after.baseline[at] == before.baseline[at] + glow } by {
    (low, high) = (before.baseline[at], after.baseline[at])

    // It rises by at least the glow.
    baseline_rises_with_near_readings(spectrum, glowing, ball, at, glow, low, high)

    // Seen from the other side, it rises by no more.
    baseline_rises_with_near_readings(glowing, spectrum, ball, at, -glow, high, low)
  }
}

pub proof fn baseline_has_no_peaks(spectrum: [i32], ball: Ball) {
  spec baseline = clean(spectrum, ball).baseline

  claim every at in 0..spectrum.size { clean(baseline, ball).peaks[at] == 0 } by {
    ball_reaches_all_of_baseline(spectrum, ball, baseline, at, clean(baseline, ball).baseline[at])
  }
}

// Wherever the ball fits beneath a spectrum, it fits beneath that spectrum's baseline too.
proof fn ball_reaches_all_of_baseline(
  spectrum: [i32],
  ball: Ball,
  baseline: [i32],
  at: Size,
  level: Int,
) {
  require baseline.size == spectrum.size, at < spectrum.size
  require every i in 0..spectrum.size { is_baseline(spectrum, ball, i, baseline[i]) }
  require is_baseline(baseline, ball, at, level)
  claim level == baseline[at]

  prove every center in at - ball.radius..at + ball.radius + 1 {
    if fits(spectrum, ball, center, baseline[at] + drop_at(ball, center, at)) {
      fits(baseline, ball, center, baseline[at] + drop_at(ball, center, at))
    }
  }
}

// A dead or overexposed reading can't disturb a peak that's more than a diameter away.
pub proof fn far_readings_dont_matter(spectrum: [i32], changed: [i32], ball: Ball, at: Size) {
  require changed.size == spectrum.size, at < spectrum.size
  require every near in 0..spectrum.size {
    if (near - at).abs() <= 2 * ball.radius { changed[near] == spectrum[near] }
  }

  claim clean(changed, ball).peaks[at] == clean(spectrum, ball).peaks[at]

  (before, after) = (clean(spectrum, ball).baseline[at], clean(changed, ball).baseline[at])
  baseline_rises_with_near_readings(spectrum, changed, ball, at, 0, before, after)
  baseline_rises_with_near_readings(changed, spectrum, ball, at, 0, after, before)
}

// If every reading within a diameter rises by at least some amount, so does the baseline.
proof fn baseline_rises_with_near_readings(
  spectrum: [i32],
  changed: [i32],
  ball: Ball,
  at: Size,
  rise: Int,
  before: Int,
  after: Int,
) {
  require changed.size == spectrum.size
  require every near in 0..spectrum.size {
    if (near - at).abs() <= 2 * ball.radius { changed[near] >= spectrum[near] + rise }
  }

  require is_baseline(spectrum, ball, at, before), is_baseline(changed, ball, at, after)
  claim after >= before + rise
}

// The claims below are in terms of readings and peaks alone, so they would catch a mistake in the
// model.

pub proof fn straight_glow_has_no_peaks(spectrum: [i32], first: Int, slope: Int, ball: Ball) {
  require every at in 0..spectrum.size { spectrum[at] == first + slope * at }
  claim every at in 0..spectrum.size { clean(spectrum, ball).peaks[at] == 0 } by {
    ball_reaches_straight_glow(spectrum, first, slope, ball, at)
  }
}

proof fn ball_reaches_straight_glow(spectrum: [i32], first: Int, slope: Int, ball: Ball, at: Size) {
  require at < spectrum.size, every i in 0..spectrum.size { spectrum[i] == first + slope * i }
  claim reaches(spectrum, ball, at, spectrum[at])

  touch = touch_on_slope(ball, slope, ball.radius)
  center = at - touch
  prove every other in 0..spectrum.size {
    if (other - center).abs() <= ball.radius {
      spectrum[at] + drop_at(ball, center, at) - drop_at(ball, center, other) <= spectrum[other]
    }
  }
}

spec fn on_slope(ball: Ball, slope: Int, distance: Int) -> Int {
  slope * distance + drop_at(ball, 0, distance)
}

// Where the ball touches a slope, of the distances from its first rim up to `last`.
spec fn touch_on_slope(ball: Ball, slope: Int, last: Int) -> Int {
  require last >= -ball.radius
  decreases last + ball.radius
  claim -ball.radius <= result <= last
  claim every distance in -ball.radius..last + 1 {
    on_slope(ball, slope, result) <= on_slope(ball, slope, distance)
  }

  if last == -ball.radius { return last }
  best = touch_on_slope(ball, slope, last - 1)
  if on_slope(ball, slope, last) < on_slope(ball, slope, best) { last } else { best }
}

pub proof fn ball_with_no_radius_leaves_no_peaks(spectrum: [i32], ball: Ball) {
  require ball.radius == 0
  claim every at in 0..spectrum.size { clean(spectrum, ball).peaks[at] == 0 }
}

pub proof fn ends_are_taken_for_glow(spectrum: [i32], ball: Ball) {
  require not spectrum.is_empty()
  claim clean(spectrum, ball).peaks[0] == 0
  claim clean(spectrum, ball).peaks[spectrum.size - 1] == 0

  // With its rim on an end, the ball covers no other reading.
  (last, rim) = (spectrum.size - 1, ball.drops[ball.radius])
  prove fits(spectrum, ball, -ball.radius, spectrum[0] + rim)
    and fits(spectrum, ball, last + ball.radius, spectrum[last] + rim)
}

// Take a line that's narrower than the ball, between two readings that are no brighter than
// `floor`. The ball can't poke more than its height into it, so the rest is left as a peak.
pub proof fn narrow_line_is_kept(spectrum: [i32], ball: Ball, left: Size, right: Size, floor: Int) {
  require right < spectrum.size, right - left <= 2 * ball.radius + 1
  require left < right, spectrum[left] <= floor, spectrum[right] <= floor
  claim every at in left + 1..right {
    clean(spectrum, ball).peaks[at] >= spectrum[at] - floor - ball.height
  }
}

// The rest are about listing. Each holds of `list_lines_plain` too, which gives the same result.

// No wavelength is in two lines, and each area is exactly the signal in its stretch, once any flat
// top is raised.
pub proof fn no_light_is_counted_twice_or_made_up(
  spectrum: [i32],
  ball: Ball,
  threshold: Int?,
  least_width: Int,
  bad_pixels: [Int],
) {
  spec bridged = bridged_of(spectrum, bad_pixels)
  spec start = bridged.start
  spec peaks = clean(bridged.readings, ball).peaks
  spec listing = list_lines(spectrum, ball, threshold, least_width, bad_pixels)
  spec lines = listing.lines
  spec signal = raised_of(bridged.readings, signal_of(peaks, listing.floor))

  claim every line in lines {
    0 <= start <= line.first <= line.position <= line.last < bridged.end() <= spectrum.size
  }

  claim every right in 0..lines.size {
    every left in 0..right { lines[left].last < lines[right].first }
  }

  claim every line in lines {
    line.area == signal[line.first - start..line.last - start + 1].sum()
  }

  lines_are_in_order(signal, listing.threshold, least_width, start, lines)
}

// No two lines have their positions on the same flat top.
pub proof fn flat_top_is_listed_at_most_once(
  spectrum: [i32],
  ball: Ball,
  threshold: Int?,
  least_width: Int,
  bad_pixels: [Int],
  first: Int,
  last: Int,
) {
  spec bridged = bridged_of(spectrum, bad_pixels)
  spec start = bridged.start
  spec listing = list_lines(spectrum, ball, threshold, least_width, bad_pixels)
  spec lines = listing.lines
  spec signal = signal_of(clean(bridged.readings, ball).peaks, listing.floor)

  require is_flat_top(bridged.readings, signal, first - start, last - start)

  claim every right in 0..lines.size {
    every left in 0..right { lines[left].position < first or lines[right].position > last }
  } by {
    lines_are_in_order(
      raised_of(bridged.readings, signal),
      listing.threshold,
      least_width,
      start,
      lines,
    )
    (a, b) = (lines[left].position, lines[right].position)
    if first <= a and b <= last {
      flat_top_has_one_summit(
        bridged.readings,
        signal,
        first - start,
        last - start,
        a - start,
        b - start,
      )
    }
  }
}

pub proof fn leaving_out_narrow_lines_changes_no_other(
  spectrum: [i32],
  ball: Ball,
  threshold: Int?,
  least_width: Int,
  bad_pixels: [Int],
) {
  spec all = list_lines(spectrum, ball, threshold, 0, bad_pixels)
  spec wide = list_lines(spectrum, ball, threshold, least_width, bad_pixels)

  claim wide.lines == all.lines.filter(line => line.width >= least_width)

  bridged = bridged_of(spectrum, bad_pixels)
  peaks = clean(bridged.readings, ball).peaks
  wide_lines_are_some_of_all(bridged, peaks, threshold, least_width, all, wide)
}

// The rest are about bad pixels, and hold of the plain versions too.

// The ball rolls beneath the bridged spectrum. The baseline only leaves it for a marked reading
// that's lower still. Beyond its ends, the nearest unmarked reading takes the ball's place.
pub proof fn marks_clean_as_the_bridged_spectrum(spectrum: [i32], ball: Ball, bad_pixels: [Int]) {
  spec bridged = bridged_of(spectrum, bad_pixels)
  spec start = bridged.start
  spec smooth = clean(bridged.readings, ball)
  spec split = clean(spectrum, ball, bad_pixels)

  claim every at in start..bridged.end() {
    split.baseline[at] == min(smooth.baseline[at - start], spectrum[at])
  }

  claim every at in 0..start { split.baseline[at] == min(spectrum[start], spectrum[at]) }
  claim every at in bridged.end()..spectrum.size {
    split.baseline[at] == min(spectrum[bridged.end() - 1], spectrum[at])
  }

  claim every at in 0..spectrum.size {
    if not bad_pixels.has(at) {
      start <= at < bridged.end()
        and split.baseline[at] == smooth.baseline[at - start]
        and split.peaks[at] == smooth.peaks[at - start]
    }
  }

  marked_split_is_capped(spectrum, ball, bad_pixels, smooth, split)
}

proof fn marked_split_is_capped(
  spectrum: [i32],
  ball: Ball,
  bad_pixels: [Int],
  smooth: Cleaned,
  split: Cleaned,
) {
  spec bridged = bridged_of(spectrum, bad_pixels)

  require is_split(bridged.readings, ball, smooth), is_cleaned(spectrum, ball, bad_pixels, split)

  claim every at in bridged.start..bridged.end() {
    split.baseline[at] == min(smooth.baseline[at - bridged.start], spectrum[at])
  }

  claim every at in 0..spectrum.size {
    bad_pixels.has(at)
      or (bridged.start <= at < bridged.end()
        and split.peaks[at] == smooth.peaks[at - bridged.start])
  }
}

// However many pixels are marked, their bridges don't pull down the floor or the noise.
pub proof fn only_unmarked_readings_set_the_levels(
  spectrum: [i32],
  ball: Ball,
  threshold: Int?,
  least_width: Int,
  bad_pixels: [Int],
  peaks: [u32],
) {
  spec unmarked = range_list(0, spectrum.size).filter(at => not bad_pixels.has(at))
  spec listing = list_lines(spectrum, ball, threshold, least_width, bad_pixels)

  require peaks == clean(spectrum, ball, bad_pixels).peaks
  require any at in 0..spectrum.size { not bad_pixels.has(at) }

  claim is_median(unmarked.map(at => Int(peaks[at])), listing.floor)
  claim is_median(bends_of(unmarked.map(at => spectrum[at])), listing.noise)

  bridged = bridged_of(spectrum, bad_pixels)
  smooth = clean(bridged.readings, ball).peaks
  marks_clean_as_the_bridged_spectrum(spectrum, ball, bad_pixels)
  closing_up_keeps_the_unmarked(spectrum, bad_pixels, spectrum, bridged.readings)
  closing_up_keeps_the_unmarked(spectrum, bad_pixels, peaks, smooth)
}

// `values` has an item for each wavelength, and `inner` for each of the bridged spectrum's.
proof fn closing_up_keeps_the_unmarked<T: Exact>(
  spectrum: [i32],
  bad_pixels: [Int],
  values: [T],
  inner: [T],
) {
  spec bridged = bridged_of(spectrum, bad_pixels)
  spec unmarked = range_list(0, spectrum.size).filter(at => not bad_pixels.has(at))

  require values.size == spectrum.size <= Size.max_items(), inner.size == bridged.readings.size
  require any at in 0..spectrum.size { not bad_pixels.has(at) }
  require every at in bridged.start..bridged.end() {
    bad_pixels.has(at) or identical(inner[at - bridged.start], values[at])
  }

  claim identical(closed_up(inner, bridged.is_marked), unmarked.map(at => values[at]))

  unmarked_are_inside(bad_pixels, bridged.start, bridged.is_marked, spectrum.size)
}

proof fn unmarked_are_inside(bad_pixels: [Int], start: Size, is_marked: [Bool], end: Size) {
  spec inner = unmarked_before(is_marked, (end - start).clamp(0, is_marked.size))

  require every at in 0..end {
    bad_pixels.has(at) == (not start <= at < start + is_marked.size or is_marked[at - start])
  }

  decreases end

  claim range_list(0, end).filter(at => not bad_pixels.has(at)) == inner.map(at => start + at)

  if end > 0 { unmarked_are_inside(bad_pixels, start, is_marked, end - 1) }
}

// `changed` differs from `spectrum` only where it's marked.
pub proof fn marked_readings_dont_matter(
  spectrum: [i32],
  changed: [i32],
  ball: Ball,
  threshold: Int?,
  least_width: Int,
  bad_pixels: [Int],
) {
  spec before = clean(spectrum, ball, bad_pixels)
  spec after = clean(changed, ball, bad_pixels)

  require changed.size == spectrum.size, any at in 0..spectrum.size { not bad_pixels.has(at) }
  require every at in 0..spectrum.size { bad_pixels.has(at) or changed[at] == spectrum[at] }

  claim list_lines(changed, ball, threshold, least_width, bad_pixels)
    == list_lines(spectrum, ball, threshold, least_width, bad_pixels)
  claim every at in 0..spectrum.size {
    if changed[at] == spectrum[at] {
      after.baseline[at] == before.baseline[at] and after.peaks[at] == before.peaks[at]
    }
  }

  bridge_ignores_marked_readings(spectrum, changed, bad_pixels)
  marks_clean_as_the_bridged_spectrum(spectrum, ball, bad_pixels)
  marks_clean_as_the_bridged_spectrum(changed, ball, bad_pixels)
}

proof fn bridge_ignores_marked_readings(spectrum: [i32], changed: [i32], bad_pixels: [Int]) {
  spec bridged = bridged_of(spectrum, bad_pixels)

  require changed.size == spectrum.size <= Size.max_items()
  require any at in 0..spectrum.size { not bad_pixels.has(at) }
  require every at in 0..spectrum.size { bad_pixels.has(at) or changed[at] == spectrum[at] }

  claim bridged_of(changed, bad_pixels) == bridged
  claim not bad_pixels.has(bridged.start) and not bad_pixels.has(bridged.end() - 1)
}

pub proof fn constant_glow_changes_nothing_with_marks(
  spectrum: [i32],
  glowing: [i32],
  glow: Int,
  ball: Ball,
  threshold: Int?,
  least_width: Int,
  bad_pixels: [Int],
) {
  spec bridged = bridged_of(spectrum, bad_pixels)
  spec bridged_glowing = bridged_of(glowing, bad_pixels)

  require has_glow(glowing, spectrum, glow)

  claim clean(glowing, ball, bad_pixels).peaks == clean(spectrum, ball, bad_pixels).peaks
  claim list_lines(glowing, ball, threshold, least_width, bad_pixels)
    == list_lines(spectrum, ball, threshold, least_width, bad_pixels)

  bridge_rises_with_glow(spectrum, glowing, glow, bad_pixels)
  (smooth, smooth_glowing) = (clean(bridged.readings, ball), clean(bridged_glowing.readings, ball))
  baseline_rises_with_glow(
    bridged.readings, bridged_glowing.readings, glow, ball, smooth, smooth_glowing,
  )

  (before, after) = (clean(spectrum, ball, bad_pixels), clean(glowing, ball, bad_pixels))
  marked_peaks_ignore_glow(
    spectrum, glowing, glow, ball, bad_pixels, smooth, smooth_glowing, before, after,
  )
  listing_ignores_glow(
    bridged,
    bridged_glowing,
    glow,
    smooth.peaks,
    threshold,
    least_width,
    list_lines(spectrum, ball, threshold, least_width, bad_pixels),
    list_lines(glowing, ball, threshold, least_width, bad_pixels),
  )
}

proof fn marked_peaks_ignore_glow(
  spectrum: [i32],
  glowing: [i32],
  glow: Int,
  ball: Ball,
  bad_pixels: [Int],
  smooth: Cleaned,
  smooth_glowing: Cleaned,
  before: Cleaned,
  after: Cleaned,
) {
  require has_glow(glowing, spectrum, glow), spectrum.size <= Size.max_items()
  require is_split(bridged_of(spectrum, bad_pixels).readings, ball, smooth)
  require is_split(bridged_of(glowing, bad_pixels).readings, ball, smooth_glowing)
  require has_glow(smooth_glowing.baseline, smooth.baseline, glow)
  require is_cleaned(spectrum, ball, bad_pixels, before),
    is_cleaned(glowing, ball, bad_pixels, after)
  claim after.peaks == before.peaks

  bridge_rises_with_glow(spectrum, glowing, glow, bad_pixels)
}

proof fn listing_ignores_glow(
  bridged: Bridged,
  glowing: Bridged,
  glow: Int,
  peaks: [u32],
  threshold: Int?,
  least_width: Int,
  before: Listing,
  after: Listing,
) {
  spec signal = signal_of(peaks, after.floor)

  require has_glow(glowing.readings, bridged.readings, glow)
  require glowing.start == bridged.start, glowing.is_marked == bridged.is_marked
  require is_listing(bridged, peaks, threshold, least_width, before)
  require is_listing(glowing, peaks, threshold, least_width, after)

  claim after == before

  prove bends_of(closed_up(glowing.readings, glowing.is_marked))
    == bends_of(closed_up(bridged.readings, bridged.is_marked))

  prove raised_of(glowing.readings, signal) == raised_of(bridged.readings, signal) by {
    raising_ignores_glow(bridged.readings, glowing.readings, glow, signal)
  }

  // With the same peaks, bends and flat tops, the model allows only one answer.
  only_one_listing(bridged, peaks, threshold, least_width, before, after)
}

proof fn raising_ignores_glow(readings: [i32], glowing: [i32], glow: Int, signal: [u32]) {
  require has_glow(glowing, readings, glow), signal.size == readings.size
  claim raised_of(glowing, signal) == raised_of(readings, signal)
}

proof fn bridge_rises_with_glow(spectrum: [i32], glowing: [i32], glow: Int, bad_pixels: [Int]) {
  spec before = bridged_of(spectrum, bad_pixels)
  spec after = bridged_of(glowing, bad_pixels)

  require has_glow(glowing, spectrum, glow), spectrum.size <= Size.max_items()

  claim has_glow(after.readings, before.readings, glow)
  claim after.start == before.start and after.is_marked == before.is_marked

  prove every at in 0..spectrum.size {
    bridged_at(glowing, bad_pixels, at) == bridged_at(spectrum, bad_pixels, at) + glow
  }
}

// However wrong the marked pixels of a straight glow are, and even at its ends, they leave no false
// peak beside them. This is in terms of readings and peaks alone, so it would catch a mistake in
// the model of bridging.
pub proof fn bad_pixels_leave_no_false_peaks(
  spectrum: [i32],
  first: Int,
  slope: Int,
  ball: Ball,
  bad_pixels: [Int],
) {
  spec peaks = clean(spectrum, ball, bad_pixels).peaks

  require any at in 0..spectrum.size { not bad_pixels.has(at) }
  require every at in 0..spectrum.size { bad_pixels.has(at) or spectrum[at] == first + slope * at }

  claim every at in 0..spectrum.size { bad_pixels.has(at) or peaks[at] == 0 }

  ball_reaches_bridged_glow(spectrum, first, slope, ball, bad_pixels)
  split = clean(spectrum, ball, bad_pixels)
  reached_readings_have_no_peaks(spectrum, ball, bad_pixels, split)
}

// Nor do they leave a line, however low the threshold is.
pub proof fn bad_pixels_leave_no_false_lines(
  spectrum: [i32],
  first: Int,
  slope: Int,
  ball: Ball,
  threshold: Int?,
  least_width: Int,
  bad_pixels: [Int],
) {
  spec listing = list_lines(spectrum, ball, threshold, least_width, bad_pixels)

  require any at in 0..spectrum.size { not bad_pixels.has(at) }
  require every at in 0..spectrum.size { bad_pixels.has(at) or spectrum[at] == first + slope * at }

  claim listing.lines.size == 0

  bridged = bridged_of(spectrum, bad_pixels)
  smooth = clean(bridged.readings, ball)
  ball_reaches_bridged_glow(spectrum, first, slope, ball, bad_pixels)
  no_peaks_make_no_lines(bridged, smooth.peaks, threshold, least_width, listing)
}

// The ball reaches every reading.
spec fn is_followed(readings: [i32], ball: Ball) -> Bool {
  every at in 0..readings.size { reaches(readings, ball, at, readings[at]) }
}

proof fn reached_readings_have_no_peaks(
  spectrum: [i32],
  ball: Ball,
  bad_pixels: [Int],
  split: Cleaned,
) {
  spec bridged = bridged_of(spectrum, bad_pixels)

  require spectrum.size <= Size.max_items(), is_cleaned(spectrum, ball, bad_pixels, split)
  require is_followed(bridged.readings, ball)

  claim every at in 0..spectrum.size { bad_pixels.has(at) or split.peaks[at] == 0 }
}

proof fn ball_reaches_bridged_glow(
  spectrum: [i32],
  first: Int,
  slope: Int,
  ball: Ball,
  bad_pixels: [Int],
) {
  spec bridged = bridged_of(spectrum, bad_pixels)
  spec readings = bridged.readings

  require spectrum.size <= Size.max_items(), any at in 0..spectrum.size { not bad_pixels.has(at) }
  require every at in 0..spectrum.size { bad_pixels.has(at) or spectrum[at] == first + slope * at }

  claim is_followed(readings, ball)

  prove every i in 0..readings.size {
    readings[i] == first + slope * bridged.start + slope * i
  } by {
    bridge_follows_straight_glow(spectrum, first, slope, bad_pixels, i)
  }

  prove every i in 0..readings.size { reaches(readings, ball, i, readings[i]) } by {
    ball_reaches_straight_glow(readings, first + slope * bridged.start, slope, ball, i)
  }
}

proof fn bridge_follows_straight_glow(
  spectrum: [i32],
  first: Int,
  slope: Int,
  bad_pixels: [Int],
  i: Size,
) {
  spec bridged = bridged_of(spectrum, bad_pixels)

  require spectrum.size <= Size.max_items(), any at in 0..spectrum.size { not bad_pixels.has(at) }
  require every at in 0..spectrum.size { bad_pixels.has(at) or spectrum[at] == first + slope * at }
  require i < bridged.readings.size

  claim bridged.readings[i] == first + slope * bridged.start + slope * i

  at = bridged.start + i
  if bad_pixels.has(at) {
    (left, right) =
      (unmarked_on_left(bad_pixels, at), unmarked_on_right(bad_pixels, spectrum.size, at))
    line_follows_slope(spectrum[left], spectrum[right], slope, at - left, right - left)
  }
}

proof fn line_follows_slope(from: i32, to: i32, slope: Int, step: Int, steps: Int) {
  require 0 < step < steps, Int(to) - from == slope * steps
  claim on_line(from, to, step, steps) == from + slope * step
}

// `longer` is `spectrum` with `shift` marked readings before it, and any number after it.
spec fn has_more_marked_ends(
  longer: [i32],
  more_bad_pixels: [Int],
  spectrum: [i32],
  bad_pixels: [Int],
  shift: Int,
) -> Bool {
  0 <= shift and shift + spectrum.size <= longer.size and every at in 0..longer.size {
    if shift <= at < shift + spectrum.size {
      longer[at] == spectrum[at - shift] and more_bad_pixels.has(at) == bad_pixels.has(at - shift)
    } else {
      more_bad_pixels.has(at)
    }
  }
}

pub proof fn marked_ends_only_shift_the_answers(
  spectrum: [i32],
  longer: [i32],
  shift: Size,
  ball: Ball,
  threshold: Int?,
  least_width: Int,
  bad_pixels: [Int],
  more_bad_pixels: [Int],
) {
  spec split = clean(spectrum, ball, bad_pixels)
  spec longer_split = clean(longer, ball, more_bad_pixels)
  spec listing = list_lines(spectrum, ball, threshold, least_width, bad_pixels)
  spec moved = list_lines(longer, ball, threshold, least_width, more_bad_pixels)

  require any at in 0..spectrum.size { not bad_pixels.has(at) }
  require has_more_marked_ends(longer, more_bad_pixels, spectrum, bad_pixels, shift)

  claim longer_split.baseline[shift..shift + spectrum.size] == split.baseline
  claim longer_split.peaks[shift..shift + spectrum.size] == split.peaks
  claim (moved.floor, moved.noise, moved.threshold)
    == (listing.floor, listing.noise, listing.threshold)
  claim are_shifted(listing.lines, moved.lines, shift)

  marked_ends_only_shift_the_bridge(spectrum, longer, shift, bad_pixels, more_bad_pixels)
  marked_ends_only_shift_the_split(
    spectrum, longer, shift, ball, bad_pixels, more_bad_pixels, split, longer_split,
  )

  (bridged, moved_bridged) = (bridged_of(spectrum, bad_pixels), bridged_of(longer, more_bad_pixels))
  peaks = clean(bridged.readings, ball).peaks
  start_only_shifts_listing(bridged, moved_bridged, peaks, threshold, least_width, listing, moved)
}

proof fn marked_ends_only_shift_the_split(
  spectrum: [i32],
  longer: [i32],
  shift: Size,
  ball: Ball,
  bad_pixels: [Int],
  more_bad_pixels: [Int],
  split: Cleaned,
  moved: Cleaned,
) {
  require longer.size <= Size.max_items(), any at in 0..spectrum.size { not bad_pixels.has(at) }
  require has_more_marked_ends(longer, more_bad_pixels, spectrum, bad_pixels, shift)
  require is_cleaned(spectrum, ball, bad_pixels, split),
    is_cleaned(longer, ball, more_bad_pixels, moved)
  claim moved.baseline[shift..shift + spectrum.size] == split.baseline
  claim moved.peaks[shift..shift + spectrum.size] == split.peaks

  marked_ends_only_shift_the_bridge(spectrum, longer, shift, bad_pixels, more_bad_pixels)
}

proof fn marked_ends_only_shift_the_bridge(
  spectrum: [i32],
  longer: [i32],
  shift: Size,
  bad_pixels: [Int],
  more_bad_pixels: [Int],
) {
  spec bridged = bridged_of(spectrum, bad_pixels)
  spec moved = bridged_of(longer, more_bad_pixels)

  require longer.size <= Size.max_items(), any at in 0..spectrum.size { not bad_pixels.has(at) }
  require has_more_marked_ends(longer, more_bad_pixels, spectrum, bad_pixels, shift)

  claim moved.start == bridged.start + shift
  claim moved.readings == bridged.readings and moved.is_marked == bridged.is_marked

  (first, last) = (
    unmarked_on_right(bad_pixels, spectrum.size, 0),
    unmarked_on_left(bad_pixels, spectrum.size - 1),
  )
  prove first <= last
    and not more_bad_pixels.has(shift + first)
    and not more_bad_pixels.has(shift + last)
  prove every at in first..last + 1 {
    bridged_at(longer, more_bad_pixels, shift + at) == bridged_at(spectrum, bad_pixels, at)
  } by {
    (left, right) =
      (unmarked_on_left(bad_pixels, at), unmarked_on_right(bad_pixels, spectrum.size, at))
    prove unmarked_on_left(more_bad_pixels, shift + at) == shift + left
  }
}
