// The package's laws: rules that compare two calls, and the harms of a false peak or a lost one.
// What one call returns is claimed in rollingball.stet. Each law holds of the plain versions too,
// since they give the same results.
//
// A law's `require` and `claim` lines are its promise. Any lines after those are its proof, and
// their lemmas are in proofs/.

import ./bridging/bridged { Bridged }
import ./bridging/bridging_model {
  bridged_at, bridged_of, on_line, unmarked_on_left, unmarked_on_right,
}
import ./cleaning/cleaning_model { drop_at, fits, is_baseline, is_cleaned, is_split, reaches }
import ./listing/listing_model {
  are_shifted, bends_of, closed_up, flat_top_has_one_summit, is_flat_top, is_listing, is_median,
  lines_are_in_order, no_peaks_make_no_lines, only_one_listing, raised_of, signal_of,
  start_only_shifts_listing, unmarked_before, wide_lines_are_some_of_all,
}
import ./rollingball { Ball, Cleaned, Listing, clean, list_lines }

part proofs/bad_pixels, proofs/baselines, proofs/glow

// The ball, with no bad pixels

// Cleaning a baseline again leaves no peaks.
pub proof fn baseline_has_no_peaks(spectrum: [i32], ball: Ball) {
  spec baseline = clean(spectrum, ball).baseline

  claim every at in 0..spectrum.size { clean(baseline, ball).peaks[at] == 0 } by {
    ball_reaches_all_of_baseline(spectrum, ball, baseline, at, clean(baseline, ball).baseline[at])
  }
}

pub proof fn ball_with_no_radius_leaves_no_peaks(spectrum: [i32], ball: Ball) {
  require ball.radius == 0
  claim every at in 0..spectrum.size { clean(spectrum, ball).peaks[at] == 0 }
}

// The first and last readings never have a peak.
pub proof fn ends_are_taken_for_glow(spectrum: [i32], ball: Ball) {
  require not spectrum.is_empty()
  claim clean(spectrum, ball).peaks[0] == 0
  claim clean(spectrum, ball).peaks[spectrum.size - 1] == 0

  // With its rim on an end, the ball covers no other reading.
  (last, rim) = (spectrum.size - 1, ball.drops[ball.radius])
  prove fits(spectrum, ball, -ball.radius, spectrum[0] + rim)
    and fits(spectrum, ball, last + ball.radius, spectrum[last] + rim)
}

// Take a line that's narrower than the ball, between two readings that are no brighter than
// `floor`. The ball can't poke more than its height into it, so the rest is left as a peak.
pub proof fn narrow_line_is_kept(spectrum: [i32], ball: Ball, left: Size, right: Size, floor: Int) {
  require right < spectrum.size, right - left <= 2 * ball.radius + 1
  require left < right, spectrum[left] <= floor, spectrum[right] <= floor
  claim every at in left + 1..right {
    clean(spectrum, ball).peaks[at] >= spectrum[at] - floor - ball.height
  }
}

// A dead or overexposed reading can't disturb a peak that's more than a diameter away.
pub proof fn far_readings_dont_matter(spectrum: [i32], changed: [i32], ball: Ball, at: Size) {
  require changed.size == spectrum.size, at < spectrum.size
  require every near in 0..spectrum.size {
    if (near - at).abs() <= 2 * ball.radius { changed[near] == spectrum[near] }
  }

  claim clean(changed, ball).peaks[at] == clean(spectrum, ball).peaks[at]

  (before, after) = (clean(spectrum, ball).baseline[at], clean(changed, ball).baseline[at])
  baseline_rises_with_near_readings(spectrum, changed, ball, at, 0, before, after)
  baseline_rises_with_near_readings(changed, spectrum, ball, at, 0, after, before)
}

// Glow

// `glowing` is `spectrum` with the same glow added to every reading.
spec fn has_glow(glowing: [i32], spectrum: [i32], glow: Int) -> Bool {
  glowing.size == spectrum.size
    and every at in 0..spectrum.size { glowing[at] == spectrum[at] + glow }
}

pub proof fn constant_glow_changes_nothing(
  spectrum: [i32],
  glowing: [i32],
  glow: Int,
  ball: Ball,
  threshold: Int?,
  least_width: Int,
  bad_pixels: [Int],
) {
  require has_glow(glowing, spectrum, glow)

  claim clean(glowing, ball, bad_pixels).peaks == clean(spectrum, ball, bad_pixels).peaks
  claim list_lines(glowing, ball, threshold, least_width, bad_pixels)
    == list_lines(spectrum, ball, threshold, least_width, bad_pixels)

  peaks_ignore_glow(spectrum, glowing, glow, ball, bad_pixels)
  lists_ignore_glow(spectrum, glowing, glow, ball, threshold, least_width, bad_pixels)
}

// A straight glow leaves no peak at an unmarked reading, however wrong any marked ones are, and
// even if those are at its ends. This is in terms of readings and peaks alone, so it would catch a
// mistake in the model of cleaning or of bridging.
pub proof fn straight_glow_has_no_peaks(
  spectrum: [i32],
  first: Int,
  slope: Int,
  ball: Ball,
  bad_pixels: [Int],
) {
  spec peaks = clean(spectrum, ball, bad_pixels).peaks

  require any at in 0..spectrum.size { not bad_pixels.has(at) }
  require every at in 0..spectrum.size { bad_pixels.has(at) or spectrum[at] == first + slope * at }

  claim every at in 0..spectrum.size { bad_pixels.has(at) or peaks[at] == 0 }

  ball_reaches_bridged_glow(spectrum, first, slope, ball, bad_pixels)
  split = clean(spectrum, ball, bad_pixels)
  reached_readings_have_no_peaks(spectrum, ball, bad_pixels, split)
}

// A straight glow leaves no line, with any bad pixels, and however low the threshold is.
pub proof fn straight_glow_has_no_lines(
  spectrum: [i32],
  first: Int,
  slope: Int,
  ball: Ball,
  threshold: Int?,
  least_width: Int,
  bad_pixels: [Int],
) {
  spec listing = list_lines(spectrum, ball, threshold, least_width, bad_pixels)

  require any at in 0..spectrum.size { not bad_pixels.has(at) }
  require every at in 0..spectrum.size { bad_pixels.has(at) or spectrum[at] == first + slope * at }

  claim listing.lines.size == 0

  bridged = bridged_of(spectrum, bad_pixels)
  smooth = clean(bridged.readings, ball)
  ball_reaches_bridged_glow(spectrum, first, slope, ball, bad_pixels)
  no_peaks_make_no_lines(bridged, smooth.peaks, threshold, least_width, listing)
}

// Lines

// No wavelength is in two lines, and each area is exactly the signal in its stretch, once any flat
// top is raised.
pub proof fn no_light_is_counted_twice_or_made_up(
  spectrum: [i32],
  ball: Ball,
  threshold: Int?,
  least_width: Int,
  bad_pixels: [Int],
) {
  spec bridged = bridged_of(spectrum, bad_pixels)
  spec start = bridged.start
  spec peaks = clean(bridged.readings, ball).peaks
  spec listing = list_lines(spectrum, ball, threshold, least_width, bad_pixels)
  spec lines = listing.lines
  spec signal = raised_of(bridged.readings, signal_of(peaks, listing.floor))

  claim every line in lines {
    0 <= start <= line.first <= line.position <= line.last < bridged.end() <= spectrum.size
  }

  claim every right in 0..lines.size {
    every left in 0..right { lines[left].last < lines[right].first }
  }

  claim every line in lines {
    line.area == signal[line.first - start..line.last - start + 1].sum()
  }

  lines_are_in_order(signal, listing.threshold, least_width, start, lines)
}

pub proof fn leaving_out_narrow_lines_changes_no_other(
  spectrum: [i32],
  ball: Ball,
  threshold: Int?,
  least_width: Int,
  bad_pixels: [Int],
) {
  spec all = list_lines(spectrum, ball, threshold, 0, bad_pixels)
  spec wide = list_lines(spectrum, ball, threshold, least_width, bad_pixels)

  claim wide.lines == all.lines.filter(line => line.width >= least_width)

  bridged = bridged_of(spectrum, bad_pixels)
  peaks = clean(bridged.readings, ball).peaks
  wide_lines_are_some_of_all(bridged, peaks, threshold, least_width, all, wide)
}

// No two lines have their positions on the same flat top.
pub proof fn flat_top_is_listed_at_most_once(
  spectrum: [i32],
  ball: Ball,
  threshold: Int?,
  least_width: Int,
  bad_pixels: [Int],
  first: Int,
  last: Int,
) {
  spec bridged = bridged_of(spectrum, bad_pixels)
  spec start = bridged.start
  spec listing = list_lines(spectrum, ball, threshold, least_width, bad_pixels)
  spec lines = listing.lines
  spec signal = signal_of(clean(bridged.readings, ball).peaks, listing.floor)

  require is_flat_top(bridged.readings, signal, first - start, last - start)

  claim every right in 0..lines.size {
    every left in 0..right { lines[left].position < first or lines[right].position > last }
  }

  lines_are_in_order(
    raised_of(bridged.readings, signal),
    listing.threshold,
    least_width,
    start,
    lines,
  )
  flat_top_has_one_summit(bridged.readings, signal, first - start, last - start)
}

// Bad pixels

// The ball rolls beneath the bridged spectrum. The baseline only leaves it for a marked reading
// that's lower still. Beyond its ends, the nearest unmarked reading takes the ball's place.
pub proof fn bad_pixels_clean_as_the_bridged_spectrum(
  spectrum: [i32],
  ball: Ball,
  bad_pixels: [Int],
) {
  spec bridged = bridged_of(spectrum, bad_pixels)
  spec start = bridged.start
  spec smooth = clean(bridged.readings, ball)
  spec split = clean(spectrum, ball, bad_pixels)

  claim every at in start..bridged.end() {
    split.baseline[at] == min(smooth.baseline[at - start], spectrum[at])
  }

  claim every at in 0..start { split.baseline[at] == min(spectrum[start], spectrum[at]) }
  claim every at in bridged.end()..spectrum.size {
    split.baseline[at] == min(spectrum[bridged.end() - 1], spectrum[at])
  }

  claim every at in 0..spectrum.size {
    if not bad_pixels.has(at) {
      start <= at < bridged.end()
        and split.baseline[at] == smooth.baseline[at - start]
        and split.peaks[at] == smooth.peaks[at - start]
    }
  }

  marked_split_is_capped(spectrum, ball, bad_pixels, smooth, split)
}

// However many pixels are marked, their bridges don't pull down the floor or the noise.
pub proof fn only_unmarked_readings_set_the_floor_and_noise(
  spectrum: [i32],
  ball: Ball,
  threshold: Int?,
  least_width: Int,
  bad_pixels: [Int],
  peaks: [u32],
) {
  spec unmarked = range_list(0, spectrum.size).filter(at => not bad_pixels.has(at))
  spec listing = list_lines(spectrum, ball, threshold, least_width, bad_pixels)

  require peaks == clean(spectrum, ball, bad_pixels).peaks
  require any at in 0..spectrum.size { not bad_pixels.has(at) }

  claim is_median(unmarked.map(at => Int(peaks[at])), listing.floor)
  claim is_median(bends_of(unmarked.map(at => spectrum[at])), listing.noise)

  bridged = bridged_of(spectrum, bad_pixels)
  smooth = clean(bridged.readings, ball).peaks
  bad_pixels_clean_as_the_bridged_spectrum(spectrum, ball, bad_pixels)
  closing_up_keeps_the_unmarked(spectrum, bad_pixels, spectrum, bridged.readings)
  closing_up_keeps_the_unmarked(spectrum, bad_pixels, peaks, smooth)
}

// What a marked pixel reads changes nothing in the list, and no baseline or peak elsewhere.
// `changed` differs from `spectrum` only where it's marked.
pub proof fn marked_readings_dont_matter(
  spectrum: [i32],
  changed: [i32],
  ball: Ball,
  threshold: Int?,
  least_width: Int,
  bad_pixels: [Int],
) {
  spec before = clean(spectrum, ball, bad_pixels)
  spec after = clean(changed, ball, bad_pixels)

  require changed.size == spectrum.size, any at in 0..spectrum.size { not bad_pixels.has(at) }
  require every at in 0..spectrum.size { bad_pixels.has(at) or changed[at] == spectrum[at] }

  claim list_lines(changed, ball, threshold, least_width, bad_pixels)
    == list_lines(spectrum, ball, threshold, least_width, bad_pixels)
  claim every at in 0..spectrum.size {
    if changed[at] == spectrum[at] {
      after.baseline[at] == before.baseline[at] and after.peaks[at] == before.peaks[at]
    }
  }

  bridge_ignores_marked_readings(spectrum, changed, bad_pixels)
  bad_pixels_clean_as_the_bridged_spectrum(spectrum, ball, bad_pixels)
}

// `longer` is `spectrum` with `shift` marked readings before it, and any number after it.
spec fn has_more_marked_ends(
  longer: [i32],
  more_bad_pixels: [Int],
  spectrum: [i32],
  bad_pixels: [Int],
  shift: Int,
) -> Bool {
  0 <= shift and shift + spectrum.size <= longer.size and every at in 0..longer.size {
    if shift <= at < shift + spectrum.size {
      longer[at] == spectrum[at - shift] and more_bad_pixels.has(at) == bad_pixels.has(at - shift)
    } else {
      more_bad_pixels.has(at)
    }
  }
}

pub proof fn marked_ends_only_shift_the_answers(
  spectrum: [i32],
  longer: [i32],
  shift: Size,
  ball: Ball,
  threshold: Int?,
  least_width: Int,
  bad_pixels: [Int],
  more_bad_pixels: [Int],
) {
  spec split = clean(spectrum, ball, bad_pixels)
  spec longer_split = clean(longer, ball, more_bad_pixels)
  spec listing = list_lines(spectrum, ball, threshold, least_width, bad_pixels)
  spec moved = list_lines(longer, ball, threshold, least_width, more_bad_pixels)

  require any at in 0..spectrum.size { not bad_pixels.has(at) }
  require has_more_marked_ends(longer, more_bad_pixels, spectrum, bad_pixels, shift)

  claim longer_split.baseline[shift..shift + spectrum.size] == split.baseline
  claim longer_split.peaks[shift..shift + spectrum.size] == split.peaks
  claim (moved.floor, moved.noise, moved.threshold)
    == (listing.floor, listing.noise, listing.threshold)
  claim are_shifted(listing.lines, moved.lines, shift)

  marked_ends_only_shift_the_bridge(spectrum, longer, shift, bad_pixels, more_bad_pixels)

  (bridged, moved_bridged) = (bridged_of(spectrum, bad_pixels), bridged_of(longer, more_bad_pixels))
  peaks = clean(bridged.readings, ball).peaks
  start_only_shifts_listing(bridged, moved_bridged, peaks, threshold, least_width, listing, moved)
}
