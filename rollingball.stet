// Removes the background glow from a spectrum, by rolling a ball beneath it, and lists the mineral
// lines that are left.

pub module

must not panic

import ./bridging/bridging_model { bridged_of }
import ./bridging/fast_bridging
import ./bridging/plain_bridging
import ./cleaning/ball as shape
import ./cleaning/cleaned
import ./cleaning/cleaning_model { is_cleaned, only_one_cleaning }
import ./cleaning/fast_cleaning
import ./cleaning/plain_cleaning
import ./listing/fast_listing
import ./listing/listable_peaks { peaks_can_be_listed }
import ./listing/listing
import ./listing/listing_model { is_listing, only_one_listing }
import ./listing/plain_listing

pub type Ball = shape.Ball
pub type Cleaned = cleaned.Cleaned
pub type Line = listing.Line
pub type Listing = listing.Listing

// Splits a spectrum, whose readings are at evenly spaced wavelengths, into its baseline and the
// peaks above it. The baseline is the highest that the ball's surface gets as it rolls beneath the
// readings, in from beyond one end and out past the other.
//
// `bad_pixels` are positions, in any order. The ball rolls beneath a straight bridge across them,
// so what they read disturbs no other wavelength. Where one reads less than the ball reaches, the
// baseline is that reading. It rolls only from the first unmarked reading to the last, and beyond
// those the baseline is level.
pub fn clean(spectrum: [i32], ball: Ball, bad_pixels: [Int] = []) -> Cleaned {
  claim result == clean_plain(spectrum, ball, bad_pixels)
  claim never panics
  claim terminates
  claim result.baseline.size == spectrum.size and result.peaks.size == spectrum.size
  claim every at in 0..spectrum.size { result.baseline[at] <= spectrum[at] }
  claim every at in 0..spectrum.size { result.baseline[at] + result.peaks[at] == spectrum[at] }
  claim is_cleaned(spectrum, ball, bad_pixels, result)

  split = fast_cleaning.clean(spectrum, ball, bad_pixels)

  // Each version is proved against the model, which allows only one answer.
  proof {
    only_one_cleaning(spectrum, ball, bad_pixels, split, clean_plain(spectrum, ball, bad_pixels))
  }

  split
}

// Gives the same result as `clean`, one wavelength at a time. It's much slower, and is here so that
// the two can be compared.
pub fn clean_plain(spectrum: [i32], ball: Ball, bad_pixels: [Int] = []) -> Cleaned {
  claim never panics
  claim terminates
  claim result.baseline.size == spectrum.size and result.peaks.size == spectrum.size
  claim every at in 0..spectrum.size { result.baseline[at] <= spectrum[at] }
  claim every at in 0..spectrum.size { result.baseline[at] + result.peaks[at] == spectrum[at] }
  claim is_cleaned(spectrum, ball, bad_pixels, result)

  plain_cleaning.clean(spectrum, ball, bad_pixels)
}

// Cleans a spectrum, and lists its mineral lines from left to right. A summit is a line if it's at
// least `threshold` counts above the floor, and the signal falls that far below it on the way to
// any taller one. With no threshold, the noise sets it. Lines narrower than `least_width` are left
// out. The signal is leveled along the flat top of a line that saturates the sensor.
//
// With `bad_pixels`, the lines are those of the spectrum that has a straight bridge across them,
// but only the unmarked readings set the floor and the noise. No line reaches into a marked end.
pub fn list_lines(
  spectrum: [i32],
  ball: Ball,
  threshold: Int? = none,
  least_width: Int = 1,
  bad_pixels: [Int] = [],
) -> Listing {
  claim result == list_lines_plain(spectrum, ball, threshold, least_width, bad_pixels)
  claim never panics
  claim terminates
  claim {
    bridged = bridged_of(spectrum, bad_pixels)
    is_listing(bridged, clean(bridged.readings, ball).peaks, threshold, least_width, result)
  }

  bridged = fast_bridging.bridge(spectrum, bad_pixels)
  split = clean(bridged.readings, ball)
  proof peaks_can_be_listed(bridged.readings, ball, split)
  found = fast_listing.list(bridged, split.peaks, threshold, least_width)

  // As with cleaning, the model allows only one answer.
  spec plainly = list_lines_plain(spectrum, ball, threshold, least_width, bad_pixels)
  proof only_one_listing(bridged, split.peaks, threshold, least_width, found, plainly)
  found
}

// Gives the same result as `list_lines`, one wavelength at a time. It's much slower, and is here so
// that the two can be compared.
pub fn list_lines_plain(
  spectrum: [i32],
  ball: Ball,
  threshold: Int? = none,
  least_width: Int = 1,
  bad_pixels: [Int] = [],
) -> Listing {
  claim never panics
  claim terminates
  claim {
    bridged = bridged_of(spectrum, bad_pixels)
    is_listing(bridged, clean_plain(bridged.readings, ball).peaks, threshold, least_width, result)
  }

  bridged = plain_bridging.bridge(spectrum, bad_pixels)
  split = clean_plain(bridged.readings, ball)
  proof peaks_can_be_listed(bridged.readings, ball, split)
  plain_listing.list(bridged, split.peaks, threshold, least_width)
}
