// Why the laws about bad pixels hold.

part of proved

proof fn marked_split_is_capped(
  spectrum: [i32],
  ball: Ball,
  bad_pixels: [Int],
  smooth: Cleaned,
  split: Cleaned,
) {
  spec bridged = bridged_of(spectrum, bad_pixels)

  require is_split(bridged.readings, ball, smooth), is_cleaned(spectrum, ball, bad_pixels, split)

  claim every at in bridged.start..bridged.end() {
    split.baseline[at] == min(smooth.baseline[at - bridged.start], spectrum[at])
  }

  claim every at in 0..spectrum.size {
    bad_pixels.has(at)
      or (bridged.start <= at < bridged.end()
        and split.peaks[at] == smooth.peaks[at - bridged.start])
  }
}

// `values` has an item for each wavelength, and `inner` for each of the bridged spectrum's.
proof fn closing_up_keeps_the_unmarked<T: Exact>(
  spectrum: [i32],
  bad_pixels: [Int],
  values: [T],
  inner: [T],
) {
  spec bridged = bridged_of(spectrum, bad_pixels)
  spec unmarked = range_list(0, spectrum.size).filter(at => not bad_pixels.has(at))

  require values.size == spectrum.size <= Size.max_items(), inner.size == bridged.readings.size
  require any at in 0..spectrum.size { not bad_pixels.has(at) }
  require every at in bridged.start..bridged.end() {
    bad_pixels.has(at) or identical(inner[at - bridged.start], values[at])
  }

  claim identical(closed_up(inner, bridged.is_marked), unmarked.map(at => values[at]))

  unmarked_are_inside(bad_pixels, bridged.start, bridged.is_marked, spectrum.size)
}

proof fn unmarked_are_inside(bad_pixels: [Int], start: Size, is_marked: [Bool], end: Size) {
  spec inner = unmarked_before(is_marked, (end - start).clamp(0, is_marked.size))

  require every at in 0..end {
    bad_pixels.has(at) == (not start <= at < start + is_marked.size or is_marked[at - start])
  }

  decreases end

  claim range_list(0, end).filter(at => not bad_pixels.has(at)) == inner.map(at => start + at)

  if end > 0 { unmarked_are_inside(bad_pixels, start, is_marked, end - 1) }
}

proof fn bridge_ignores_marked_readings(spectrum: [i32], changed: [i32], bad_pixels: [Int]) {
  spec bridged = bridged_of(spectrum, bad_pixels)

  require changed.size == spectrum.size <= Size.max_items()
  require any at in 0..spectrum.size { not bad_pixels.has(at) }
  require every at in 0..spectrum.size { bad_pixels.has(at) or changed[at] == spectrum[at] }

  claim bridged_of(changed, bad_pixels) == bridged
  claim not bad_pixels.has(bridged.start) and not bad_pixels.has(bridged.end() - 1)
}

proof fn marked_ends_only_shift_the_bridge(
  spectrum: [i32],
  longer: [i32],
  shift: Size,
  bad_pixels: [Int],
  more_bad_pixels: [Int],
) {
  spec bridged = bridged_of(spectrum, bad_pixels)
  spec moved = bridged_of(longer, more_bad_pixels)

  require longer.size <= Size.max_items(), any at in 0..spectrum.size { not bad_pixels.has(at) }
  require has_more_marked_ends(longer, more_bad_pixels, spectrum, bad_pixels, shift)

  claim moved.start == bridged.start + shift
  claim moved.readings == bridged.readings and moved.is_marked == bridged.is_marked

  (first, last) = (
    unmarked_on_right(bad_pixels, spectrum.size, 0),
    unmarked_on_left(bad_pixels, spectrum.size - 1),
  )
  prove first <= last
    and not more_bad_pixels.has(shift + first)
    and not more_bad_pixels.has(shift + last)
  prove every at in first..last + 1 {
    bridged_at(longer, more_bad_pixels, shift + at) == bridged_at(spectrum, bad_pixels, at)
  } by {
    (left, right) =
      (unmarked_on_left(bad_pixels, at), unmarked_on_right(bad_pixels, spectrum.size, at))
    prove unmarked_on_left(more_bad_pixels, shift + at) == shift + left
  }
}
