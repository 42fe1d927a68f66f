// A mineral line. Positions count from 0. The signal at a wavelength is its peak less the floor, or
// 0 if that's negative. Along a saturated line's flat top, it's raised to its highest there.
pub data Line {
  position: Int,  // The middle of its summit, or the left of two middles.
  height: Int,    // The signal there.
  first: Int,     // Where its stretch starts.
  last: Int,      // The last position in its stretch.
  area: Int,      // The sum of the signal over its stretch.
  width: Int,     // How many wavelengths of its stretch have at least half its height.
  center: Int,    // Their mean position, weighted by signal, in hundredths.
}

// A spectrum's lines, and the three figures, in counts, that they were picked by.
pub data Listing {
  lines: List<Line>,  // From left to right.
  floor: Int,         // The median of the peaks at unmarked wavelengths.
  noise: Int,         // The median of |left - 2 * reading + right|, of the unmarked readings.
  threshold: Int,     // The one that was given, or else 3 * noise + 3.
}
