// Rules that compare two calls.

import ./ball { Ball }
import ./plain

spec fn has_glow(glowing: [i32], spectrum: [i32], glow: Int) -> Bool {
  glowing.size == spectrum.size
    and every at in 0..spectrum.size { glowing[at] == spectrum[at] + glow }
}

pub proof fn constant_glow_leaves_peaks_unchanged(
  spectrum: [i32],
  glowing: [i32],
  glow: Int,
  ball: Ball,
) {
  require has_glow(glowing, spectrum, glow)
  claim plain.clean(glowing, ball).peaks == plain.clean(spectrum, ball).peaks
}
