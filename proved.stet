// Rules that compare two calls.

import ./ball { Ball }
import ./model { drop_at, fits, is_baseline, reaches }
import ./plain

spec fn has_glow(glowing: [i32], spectrum: [i32], glow: Int) -> Bool {
  glowing.size == spectrum.size
    and every at in 0..spectrum.size { glowing[at] == spectrum[at] + glow }
}

pub proof fn constant_glow_leaves_peaks_unchanged(
  spectrum: [i32],
  glowing: [i32],
  glow: Int,
  ball: Ball,
) {
  require has_glow(glowing, spectrum, glow)
  claim plain.clean(glowing, ball).peaks == plain.clean(spectrum, ball).peaks

  spec before = plain.clean(spectrum, ball)
  spec after = plain.clean(glowing, ball)
  prove every at in 0..spectrum.size { after.baseline[at] == before.baseline[at] + glow } by {
    glow_lifts_reach(spectrum, glowing, glow, ball, at, before.baseline[at], after.baseline[at] + 1)
    glow_lifts_reach(
      glowing,
      spectrum,
      -glow,
      ball,
      at,
      after.baseline[at],
      before.baseline[at] + 1,
    )
  }
}

// A ball that reaches a level can be lifted along with the spectrum, and then lowered at will.
proof fn glow_lifts_reach(
  spectrum: [i32],
  glowing: [i32],
  glow: Int,
  ball: Ball,
  at: Int,
  level: Int,
  lifted: Int,
) {
  require has_glow(glowing, spectrum, glow), reaches(spectrum, ball, at, level)
  claim if lifted <= level + glow { reaches(glowing, ball, at, lifted) }

  prove every center in at - ball.radius..at + ball.radius + 1 {
    if lifted <= level + glow and fits(spectrum, ball, center, level + drop_at(ball, center, at)) {
      fits(glowing, ball, center, lifted + drop_at(ball, center, at))
    }
  }
}
