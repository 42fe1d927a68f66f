// Why the laws about the ball hold.

part of proved

// Wherever the ball fits beneath a spectrum, it fits beneath that spectrum's baseline too.
proof fn ball_reaches_all_of_baseline(
  spectrum: [i32],
  ball: Ball,
  baseline: [i32],
  at: Size,
  level: Int,
) {
  require baseline.size == spectrum.size, at < spectrum.size
  require every i in 0..spectrum.size { is_baseline(spectrum, ball, i, baseline[i]) }
  require is_baseline(baseline, ball, at, level)
  claim level == baseline[at]

  prove every center in at - ball.radius..at + ball.radius + 1 {
    if fits(spectrum, ball, center, baseline[at] + drop_at(ball, center, at)) {
      fits(baseline, ball, center, baseline[at] + drop_at(ball, center, at))
    }
  }
}

// If every reading within a diameter rises by at least some amount, so does the baseline.
proof fn baseline_rises_with_near_readings(
  spectrum: [i32],
  changed: [i32],
  ball: Ball,
  at: Size,
  rise: Int,
  before: Int,
  after: Int,
) {
  require changed.size == spectrum.size
  require every near in 0..spectrum.size {
    if (near - at).abs() <= 2 * ball.radius { changed[near] >= spectrum[near] + rise }
  }

  require is_baseline(spectrum, ball, at, before), is_baseline(changed, ball, at, after)
  claim after >= before + rise
}
