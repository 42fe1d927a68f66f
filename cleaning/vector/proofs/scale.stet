// Why readings and levels convert exactly.

part of scale

pub proof fn counts_make_level(scale: Scale, counts: Int) {
  spec level = counts * scale.unit()

  require 0 <= counts <= scale.ceiling

  claim scale.is_level(level) and scale.counts(level) == counts
}

proof fn reading_fits<T: Lane + Number>(spectrum: [i32], ball: Ball, scale: Scale, at: Int) {
  spec counts = spectrum[at] - scale.lowest

  require scale.holds<T>(spectrum, ball), 0 <= at < spectrum.size

  claim level_of<T>(spectrum[at], scale).value() == counts * scale.unit()
  claim level_of<T>(spectrum[at], scale)
      .plus(T.from_counts(ball.height).shifted_up(scale.shift()))
      .value()
    == (counts + ball.height) * scale.unit()

  shifts_up(T.from_counts(scale.counts_of(spectrum[at])), scale.shift())
}

proof fn level_has_counts<T: Lane + Number>(level: T, reading: i32, scale: Scale) {
  require has_room<T>(scale.ceiling, scale.shift()), scale.is_level(level.value())
  require scale.lowest + scale.counts(level.value()) <= reading
  claim counts_in(level, scale) == scale.counts(level.value())
}
