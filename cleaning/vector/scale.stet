// Turns readings into the levels that the vector code works on, and levels back into a result.

import ../ball { Ball }
import ../cleaned { Cleaned }
import ./contacts { block }
import ./lane { Lane, Shift, shifts_up }
import ./outline { FractionBits, has_room, tag_bits }

part proofs/scale

// A level is a reading less `lowest`, shifted up to make room for a fraction and a tag. `ceiling`
// is in counts, and no level is above it.
pub data Scale { lowest: i32, ceiling: Size, bits: FractionBits }

pub fn Scale.shift(self) -> Shift { @bits + tag_bits }

// Lanes of this type have room for every level, and for the ball's tables.
pub spec fn Scale.suits<T: Lane + Number>(self, ball: Ball) -> Bool {
  @bits <= outline.sharp_bits(ball)
    and ball.height <= @ceiling
    and has_room<T>(@ceiling, @shift())
    and has_room<T>(ball.height, @shift())
}

// The level of one count.
pub spec fn Scale.unit(self) -> Int {
  claim result >= 1 << tag_bits

  1 << @shift()
}

// A level's whole counts.
pub spec fn Scale.counts(self, level: Int) -> Int {
  opaque

  level / @unit()
}

// A level is a whole number of counts, up to the ceiling.
pub spec fn Scale.is_level(self, level: Int) -> Bool {
  opaque

  claim if result { 0 <= level <= @ceiling * @unit() }

  level == @counts(level) * @unit()
    and 0 <= @counts(level) <= @ceiling
    and 0 <= level <= @ceiling * @unit()
}

pub spec fn Scale.are_levels<T: Lane + Number>(self, levels: [T]) -> Bool {
  every at in 0..levels.size { @is_level(levels[at].value()) }
}

pub fn Scale.top_level<T: Lane + Number>(self) -> T {
  proved require has_room<T>(@ceiling, @shift())
  claim result.value() == @ceiling * @unit() < T.out_of_reach().value()

  T.from_int(@ceiling).shifted_up(@shift())
}

// The difference between two readings is a u32, even if it isn't an i32.
inline fn Scale.counts_of(self, reading: i32) -> u32 {
  claim reading < @lowest or result == reading - @lowest

  u32.wrap(reading -% @lowest)
}

inline fn Scale.reading_of(self, counts: u32) -> i32 {
  claim @lowest + counts > i32.max_value() or result == @lowest + counts

  @lowest +% i32.wrap(counts)
}

// Every reading is from `lowest` to `lowest + span`.
pub spec fn is_within(spectrum: [i32], lowest: Int, span: Int) -> Bool {
  lowest + span <= i32.max_value()
    and every at in 0..spectrum.size { lowest <= spectrum[at] <= lowest + span }
}

// Returns the lowest reading and the highest.
pub simd fn extremes(spectrum: [i32]) -> (i32, i32) {
  require not spectrum.is_empty()
  claim never panics
  claim is_within(spectrum, result.0, result.1 - result.0)

  var lows = [spectrum[0]; block], highs = [spectrum[0]; block]
  for b in 0..spectrum.size / block {
    invariant every at in 0..block * b { lows[at % block] <= spectrum[at] <= highs[at % block] }

    for k in 0..block { lows[k] = min(lows[k], spectrum[block * b + k]) }
    for k in 0..block { highs[k] = max(highs[k], spectrum[block * b + k]) }
  }

  var lowest = spectrum[0], highest = spectrum[0]
  for k in 0..block { lowest = min(lowest, lows[k]) }
  for k in 0..block { highest = max(highest, highs[k]) }
  for reading in spectrum[spectrum.size.round_down(block)..] {
    (lowest, highest) = (min(lowest, reading), max(highest, reading))
  }

  (lowest, highest)
}

// The counts above the lowest reading at a wavelength, which may be beyond either end.
pub spec fn padded_counts(spectrum: [i32], ball: Ball, lowest: Int, at: Int) -> Int {
  if spectrum.size == 0 { return 0 }
  nearest = at.clamp(0, spectrum.size - 1)
  spectrum[nearest] - lowest + if nearest == at { 0 } else { ball.height }
}

// The ceiling is twice the ball's height above the highest reading.
pub spec fn Scale.holds<T: Lane + Number>(self, spectrum: [i32], ball: Ball) -> Bool {
  spectrum.size > 0 and @suits<T>(ball) and is_within(spectrum, @lowest, @ceiling - 2 * ball.height)
}

pub spec fn is_padded<T: Lane + Number>(
  levels: [T],
  spectrum: [i32],
  ball: Ball,
  scale: Scale,
  start: Int,
) -> Bool {
  every at in 0..levels.size {
    levels[at].value() == padded_counts(spectrum, ball, scale.lowest, at - start) * scale.unit()
  }
}

// Returns `size` levels, with the readings from `start` on and padding around them. A ball that
// covers any padding also covers the reading at that end, so padding that's the ball's height above
// that reading is never in its way.
pub simd fn padded<T: Lane + Number>(
  spectrum: [i32],
  ball: Ball,
  scale: Scale,
  start: Size,
  size: Size,
) -> List<T> {
  require not spectrum.is_empty(), start + spectrum.size <= size
  proved require scale.holds<T>(spectrum, ball)
  claim never panics
  claim result.size == size and is_padded(result, spectrum, ball, scale, start)

  prove every at in 0..spectrum.size {
    level_of<T>(spectrum[at], scale).value() == (spectrum[at] - scale.lowest) * scale.unit()
      and level_of<T>(spectrum[at], scale)
          .plus(T.from_counts(ball.height).shifted_up(scale.shift()))
          .value()
        == (spectrum[at] - scale.lowest + ball.height) * scale.unit()
  } by {
    reading_fits<T>(spectrum, ball, scale, at)
  }

  height = T.from_counts(ball.height).shifted_up(scale.shift())
  var levels = List<T>()
  levels.reserve_exact(size)
  levels.grow_by(start, level_of<T>(spectrum[0], scale).plus(height))
  for b in 0..spectrum.size / block {
    invariant levels.size == start + block * b and is_padded(levels, spectrum, ball, scale, start)

    var row = [height; block]
    for k in 0..block { row[k] = level_of<T>(spectrum[block * b + k], scale) }

    levels.extend(row)
  }

  for at in spectrum.size.round_down(block)..spectrum.size {
    invariant levels.size == start + at and is_padded(levels, spectrum, ball, scale, start)

    levels.push(level_of<T>(spectrum[at], scale))
  }

  levels.grow_to(size, level_of<T>(spectrum[spectrum.size - 1], scale).plus(height))
  levels
}

inline fn level_of<T: Lane + Owned>(reading: i32, scale: Scale) -> T {
  T.from_counts(scale.counts_of(reading)).shifted_up(scale.shift())
}

inline fn counts_in<T: Lane + Number>(level: T, scale: Scale) -> u32 {
  level.shifted_down(scale.shift()).counts()
}

// The baseline and the peak at a wavelength, for a surface that's at this level.
pub spec fn Scale.is_split_at(self, reading: Int, level: Int, baseline: Int, peak: Int) -> Bool {
  baseline == @lowest + @counts(level) and baseline + peak == reading
}

// Splits the readings at the ball's surface.
pub simd fn split<T: Lane + Number>(spectrum: [i32], surface: [T], scale: Scale) -> Cleaned {
  require surface.size == spectrum.size
  proved require has_room<T>(scale.ceiling, scale.shift()), scale.are_levels(surface)
  proved require every at in 0..spectrum.size {
    scale.lowest + scale.counts(surface[at].value()) <= spectrum[at]
  }

  claim never panics
  claim result.baseline.size == spectrum.size and result.peaks.size == spectrum.size
  claim every at in 0..spectrum.size {
    scale.is_split_at(spectrum[at], surface[at].value(), result.baseline[at], result.peaks[at])
  }

  prove every at in 0..spectrum.size {
    counts_in(surface[at], scale) == scale.counts(surface[at].value())
  } by {
    level_has_counts(surface[at], spectrum[at], scale)
  }

  var baseline = List<i32>(), peaks = List<u32>()
  baseline.reserve_exact(spectrum.size)
  peaks.reserve_exact(spectrum.size)
  for b in 0..spectrum.size / block {
    invariant every at in 0..block * b {
      scale.is_split_at(spectrum[at], surface[at].value(), baseline[at], peaks[at])
    }

    var glow = [u32(0); block], low = [i32(0); block], high = [u32(0); block]
    for k in 0..block {
      invariant every i in 0..k { glow[i] == scale.counts(surface[block * b + i].value()) }

      glow[k] = counts_in(surface[block * b + k], scale)
    }

    for k in 0..block { low[k] = scale.reading_of(glow[k]) }

    for k in 0..block { high[k] = scale.counts_of(spectrum[block * b + k]) - glow[k] }

    baseline.extend(low)
    peaks.extend(high)
  }

  for at in spectrum.size.round_down(block)..spectrum.size {
    invariant baseline.size == at and peaks.size == at
    invariant every i in 0..at {
      scale.is_split_at(spectrum[i], surface[i].value(), baseline[i], peaks[i])
    }

    glow = counts_in(surface[at], scale)
    baseline.push(scale.reading_of(glow))
    peaks.push(scale.counts_of(spectrum[at]) - glow)
  }

  Cleaned { baseline, peaks }
}
