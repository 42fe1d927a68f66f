// Why trying every distance finds the baseline.

part of sweep

// Dilating is eroding upside down, so each pass finds the least of these.
spec fn signed<T: Lane + Number>(pass: Pass, level: T) -> Int {
  if pass is :erode { level.value() } else { -level.value() }
}

spec fn never_wraps<T: Lane + Number>(pass: Pass, input: [T], drops: [T]) -> Bool {
  every i in 0..input.size {
    every d in 0..drops.size {
      0 <= drops[d].value()
        and if pass is :erode {
          input[i].value() + drops[d].value() <= T.highest().value()
        } else {
          input[i].value() >= drops[d].value()
        }
    }
  }
}

// What input `j` offers to output `i`.
spec fn offer<T: Lane + Number>(pass: Pass, input: [T], drops: [T], i: Int, j: Int) -> Int {
  distance = (j - (i + drops.size - 1)).abs()
  if 0 <= j < input.size and distance < drops.size {
    signed(pass, input[j]) + drops[distance].value()
  } else {
    0
  }
}

// This is one of the offers to output `i`, and no wanted input that's nearer than `reach` has a
// better one.
spec fn is_best<T: Lane + Number>(
  pass: Pass,
  input: [T],
  wanted: Stretch,
  drops: [T],
  i: Int,
  reach: Int,
  best: T,
) -> Bool {
  opaque

  center = i + drops.size - 1
  signed(pass, best) <= offer(pass, input, drops, i, center)
    and (any j in i..i + 2 * drops.size - 1 {
      signed(pass, best) == offer(pass, input, drops, i, j)
    })
    and every j in wanted.first..wanted.last + 1 {
      if (j - center).abs() < min(reach, drops.size) {
        signed(pass, best) <= offer(pass, input, drops, i, j)
      }
    }
}

spec fn is_swept<T: Lane + Number>(
  pass: Pass,
  input: [T],
  wanted: Stretch,
  drops: [T],
  output: [T],
  count: Int,
) -> Bool {
  every i in 0..min(count, output.size) {
    is_best(pass, input, wanted, drops, i, drops.size, output[i])
  }
}

spec fn are_drops<T: Lane + Number>(drops: [T], ball: Ball) -> Bool {
  drops.size == ball.radius + 1 and every d in 0..drops.size { drops[d].value() == ball.drops[d] }
}

spec fn is_padded<T: Lane + Number>(
  padded: [T],
  spectrum: [i32],
  ball: Ball,
  lowest: Int,
  span: Int,
) -> Bool {
  diameter = 2 * ball.radius
  every j in 0..padded.size {
    padded[j].value()
      == if diameter <= j < diameter + spectrum.size {
        spectrum[j - diameter] - lowest + ball.height
      } else {
        span + 2 * ball.height
      }
  }
}

proof fn tops_are_in_range<T: Lane + Number>(
  padded: [T],
  readings: Stretch,
  drops: [T],
  tops: [T],
  spectrum: [i32],
  ball: Ball,
  lowest: Int,
  span: Int,
) {
  require span >= 0,
    is_within(spectrum, lowest, span),
    is_padded(padded, spectrum, ball, lowest, span)
  require are_drops(drops, ball), tops.size + 2 * ball.radius <= padded.size
  require is_swept(:erode, padded, readings, drops, tops, tops.size)
  claim every i in 0..tops.size { tops[i].value() >= ball.height }
}

// The readings are a diameter into the padded levels.
spec fn is_eroded<T: Lane + Number>(
  padded: [T],
  readings: Stretch,
  drops: [T],
  tops: [T],
  spectrum: [i32],
  ball: Ball,
  lowest: Int,
  span: Int,
) -> Bool {
  spectrum.size > 0
    and is_within(spectrum, lowest, span)
    and is_padded(padded, spectrum, ball, lowest, span)
    and are_drops(drops, ball)
    and readings.first == 2 * ball.radius
    and readings.last == readings.first + spectrum.size - 1
    and spectrum.size + 2 * ball.radius <= tops.size <= padded.size - 2 * ball.radius
    and is_swept(:erode, padded, readings, drops, tops, tops.size)
}

proof fn erosion_is_top<T: Lane + Number>(
  padded: [T],
  readings: Stretch,
  drops: [T],
  tops: [T],
  spectrum: [i32],
  ball: Ball,
  lowest: Int,
  span: Int,
  i: Int,
) {
  spec top = tops[i].value() - ball.height + lowest

  require is_eroded(padded, readings, drops, tops, spectrum, ball, lowest, span)
  require 0 <= i < spectrum.size + 2 * ball.radius

  claim is_top(spectrum, ball, i - ball.radius, top)

  diameter = 2 * ball.radius
  unfold is_best(:erode, padded, readings, drops, i, drops.size, tops[i])
  prove every at in max(i - diameter, 0)..min(i + 1, spectrum.size) {
    top <= spectrum[at] + drop_at(ball, i - ball.radius, at)
  }

  prove every j in i..i + diameter + 1 {
    if tops[i].value() == offer(:erode, padded, drops, i, j) {
      not fits(spectrum, ball, i - ball.radius, top + 1)
    }
  }
}

proof fn surface_is_baseline<T: Lane + Number>(
  padded: [T],
  readings: Stretch,
  drops: [T],
  tops: [T],
  surface: [T],
  spectrum: [i32],
  ball: Ball,
  lowest: i32,
  span: Int,
) {
  require is_eroded(padded, readings, drops, tops, spectrum, ball, lowest, span)
  require surface.size >= spectrum.size
  require is_swept(
    :dilate,
    tops,
    Stretch { first: 0, last: tops.size - 1 },
    drops,
    surface,
    surface.size,
  )
  claim every at in 0..spectrum.size {
    level = surface[at].value() - ball.height + lowest
    lowest <= level <= spectrum[at] and is_baseline(spectrum, ball, at, level)
  } by {
    heights = range_list(0, spectrum.size + 2 * ball.radius)
      .map(i => tops[i].value() - ball.height + lowest)
    prove every i in 0..heights.size { is_top(spectrum, ball, i - ball.radius, heights[i]) } by {
      erosion_is_top(padded, readings, drops, tops, spectrum, ball, lowest, span, i)
    }

    level = surface[at].value() - ball.height + lowest
    unfold is_best(
      :dilate,
      tops,
      Stretch { first: 0, last: tops.size - 1 },
      drops,
      at,
      drops.size,
      surface[at],
    )
    prove every c in at - ball.radius..at + ball.radius + 1 {
      cleaning_model.surface(heights, ball, c, at) <= level
    }

    prove every j in at..at + 2 * ball.radius + 1 {
      if -surface[at].value() == offer(:dilate, tops, drops, at, j) {
        is_highest(heights, ball, at, level)
      }
    } by {
      prove cleaning_model.surface(heights, ball, j - ball.radius, at) == level
    }
  }
}
