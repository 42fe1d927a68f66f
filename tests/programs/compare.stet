// Compares the real vector instructions with the plain version, at sizes that are too slow for a
// test. Tests run vector code a lane at a time, so only a built program like this one checks them.
// With the argument `wide`, it tries balls from a radius of 450 up to the widest.

import random
import rollingball { Ball }

data Mismatch { size: Int, radius: u16, height: u32 }

// Makes a wandering glow with spikes on it, whose readings need up to this many bits.
fn make_up_spectrum(edit rng: random.Rng, size: Size, bits: Int) -> List<i32> {
  span = (1 << bits) - 1
  var glow = rng.between(0, span)
  List.filled_by(size, _ => {
    glow = (glow + rng.between(-span / 200, span / 200)).clamp(0, span)
    above = if rng.below(50) == 0 { rng.between(0, span) } else { glow }
    i32(above - (1 << (bits - 1)))
  })
}

// Makes a smoother glow with noise, where the ball often nearly ties between two readings.
fn make_up_glow(edit rng: random.Rng, size: Size, bits: Int) -> List<i32> {
  span = (1 << bits) - 1
  noise = span >> rng.between(6, 16)
  steepest = span >> rng.between(8, 13)
  var glow = rng.between(0, span), slope = 0
  List.filled_by(size, _ => {
    if rng.below(200) == 0 { slope = rng.between(-steepest, steepest) }
    glow = (glow + slope).clamp(0, span)
    peak = if rng.below(400) == 0 { rng.below(span / 2) } else { 0 }
    i32(min(glow + peak + rng.between(0, noise), span))
  })
}

// Makes arcs of the ball's own shape and gentle ramps, where it ties or nearly ties between
// readings that are far apart.
fn make_up_ties(edit rng: random.Rng, size: Size, ball: Ball) -> List<i32> {
  radius = Int(ball.radius)
  var spectrum = List<i32>()
  while spectrum.size < size {
    (length, noise) = (rng.between(1, size), rng.below(3) / 2)
    (start, run) = (rng.between(-radius, radius), rng.between(1, 400))
    is_arc = rng.below(3) > 0
    for at in 0..length {
      shape = if is_arc {
        -Int(ball.drops[min((start + at).abs(), radius)])
      } else {
        start.sign() * at / run
      }

      spectrum.push(i32(shape + rng.between(0, noise)))
    }
  }

  spectrum.truncate(size)
  spectrum
}

fn compare(spectrum: [i32], ball: Ball) {
  if rollingball.clean(spectrum, ball) != rollingball.clean_plain(spectrum, ball) {
    fail Mismatch { size: spectrum.size, radius: ball.radius, height: ball.height }
  }
}

fn compare_usual_balls(edit rng: random.Rng) {
  // As much data as the demonstration has, in every type of lane.
  for _ in 0..4000 {
    bits = rng.between(8, 32)
    ball = Ball(u16(rng.between(0, 100)), u32(rng.below(1 << rng.between(0, bits))))
    compare(make_up_spectrum(edit rng, rng.between(3900, 4200), bits), ball)
  }

  // Balls as wide as a collector's, from flat to as tall as the sensor's range.
  for _ in 0..1200 {
    bits = [12, 16, 22, rng.between(8, 31)][rng.below(4)]
    height = rng.below(1 << (bits - [0, 3, 5, rng.below(bits)][rng.below(4)]))
    ball = Ball(u16(rng.between(0, 450)), u32(height))
    compare(make_up_glow(edit rng, rng.between(1, 4200), bits), ball)
  }

  // The widest ball, and a very long spectrum.
  for bits in [12, 24, 32] {
    compare(make_up_spectrum(edit rng, 4096, bits), Ball(u16.max_value(), u32((1 << bits) - 1)))
    compare(make_up_spectrum(edit rng, 1_000_000, bits), Ball(radius: 30, height: 500))
  }
}

fn compare_wide_balls(edit rng: random.Rng) {
  for round in 0..400 {
    // Each doubling of the radius is as likely as the next, and most balls are shallow.
    widest = (1024 << rng.below(7)) - 1
    radius = if round % 20 == 0 {
      u16.max_value()
    } else {
      u16(rng.between(widest * 7 / 16, widest))
    }

    ball = Ball(radius, u32(rng.below(2 << rng.below([4, 12, 29][rng.below(3)]))))

    // The plain version's time goes by the size times the radius.
    size = rng.between(1, min(6000, 12_000_000 / Int(radius)))
    var spectrum = if rng.below(4) == 0 {
      make_up_glow(edit rng, size, rng.between(8, 31))
    } else {
      make_up_ties(edit rng, size, ball)
    }

    // One bright reading takes bits from the fraction, which leaves a margin or needs wider lanes.
    brightest = [0, 1 << rng.below(23), i32.max_value()][rng.below(3)]
    if brightest > 0 { spectrum[rng.below(size)] = i32(brightest) }
    compare(spectrum, ball)
  }

  // The widest ball, on a full spectrum.
  for height in [u32(0), 1, 300] {
    ball = Ball(u16.max_value(), height)
    var spectrum = make_up_ties(edit rng, 4096, ball)
    spectrum[2000] = i32.max_value()
    compare(spectrum, ball)
  }
}

fn main() {
  var rng = random.new(1)
  if Env.args().is_empty() { compare_usual_balls(edit rng) } else { compare_wide_balls(edit rng) }
}
