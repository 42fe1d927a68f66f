// Compares the real vector instructions with the plain version, at sizes that are too slow for a
// test. Tests run vector code a lane at a time, so only a built program like this one checks them.

import random
import rollingball { Ball }

data Mismatch { size: Int, radius: u16, height: u32 }

// Makes a wandering glow with spikes on it, whose readings need up to this many bits.
fn make_up_spectrum(edit rng: random.Rng, size: Size, bits: Int) -> List<i32> {
  span = (1 << bits) - 1
  var glow = rng.between(0, span)
  List.filled_by(size, _ => {
    glow = (glow + rng.between(-span / 200, span / 200)).clamp(0, span)
    above = if rng.below(50) == 0 { rng.between(0, span) } else { glow }
    i32(above - (1 << (bits - 1)))
  })
}

// Makes a smoother glow with noise, where the ball often nearly ties between two readings.
fn make_up_glow(edit rng: random.Rng, size: Size, bits: Int) -> List<i32> {
  span = (1 << bits) - 1
  noise = span >> rng.between(6, 16)
  steepest = span >> rng.between(8, 13)
  var glow = rng.between(0, span), slope = 0
  List.filled_by(size, _ => {
    if rng.below(200) == 0 { slope = rng.between(-steepest, steepest) }
    glow = (glow + slope).clamp(0, span)
    peak = if rng.below(400) == 0 { rng.below(span / 2) } else { 0 }
    i32(min(glow + peak + rng.between(0, noise), span))
  })
}

fn compare(spectrum: [i32], ball: Ball) {
  if rollingball.clean(spectrum, ball) != rollingball.clean_plain(spectrum, ball) {
    fail Mismatch { size: spectrum.size, radius: ball.radius, height: ball.height }
  }
}

fn main() {
  var rng = random.new(1)

  // As much data as the demonstration has, in every type of lane.
  for _ in 0..4000 {
    bits = rng.between(8, 32)
    ball = Ball(u16(rng.between(0, 100)), u32(rng.below(1 << rng.between(0, bits))))
    compare(make_up_spectrum(edit rng, rng.between(3900, 4200), bits), ball)
  }

  // Balls as wide as a collector's, from flat to as tall as the sensor's range.
  for _ in 0..1200 {
    bits = [12, 16, 22, rng.between(8, 31)][rng.below(4)]
    height = rng.below(1 << (bits - [0, 3, 5, rng.below(bits)][rng.below(4)]))
    ball = Ball(u16(rng.between(0, 450)), u32(height))
    compare(make_up_glow(edit rng, rng.between(1, 4200), bits), ball)
  }

  // The widest ball, and a very long spectrum.
  for bits in [12, 24, 32] {
    compare(make_up_spectrum(edit rng, 4096, bits), Ball(u16.max_value(), u32((1 << bits) - 1)))
    compare(make_up_spectrum(edit rng, 1_000_000, bits), Ball(radius: 30, height: 500))
  }
}
