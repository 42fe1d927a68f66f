// Times a collector's whole collection: 6,000 spectra from three sensors, each cleaned with four
// balls. An argument gives the number of times to go over it.

import math { tau }
import random
import rollingball { Ball }

const spectrum_count = 6000

// Each ball's radius, and how many times its height goes into the sensor's range.
const ball_sizes = [(25, 50), (64, 20), (150, 10), (400, 5)]

// `glow` is the share of the range that the glow fills. Readings are off by up to `noise` counts.
data Sensor { bits: Int, glow: F64, noise: Int }

const sensors = [
  Sensor { bits: 12, glow: 0.6, noise: 6 },
  Sensor { bits: 16, glow: 0.9, noise: 60 },
  Sensor { bits: 22, glow: 0.8, noise: 1000 },
]

fn bell(distance: Int, width: F64) -> F64 { (-0.5 * (F64(distance) / width).powi(2)).exp() }

fn make_up_spectrum(edit rng: random.Rng, sensor: Sensor) -> List<i32> {
  size = rng.between(3648, 4096)
  range = 1 << sensor.bits

  // The glow is a broad hump with a slow ripple.
  (center, width) = (rng.between(0, size), 600.0 + 800.0 * rng.float())
  (phase, period) = (tau * rng.float(), 150.0 + 250.0 * rng.float())
  var light = List.filled_by(size, at => {
    ripple = (phase + F64(at) / period).sin()
    sensor.glow * (0.1 + 0.85 * bell(at - center, width) + 0.05 * ripple)
  })

  for _ in 0..rng.between(8, 12) {
    line = rng.between(20, size - 21)
    (strength, line_width) = (0.01 + 0.08 * rng.float(), 1.5 + 3.0 * rng.float())
    for at in line - 20..=line + 20 { light[at] += strength * bell(at - line, line_width) }
  }

  light.map(share => {
    counts = (share * F64(range)).round().to_int() else panic("the light is finite")
    i32(counts + rng.between(-sensor.noise, sensor.noise))
  })
}

fn main() {
  rounds = Env.args().first()?.to_int() else 10

  var rng = random.new(1)
  spectra = List.filled_by(spectrum_count, i => make_up_spectrum(edit rng, sensors[i % 3]))
  balls = sensors.map(sensor => {
    ball_sizes.map(((radius, share)) => Ball(u16(radius), u32((1 << sensor.bits) / share)))
  })

  start = Clock.monotonic()
  var total = 0
  for round in 0..rounds {
    for i, spectrum in spectra {
      for ball in balls[i % 3] {
        cleaned = rollingball.clean(spectrum, ball)
        at = (i + round) % spectrum.size
        total += Int(cleaned.baseline[at]) + 3 * Int(cleaned.peaks[at])
      }
    }
  }

  elapsed = Clock.monotonic() - start
  calls = rounds * spectrum_count * ball_sizes.size
  Console.print("The samples add up to {total}.")
  Log.line("{calls} calls took {elapsed.ms()} ms, or {elapsed.micros() * 1000 / calls} ns each")
}
