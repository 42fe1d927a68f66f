// Makes up a few thousand spectra, cleans them all, and says how well their peaks were recovered.

import math { tau }
import random
import rollingball { Ball }

const spectrum_count = 4000
const wavelengths = 4096
const lines_per_spectrum = 8
const noise = 4  // Each reading is off by up to this many counts.

// The ball is several times as wide as a mineral's line, and tall enough to follow the glow.
const ball = Ball(radius: 64, height: 100)

// A peak counts as found if it's at least this tall.
const threshold = 30

// A mineral's line is a bell curve, whose standard deviation is `width` wavelengths.
data Line { center: Int, strength: Int, width: F64 }
data Sample { spectrum: List<i32>, lines: List<Line> }

fn Line.covers(self, at: Int) -> Bool { F64((at - @center).abs()) <= 4.0 * @width }

fn bell(distance: F64, width: F64) -> F64 { (-0.5 * (distance / width).powi(2)).exp() }

fn make_up_sample(edit rng: random.Rng) -> Sample {
  // The glow is a broad hump with a slow ripple, on a level that differs from rock to rock.
  level = F64(rng.between(1000, 20_000))
  hump = F64(rng.between(500, 2000))
  hump_center = rng.between(0, wavelengths)
  phase = tau * rng.float()
  var light = List.filled_by(wavelengths, at => {
    level + hump * bell(F64(at - hump_center), 1200.0) + 80.0 * (phase + F64(at) / 250.0).sin()
  })

  // Each line has a stretch of the spectrum to itself.
  stretch = wavelengths / lines_per_spectrum
  lines = List.filled_by(lines_per_spectrum, i => Line {
    center: i * stretch + rng.between(20, stretch - 20),
    strength: rng.between(50, 200),
    width: 2.0 + 2.0 * rng.float(),
  })

  for line in lines {
    for at in line.center - 16..=line.center + 16 {
      light[at] += F64(line.strength) * bell(F64(at - line.center), line.width)
    }
  }

  spectrum = light.map(amount => {
    counts = amount.round().to_int() else panic("the light is finite")
    i32(counts + rng.between(-noise, noise))
  })

  Sample { spectrum, lines }
}

// Draws values as bars, eight rows high, with the tallest of each 64 values in a column.
fn print_chart(title: Str, values: [Int]) {
  columns = values.chunks(64).map(chunk => chunk.max() else panic("a chunk isn't empty"))
  low = values.min() else return
  high = values.max() else return
  bars = " ▁▂▃▄▅▆▇█".char_list()

  Console.print("{title}, from {low} to {high} counts")
  for row in reverse 0..8 {
    var text = ""
    for value in columns {
      eighths = 1 + (value - low) * 63 / max(high - low, 1)
      text.push_char(bars[(eighths - 8 * row).clamp(0, 8)])
    }

    Console.print(text.trim_end())
  }

  Console.print("")
}

fn main() {
  var rng = random.new(1)
  samples = List.filled_by(spectrum_count, _ => make_up_sample(edit rng))

  start = Clock.monotonic()
  results = samples.map(sample => rollingball.clean(sample.spectrum, ball))
  elapsed = Clock.monotonic() - start

  var found = 0, false_alarms = 0
  for i, sample in samples {
    peaks = results[i].peaks
    found += sample.lines.count(line => peaks[line.center] >= threshold)
    for at, peak in peaks {
      if peak >= threshold and not sample.lines.any(line => line.covers(at)) { false_alarms += 1 }
    }
  }

  print_chart("The first spectrum", samples[0].spectrum.map(reading => Int(reading)))
  print_chart("Its peaks", results[0].peaks.map(peak => Int(peak)))
  Console.print("Cleaned {spectrum_count} spectra of {wavelengths} readings in {elapsed.ms()} ms.")
  Console.print(
    "Found {found} of {spectrum_count * lines_per_spectrum} mineral lines, with {false_alarms} false alarms."
  )
}
