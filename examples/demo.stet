// Makes up a few thousand spectra, lists their lines, and says how well those were recovered.

import math { tau }
import random
import rollingball { Ball, Listing }

const spectrum_count = 4000
const wavelengths = 4096
const lines_per_spectrum = 8
const noise = 4  // Each reading is off by up to this many counts.

// The ball is several times as wide as a mineral's line, and tall enough to follow the glow.
const ball = Ball(radius: 64, height: 100)

// A mineral's line is a bell curve, whose standard deviation is `width` wavelengths.
data Line { center: Int, strength: Int, width: F64 }
data Sample { spectrum: List<i32>, lines: List<Line> }

fn Line.covers(self, at: Int) -> Bool { F64((at - @center).abs()) <= 4.0 * @width }

fn bell(distance: F64, width: F64) -> F64 { (-0.5 * (distance / width).powi(2)).exp() }

fn make_up_sample(edit rng: random.Rng) -> Sample {
  // The glow is a broad hump with a slow ripple, on a level that differs from rock to rock.
  level = F64(rng.between(1000, 20_000))
  hump = F64(rng.between(500, 2000))
  hump_center = rng.between(0, wavelengths)
  phase = tau * rng.float()
  var light = List.filled_by(wavelengths, at => {
    level + hump * bell(F64(at - hump_center), 1200.0) + 80.0 * (phase + F64(at) / 250.0).sin()
  })

  // Each line has a stretch of the spectrum to itself.
  stretch = wavelengths / lines_per_spectrum
  lines = List.filled_by(lines_per_spectrum, i => Line {
    center: i * stretch + rng.between(20, stretch - 20),
    strength: rng.between(50, 200),
    width: 2.0 + 2.0 * rng.float(),
  })

  for line in lines {
    for at in line.center - 16..=line.center + 16 {
      light[at] += F64(line.strength) * bell(F64(at - line.center), line.width)
    }
  }

  spectrum = light.map(amount => {
    counts = amount.round().to_int() else panic("the light is finite")
    i32(counts + rng.between(-noise, noise))
  })

  Sample { spectrum, lines }
}

// Draws values as bars, eight rows high, with the tallest of each 64 values in a column.
fn print_chart(title: Str, values: [Int]) {
  columns = values.chunks(64).map(chunk => chunk.max() else panic("a chunk isn't empty"))
  low = values.min() else return
  high = values.max() else return
  bars = " ▁▂▃▄▅▆▇█".char_list()

  Console.print("{title}, from {low} to {high} counts")
  for row in reverse 0..8 {
    var text = ""
    for value in columns {
      eighths = 1 + (value - low) * 63 / max(high - low, 1)
      text.push_char(bars[(eighths - 8 * row).clamp(0, 8)])
    }

    Console.print(text.trim_end())
  }

  Console.print("")
}

fn print_row(cells: [Text]) {
  Console.print(cells.map(cell => cell.pad_start(8)).join(" "))
}

fn print_table(listing: Listing) {
  Listing { lines, floor, threshold, .. } = listing
  Console.print(
    "Its lines, with a floor of {floor}, a noise of {listing.noise} and a threshold of {threshold}"
  )
  print_row(["position", "height", "first", "last", "area", "width", "center"])
  for line in lines {
    numbers = [line.position, line.height, line.first, line.last, line.area, line.width]
    center = "{line.center / 100}.{(line.center % 100).zero_pad(2)}"
    print_row(numbers.map(number => "{number}") + [center])
  }

  Console.print("")
}

fn main() {
  var rng = random.new(1)
  samples = List.filled_by(spectrum_count, _ => make_up_sample(edit rng))

  start = Clock.monotonic()
  listings = samples.map(sample => rollingball.list_lines(sample.spectrum, ball))
  elapsed = Clock.monotonic() - start

  // A line that's listed twice counts as found once, and as one false alarm.
  var found = 0
  for i, sample in samples {
    found += sample.lines.count(
      line => listings[i].lines.any(
        listed => listed.first <= line.center <= listed.last and line.covers(listed.position)
      )
    )
  }

  false_alarms = listings.sum(listing => listing.lines.size) - found

  first = samples[0].spectrum
  print_chart("The first spectrum", first.map(reading => Int(reading)))
  print_chart("Its peaks", rollingball.clean(first, ball).peaks.map(peak => Int(peak)))
  print_table(listings[0])
  Console.print(
    "Cleaned and listed {spectrum_count} spectra of {wavelengths} readings in {elapsed.ms()} ms."
  )
  Console.print(
    "Found {found} of {spectrum_count * lines_per_spectrum} mineral lines, with {false_alarms} false alarms."
  )
}
