// Times the vector version beside the plain one, on spectra of 4,096 readings.

import random
import rollingball { Ball }
import extra/timing

fn main() {
  var rng = random.new(1)
  for (bits, radius) in [(12, 8), (12, 64), (12, 1000), (12, 10_000), (24, 64), (32, 64)] {
    ball = Ball(u16(radius), height: u32(1 << (bits - 4)))
    spectra = timing.inputs(List.filled_by(8, _ => {
      List.filled_by(4096, _ => i32(rng.below(1 << bits) - (1 << (bits - 1))))
    }))

    report = timing.run(f: (edit bench) => {
      bench.time("plain", spectra, spectrum => rollingball.clean_plain(spectrum, ball))
      bench.time("vector", spectra, spectrum => rollingball.clean(spectrum, ball))
    })

    Console.print("{bits}-bit readings, radius {radius}\n{report.comparison_text("plain")}")
  }
}
