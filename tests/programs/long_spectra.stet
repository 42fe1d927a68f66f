// Lists the lines of spectra that are too long for a test, in shapes that would make a search from
// each summit take minutes. It fails if an answer is wrong, or takes more than a second.

import random
import rollingball { Ball, Line, Listing }
import ./checks { check_answer, in_time }

const size = 1_000_001
const narrowest = Ball(radius: 1, height: 0)
const widest = Ball(radius: u16.max_value(), height: 0)

// The longest line that the widest ball can't get into.
const longest = 2 * Int(u16.max_value())

fn list_in_time(shape: Str, spectrum: [i32], ball: Ball, threshold: Int?) -> Listing {
  in_time(shape, 1s, () => rollingball.list_lines(spectrum, ball, threshold))
}

// Each odd position is a line of its own.
fn check_saw(shape: Str, tooth: fn(Int) -> Int) {
  spectrum = List.filled_by(size, at => if at % 2 == 0 { 0 } else { i32(tooth(at)) })
  expected = List.filled_by(size / 2, i => {
    at = 2 * i + 1
    height = tooth(at)
    Line { position: at, height, first: at, last: at, area: height, width: 1, center: 100 * at }
  })

  listing = list_in_time(shape, spectrum, narrowest, threshold: 1)
  check_answer(shape, listing.floor, 0)
  check_answer(shape, listing.lines, expected)
}

// Three of the longest and brightest lines that there can be, whose centers need more than 64 bits.
// `dip` says how far each wavelength of a line is below the highest reading.
fn check_mesas(shape: Str, threshold: Int, dip: fn(Int) -> Int) {
  mesa = List.filled_by(longest, at => i32(i32.max_value() - dip(at)))
  var spectrum = List.filled(size - 3 * (longest + 1), i32.min_value())
  for _ in 0..3 {
    spectrum.extend(mesa)
    spectrum.push(i32.min_value())
  }

  lines = list_in_time(shape, spectrum, widest, threshold).lines
  area = mesa.sum(reading => Int(reading) - i32.min_value())
  check_answer(shape, lines.size, 3)
  for line in lines {
    center = 50 * (line.first + line.last)
    check_answer(shape, (line.area, line.width, line.center), (area, longest, center))
  }
}

fn check_noise(bits: Int) {
  var rng = random.new(bits)
  shape = "Noise of {bits} bits"
  spectrum = List.filled_by(size, _ => i32(rng.below(1 << bits) - (1 << (bits - 1))))
  (ball, threshold) = (Ball(radius: 30, height: 2), 1 << (bits - 2))
  expected = rollingball.list_lines_plain(spectrum, ball, threshold)
  check_answer(shape, list_in_time(shape, spectrum, ball, threshold), expected)
}

fn main() {
  check_saw("A rising saw", at => at)
  check_saw("A falling saw", at => size - at)
  check_saw("A level saw", _ => 7)
  check_mesas("Level mesas", threshold: 1, dip: _ => 0)
  check_mesas("Ragged mesas", threshold: 5, dip: at => at % 2)
  for bits in [2, 12, 32] { check_noise(bits) }
}
