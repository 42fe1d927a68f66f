// Lists long spectra the plain way, with thresholds of 0 or less. It fails if an answer is wrong,
// or a call is too slow.

import rollingball { Ball, Listing }

const ball = Ball(radius: 64, height: 100)

data TooSlow { shape: Text, threshold: Int, ms: Int }
data WrongLines { shape: Text, threshold: Int }

fn timed(spectrum: [i32], threshold: Int, marks: [Int]) -> (Listing, Duration) {
  start = Clock.monotonic()
  listing = rollingball.list_lines_plain(spectrum, ball, threshold, bad_pixels: marks)
  (listing, Clock.monotonic() - start)
}

fn check_no_lines(shape: Str, spectrum: [i32], marks: [Int]) {
  for threshold in [0, -1] {
    (listing, elapsed) = timed(spectrum, threshold, marks)
    Console.print("{shape}, threshold {threshold}: {elapsed.ms()} ms")
    if elapsed > 5s { fail TooSlow { shape, threshold, ms: elapsed.ms() } }
    if not listing.lines.is_empty() { fail WrongLines { shape, threshold } }
  }
}

fn main() {
  million = 1_000_001
  noisy = List.filled_by(million, at => i32(1000 + at * at % 21))
  check_no_lines("A million in one gap", noisy, List.filled_by(million - 2, i => i + 1))
  check_no_lines("A million that are level", List.filled(million, i32(1000)), [])
}
