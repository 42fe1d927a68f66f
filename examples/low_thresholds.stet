// Lists long spectra the plain way, with thresholds of 0 or less. It fails if an answer is wrong,
// or a call is too slow.

import random
import rollingball { Ball, Listing }

const ball = Ball(radius: 64, height: 100)

data TooSlow { shape: Text, threshold: Int, ms: Int }
data WrongLines { shape: Text, threshold: Int }

fn timed(spectrum: [i32], threshold: Int, marks: [Int]) -> (Listing, Duration) {
  start = Clock.monotonic()
  listing = rollingball.list_lines_plain(spectrum, ball, threshold, bad_pixels: marks)
  (listing, Clock.monotonic() - start)
}

fn check_no_lines(shape: Str, spectrum: [i32], marks: [Int]) {
  for threshold in [0, -1] {
    (listing, elapsed) = timed(spectrum, threshold, marks)
    Console.print("{shape}, threshold {threshold}: {elapsed.ms()} ms")
    if elapsed > 5s { fail TooSlow { shape, threshold, ms: elapsed.ms() } }
    if not listing.lines.is_empty() { fail WrongLines { shape, threshold } }
  }
}

// Whatever the shape, a lower threshold lists the same lines as 1 does, in about the same time.
fn check_like_one(shape: Str, spectrum: [i32], marks: [Int]) {
  (expected, usual) = timed(spectrum, 1, marks)
  for threshold in [0, -1, Int.min_value()] {
    (listing, elapsed) = timed(spectrum, threshold, marks)
    Console.print("{shape}, threshold {threshold}: {elapsed.ms()} ms, against {usual.ms()}")

    // The extra second is for a busy machine.
    if elapsed > usual * 3 + 1s { fail TooSlow { shape, threshold, ms: elapsed.ms() } }
    if listing.lines != expected.lines { fail WrongLines { shape, threshold } }
  }
}

fn main() {
  size = 200_001
  var rng = random.new(1)
  shapes: List<(Text, List<i32>)> = [
    ("Noise", List.filled_by(size, _ => i32(rng.below(21)))),
    ("A slope", List.filled_by(size, at => i32(at))),
    ("A level glow", List.filled(size, i32(7))),
    ("One spike", List.filled_by(size, at => if at == size / 2 { 500 } else { 0 })),
    ("Flat tops", List.filled_by(size, at => if at % 300 < 100 { 500 } else { 0 })),
  ]

  patterns: List<(Text, List<Int>)> = [
    ("no marks", []),
    ("a long gap", List.filled_by(size - 200, i => 100 + i)),
    ("a marked end", List.filled_by(size / 2, at => at)),
    ("scattered marks", List.filled_by(size, _ => rng.below(size))),
  ]

  for (shape, spectrum) in shapes {
    for (pattern, marks) in patterns { check_like_one("{shape} with {pattern}", spectrum, marks) }
  }

  million = 1_000_001
  noisy = List.filled_by(million, at => i32(1000 + at * at % 21))
  check_no_lines("A million in one gap", noisy, List.filled_by(million - 2, i => i + 1))
  check_no_lines("A million that are level", List.filled(million, i32(1000)), [])
}
