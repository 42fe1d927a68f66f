// Lists long spectra the plain way, with thresholds of 0 or less. It fails if an answer is wrong,
// or a call is too slow.

import random
import rollingball { Ball, Line }
import ./checks { check_answer, in_time, timed }

const ball = Ball(radius: 64, height: 100)

fn plain_lines(spectrum: [i32], threshold: Int, bad_pixels: [Int]) -> List<Line> {
  rollingball.list_lines_plain(spectrum, ball, threshold, bad_pixels: bad_pixels).lines
}

fn check_no_lines(shape: Str, spectrum: [i32], bad_pixels: [Int]) {
  for threshold in [0, -1] {
    call = "{shape}, threshold {threshold}"
    check_answer(call, in_time(call, 5s, () => plain_lines(spectrum, threshold, bad_pixels)), [])
  }
}

// Whatever the shape, a lower threshold lists the same lines as 1 does, in about the same time.
fn check_like_one(shape: Str, spectrum: [i32], bad_pixels: [Int]) {
  (expected, usual) = timed("{shape}, threshold 1", () => plain_lines(spectrum, 1, bad_pixels))

  // The extra second is for a busy machine.
  limit = usual * 3 + 1s
  for threshold in [0, -1, Int.min_value()] {
    call = "{shape}, threshold {threshold}"
    lines = in_time(call, limit, () => plain_lines(spectrum, threshold, bad_pixels))
    check_answer(call, lines, expected)
  }
}

fn main() {
  size = 200_001
  var rng = random.new(1)
  shapes: List<(Text, List<i32>)> = [
    ("Noise", List.filled_by(size, _ => i32(rng.below(21)))),
    ("A slope", List.filled_by(size, at => i32(at))),
    ("A level glow", List.filled(size, i32(7))),
    ("One spike", List.filled_by(size, at => if at == size / 2 { 500 } else { 0 })),
    ("Flat tops", List.filled_by(size, at => if at % 300 < 100 { 500 } else { 0 })),
  ]

  patterns: List<(Text, List<Int>)> = [
    ("no marks", []),
    ("a long gap", List.filled_by(size - 200, i => 100 + i)),
    ("a marked end", List.filled_by(size / 2, at => at)),
    ("scattered marks", List.filled_by(size, _ => rng.below(size))),
  ]

  for (shape, spectrum) in shapes {
    for (pattern, bad_pixels) in patterns {
      check_like_one("{shape} with {pattern}", spectrum, bad_pixels)
    }
  }

  million = 1_000_001
  noisy = List.filled_by(million, at => i32(1000 + at * at % 21))
  check_no_lines("A million in one gap", noisy, List.filled_by(million - 2, i => i + 1))
  check_no_lines("A million that are level", List.filled(million, i32(1000)), [])
}
