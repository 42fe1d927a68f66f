// Cleans and lists a million readings with very many bad pixels, both ways. It fails if an answer
// is wrong, or a call is too slow.

import rollingball { Ball, Cleaned, Listing }
import ./checks { check_answer, in_time }

const size = 1_000_001
const ball = Ball(radius: 64, height: 100)
const stuck = 2_000_000

const limit = 1s

// The plain versions take a quarter of a second even with no marks, so a busy machine needs room.
const plain_limit = 5s

fn check_call<T: Equal + Owned>(call: Str, allowed: Duration, expected: T, run: fn() -> T) {
  check_answer(call, in_time(call, allowed, run), expected)
}

// The marked pixels of a straight glow are stuck bright, so the glow is the baseline.
fn check_marks(shape: Str, bad_pixels: [Int], glow: fn(Int) -> Int) {
  baseline = List.filled_by(size, at => i32(glow(at)))
  var spectrum = copy baseline
  for at in bad_pixels { spectrum[at] = stuck }

  split = Cleaned { baseline, peaks: List.filled_by(size, at => u32(spectrum[at] - glow(at))) }
  check_call("{shape}, clean", limit, split, () => rollingball.clean(spectrum, ball, bad_pixels))
  check_call(
    "{shape}, clean_plain",
    plain_limit,
    split,
    () => rollingball.clean_plain(spectrum, ball, bad_pixels),
  )

  empty = Listing { lines: [], floor: 0, noise: 0, threshold: 3 }
  check_call("{shape}, list_lines", limit, empty, () => {
    rollingball.list_lines(spectrum, ball, bad_pixels: bad_pixels)
  })

  check_call("{shape}, list_lines_plain", plain_limit, empty, () => {
    rollingball.list_lines_plain(spectrum, ball, bad_pixels: bad_pixels)
  })
}

fn main() {
  check_marks("A long gap", List.filled_by(size - 2, i => size - 2 - i), at => at)
  check_marks("Every other pixel", List.filled_by(size / 2, i => 2 * i + 1), at => -at)

  // These are scattered, and each comes twice.
  all_but_one = List.filled_by(2 * size, i => i * 7919 % size).filter(at => at != size / 2)
  check_marks("All but one", all_but_one, _ => 7)
}
