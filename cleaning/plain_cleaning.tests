import ../tests/helpers { high, low }

const narrow_flat = Ball(radius: 1, height: 0)
const narrow_round = Ball(radius: 2, height: 30)  // Its drops are 0, 4 and 30.

expect roll_ball([], narrow_round) == Cleaned { baseline: [], peaks: [] }
expect roll_ball([-7], narrow_round) == Cleaned { baseline: [-7], peaks: [0] }

test "a flat ball leaves what is narrower than itself, and removes what is as wide" {
  expect roll_ball([5, 9, 8, 5, 7, 7, 7, 5], narrow_flat)
    == Cleaned { baseline: [5, 5, 5, 5, 7, 7, 7, 5], peaks: [0, 4, 3, 0, 0, 0, 0, 0] }
}

test "a round ball pokes a little way into a peak" {
  expect roll_ball([10, 10, 110, 10, 10], narrow_round)
    == Cleaned { baseline: [10, 10, 14, 10, 10], peaks: [0, 0, 96, 0, 0] }
}

test "a ball with no radius follows every reading" {
  expect roll_ball([3, 90, -4], Ball(radius: 0, height: 50)).peaks == [0, 0, 0]
}

test "a sloping glow leaves no false peak, even at the ends" (slope: i16, radius: u8, height: u16) {
  spectrum = List.filled_by(20, at => i32(at * slope))
  expect roll_ball(spectrum, Ball(radius, height)).baseline == spectrum
}

test "a peak next to an end is kept, and one that the end cuts off is taken for glow" {
  expect roll_ball([0, 50, 0, 0, 0, 20, 50], narrow_flat).peaks == [0, 50, 0, 0, 0, 0, 0]
}

test "a peak can span the whole range of readings" {
  expect roll_ball([low, high, low], narrow_flat).peaks == [0, u32.max_value(), 0]
}
