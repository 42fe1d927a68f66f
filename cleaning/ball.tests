expect Ball(radius: 5, height: 5).drops == [0, 0, 0, 1, 2, 5]
expect Ball(radius: 5, height: 1000).drops == [0, 20, 83, 200, 400, 1000]
expect Ball(radius: 3, height: 0).drops == [0, 0, 0, 0]
expect Ball(radius: 0, height: 9).drops == [0]

// Compares squares, in integers, so it needs no tolerance.
fn is_ellipse(ball: Ball) -> Bool {
  (r, h) = (i128(ball.radius), i128(ball.height))
  for distance, drop in ball.drops {
    exact = 4 * h * h * (r - distance) * (r + distance)
    (below, above) = (max(2 * (h - drop) - 1, 0) * r, (2 * (h - drop) + 1) * r)
    if not (below * below <= exact < above * above) { return false }
  }

  ball.drops.is_sorted()
}

test "a ball is an ellipse, to the nearest count" (radius: u8, height: u32) {
  expect is_ellipse(Ball(u16(radius) + 1, height))
}

test "the largest ball is an ellipse" { expect is_ellipse(Ball(u16.max_value(), u32.max_value())) }

// These were worked out to ten places by another program. The first is a millionth of a count from
// half way, and the others are a few hundred-thousandths from it.
test "drops that are all but half way between two counts round the right way" {
  drops = Ball(u16.max_value(), u32.max_value()).drops
  expect [drops[37_529], drops[1], drops[54_597]] == [773_970_770, 1, 1_919_304_093]
}
