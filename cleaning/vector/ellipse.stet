// The exact ellipse, and how fast it bends. Only proofs use this.
//
// It's measured in specks, which are so small that rounding to them leaves it convex. `tall` is the
// ball's height in the units of a table from outline.stet, and a unit has `specks` of them.

import ../ball { is_rise, square }

pub const specks = 1 << 50

// How much the slope has to grow to outweigh a table's rounding, which is a unit and a little more.
pub const enough = specks + specks / 2000

// The whole part of the square root of n.
spec fn root(n: Int) -> Int {
  opaque

  claim result >= 0
  claim if n >= 0 { square(result) <= n < square(result + 1) }

  if n <= 0 { return 0 }
  below = root(n - 1)
  if square(below + 1) <= n { below + 1 } else { below }
}

// The square of the exact rise times the radius.
pub spec fn squared_rise(radius: Int, tall: Int, distance: Int) -> Int {
  square(specks * tall) * (square(radius) - square(distance))
}

// How far the ellipse is above its rim, rounded down.
pub spec fn exact_rise(radius: Int, tall: Int, distance: Int) -> Int {
  opaque

  claim result >= 0

  if radius <= 0 { 0 } else { root(squared_rise(radius, tall, distance)) / radius }
}

pub proof fn squares_are_in_order(a: Int, b: Int) {
  require 0 <= a <= b
  claim square(a) <= square(b)
}

// Comparing squares says which side of the ellipse a number is on.
pub proof fn compare_with_rise(radius: Int, tall: Int, distance: Int, n: Int) {
  require radius > 0, -radius <= distance <= radius, n >= 0
  claim (n <= exact_rise(radius, tall, distance))
    == (square(n * radius) <= squared_rise(radius, tall, distance))

  exact = squared_rise(radius, tall, distance)
  if n <= exact_rise(radius, tall, distance) {
    mul_monotonic(n, root(exact) / radius, radius)
  } else {
    mul_monotonic(root(exact) / radius + 1, n, radius)
  }
}

proof fn rise_is_at_most_tall(radius: Int, tall: Int, distance: Int) {
  require radius > 0, tall >= 0, -radius <= distance <= radius
  claim exact_rise(radius, tall, distance) <= specks * tall

  compare_with_rise(radius, tall, distance, specks * tall + 1)
}

pub proof fn rise_is_symmetric(radius: Int, tall: Int, distance: Int) {
  claim exact_rise(radius, tall, distance) == exact_rise(radius, tall, distance.abs())
}

// The ball's whole counts are this ellipse, rounded. A count is `count` units.
pub proof fn rise_rounds_to(radius: Int, height: Int, count: Int, distance: Int, n: Int) {
  spec exact = exact_rise(radius, height * count, distance)

  require radius > 0, count > 0, 0 <= distance <= radius, is_rise(radius, height, distance, n)

  claim (2 * n - 1) * count * (specks / 2) <= exact < (2 * n + 1) * count * (specks / 2)

  half = count * (specks / 2)
  coarse = square(2 * height) * (square(radius) - square(distance))
  prove squared_rise(radius, height * count, distance) == coarse * square(half)
  mul_monotonic(coarse + 1, square((2 * n + 1) * radius), square(half))
  compare_with_rise(radius, height * count, distance, (2 * n + 1) * half)
  if n > 0 {
    mul_monotonic(square((2 * n - 1) * radius), coarse, square(half))
    compare_with_rise(radius, height * count, distance, (2 * n - 1) * half)
  }
}

spec fn slope(radius: Int, tall: Int, distance: Int) -> Int {
  exact_rise(radius, tall, distance) - exact_rise(radius, tall, distance + 1)
}

// The slope grows by at least tall / radius^2 at each step, less two specks for the rounding.
proof fn slope_grows(radius: Int, tall: Int, distance: Int) {
  require radius > 0, tall > 0, -radius < distance < radius
  claim (slope(radius, tall, distance) - slope(radius, tall, distance - 1) + 2) * square(radius)
    >= specks * tall

  (a, b) = (exact_rise(radius, tall, distance - 1), exact_rise(radius, tall, distance + 1))
  c = exact_rise(radius, tall, distance) + 1
  compare_with_rise(radius, tall, distance - 1, a)
  compare_with_rise(radius, tall, distance + 1, b)
  compare_with_rise(radius, tall, distance, c)
  rise_is_at_most_tall(radius, tall, distance - 1)
  mul_nonnegative(square(a - b), square(radius))
  gap = (2 * c - a - b) * square(radius)

  // A difference of squares turns the three comparisons into a bound on the second difference.
  prove gap * (2 * c + a + b) > 4 * square(specks * tall)
  factor_is_large(gap, 2 * c + a + b, specks * tall)
}

proof fn factor_is_large(a: Int, b: Int, n: Int) {
  require n > 0, 0 <= b <= 4 * n + 2, a * b > 4 * square(n)
  claim a >= n
}

proof fn slope_grows_over(radius: Int, tall: Int, from: Int, to: Int) {
  require radius > 0, tall > 0, -radius <= from <= to < radius
  decreases to - from
  claim (slope(radius, tall, to) - slope(radius, tall, from) + 2 * (to - from)) * square(radius)
    >= specks * tall * (to - from)

  if from < to {
    slope_grows_over(radius, tall, from, to - 1)
    slope_grows(radius, tall, to)
  }
}

// Over more than the margin, the slope grows by enough.
pub spec fn is_margin(radius: Int, tall: Int, margin: Int) -> Bool {
  opaque

  0 < radius < 1 << 16
    and tall > 0
    and margin >= 0
    and 1000 * tall * (margin + 1) >= 1001 * square(radius)
}

proof fn slope_grows_enough(radius: Int, tall: Int, margin: Int, from: Int, to: Int) {
  require is_margin(radius, tall, margin), -radius <= from, from + margin < to < radius
  claim slope(radius, tall, to) - slope(radius, tall, from) >= enough

  slope_grows_over(radius, tall, from, to)
}

// Rolling on by `steps` brings two places back along the ball, and favors the later one.
pub proof fn rolling_favors_later(
  radius: Int,
  tall: Int,
  margin: Int,
  earlier: Int,
  later: Int,
  steps: Int,
) {
  require is_margin(radius, tall, margin), steps >= 0
  require -radius <= earlier - steps, earlier + margin < later <= radius
  decreases steps
  claim exact_rise(radius, tall, later - steps) - exact_rise(radius, tall, earlier - steps)
    >= exact_rise(radius, tall, later) - exact_rise(radius, tall, earlier) + steps * enough

  if steps > 0 {
    rolling_favors_later(radius, tall, margin, earlier, later, steps - 1)
    slope_grows_enough(radius, tall, margin, earlier - steps, later - steps)
  }
}
