expect Ball(radius: 5, height: 5).drops == [0, 0, 0, 1, 2, 5]
expect Ball(radius: 5, height: 1000).drops == [0, 20, 83, 200, 400, 1000]
expect Ball(radius: 3, height: 0).drops == [0, 0, 0, 0]
expect Ball(radius: 0, height: 9).drops == [0]

fn is_ellipse(ball: Ball) -> Bool {
  for distance, drop in ball.drops {
    across = F64(distance) / F64(ball.radius)
    exact = F64(ball.height) * (1.0 - (1.0 - across * across).sqrt())

    // The extra thousandth is for the error of the floats.
    if (F64(drop) - exact).abs() > 0.501 { return false }
  }

  ball.drops.is_sorted()
}

test "a ball is an ellipse, to the nearest count" (radius: u8, height: u32) {
  expect is_ellipse(Ball(u16(radius) + 1, height))
}

test "the largest ball is an ellipse too" {
  expect is_ellipse(Ball(u16.max_value(), u32.max_value()))
}
