fn inside<T>(table: [T]) -> [T] { table[overhang..table.size - overhang] }

test "a table is the ball from rim to rim, with tags, and then out of reach" {
  table = tagged_drops<u32>(Ball(radius: 5, height: 5), 3)
  expect inside(table).map(drop => drop / 256) == [40, 16, 8, 3, 1, 0, 1, 3, 8, 16, 40]
  expect inside(table).map(drop => drop % 256) == [0, 1, 2, 3, 4, 5, 6, 7, 8, 9, 10]
  expect table.count(drop => drop == 1 << 31) == 2 * overhang
}

expect sharp_bits(Ball(radius: 400, height: 81)) == 11
expect sharp_bits(Ball(radius: 25, height: 1310)) == 0
expect sharp_bits(Ball(radius: 400, height: 0)) == 0
expect [11, 10, 9, 0].map(bits => margin(Ball(radius: 400, height: 81), bits)) == [0, 1, 3, 1977]

test "the sharp bits are the fewest that leave no margin" (radius: u8, height: u16) {
  ball = Ball(radius, height)
  bits = sharp_bits(ball)
  expect margin(ball, bits) == 0
  expect bits == 0 or margin(ball, bits - 1) > 0
}

// A taller ball's own drops are worked out in integers, so they share no error with the floats.
test "the floats give a taller ball's drops" {
  ball = Ball(each(u16(7), 25, 400, 3001), each(u32(1), 3, 81))
  bits = sharp_bits(ball)
  table = inside(tagged_drops<Int>(ball, bits))
  taller = Ball(ball.radius, ball.height << bits)
  for offset, drop in table {
    expect drop == 256 * Int(taller.drops[(offset - ball.radius).abs()]) + offset % 256
  }
}
