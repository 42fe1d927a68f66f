import ./listing_model { is_median }

// Returns the lower of two middles, or 0 if there are no values. None of them may be negative.
//
// It halves the range that the median is in, so it makes one pass for each bit of the largest
// value. Unlike a sort or a quickselect, it takes no longer for any order of the values.
pub fn median(values: [Int]) -> Int {
  proved require every value in values { value >= 0 }
  claim is_median(values, result)
  claim result >= 0 and (result == 0 or any value in values { result <= value })

  var low = 0, high = values.max() else 0
  while low < high {
    // The median is from `low` to `high`.
    invariant (values.size == 0 or 2 * values.count(value => value < low) < values.size)
      and values.size <= 2 * values.count(value => value <= high)

    guess = low + (high - low) / 2
    if 2 * values.count(value => value <= guess) >= values.size {
      high = guess
    } else {
      low = guess + 1
    }
  }

  low
}

expect median([]) == 0
expect median([9, 1, 4, 7]) == 4

test "the median is the middle of the sorted values" (first: u32, rest: [u32]) {
  values = rest.map(value => Int(value)) + [Int(first)]
  expect median(values) == values.sorted()[rest.size / 2]
}
