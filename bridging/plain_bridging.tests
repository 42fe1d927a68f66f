expect bridge([], [0]).readings == []
expect bridge([5, 0, 9], []).readings == [5, 0, 9]

test "a gap takes the straight line between its neighbors, rounded down" {
  expect bridge([10, 500, 500, 20], [1, 2]).readings == [10, 13, 16, 20]
  expect bridge([20, 500, 500, 10], [1, 2]).readings == [20, 16, 13, 10]
  expect bridge([-10, 500, 500, -20], [1, 2]).readings == [-10, -14, -17, -20]
}

test "a gap at an end is cut off" {
  expect bridge([900, 900, 50, 0, 70, 900], [0, 1, 3, 5])
    == Bridged { start: 2, readings: [50, 60, 70], is_marked: [false, true, false] }
  expect bridge([1, 2, 3], [0, 2]) == Bridged { start: 1, readings: [2], is_marked: [false] }
}

test "marks may be in any order, repeated or outside the spectrum" {
  expect bridge([2, 0, 4, 0, 8], [3, -1, 1, 5, 3, Int.min_value(), Int.max_value()]).readings
    == [2, 3, 4, 6, 8]
}

test "if every reading is marked, none is" {
  expect bridge([5, 0, 9], [2, 0, 1])
    == Bridged { start: 0, readings: [5, 0, 9], is_marked: [false, false, false] }
  expect bridge([5, 0, 9], [1, 1, 1])
    == Bridged { start: 0, readings: [5, 7, 9], is_marked: [false, true, false] }
}
