fn found(values: [Int]) -> (Int, Int) {
  span = greatest_span(values)
  (span.start, span.end)
}

test "a span reaches across a dip only if that pays" {
  expect found([-1, 3, -2, 3, -9, 3]) == (1, 4)
  expect found([3, -4, 5]) == (2, 3)
}

test "zeros are left off both ends, and a tie goes to the earlier span" {
  expect found([0, 0, 2, 0, 2, 0]) == (2, 5)
  expect found([2, -2, 2]) == (0, 1)
}

test "with nothing above zero, the span is empty" {
  expect found([]) == (0, 0)
  expect found([0, -1, 0]) == (0, 0)
}

test "the search agrees with trying every span" (small: List<i8>) {
  values = small.map(value => Int(value))
  var greatest = 0
  for end in 0..=values.size {
    for start in 0..end { greatest = max(greatest, values[start..end].sum()) }
  }

  (start, end) = found(values)
  expect values[start..end].sum() == greatest
}
