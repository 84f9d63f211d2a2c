import ./tests/spots { Coordinate }

// No proof depends on this, but searches would be slow without it.
test "a split puts the lower half first, even if keys tie" (
  first: Coordinate,
  rest: List<Coordinate>,
) {
  var heights = [first] + rest
  median = split_at_median(edit heights, height => F64(height))
  half = heights.size / 2
  expect heights[..half].sorted() == heights.sorted()[..half]
  expect median == F64(heights.sorted()[half])
}
