fn results(pairs: [(Size, Size)]) -> List<Point> {
  pairs.map(((taken, value)) => Point { taken, value })
}

test "a streak begins just over the limit, and ends at it" {
  points = results([(10, 41), (11, 90), (34, 40), (58, 39), (59, 41)])
  expect turns(:ammonia, points) == results([(10, 41), (34, 40), (59, 41)])
  expect turns(:waste, points) == [] and turns(:ammonia, []) == []
}
