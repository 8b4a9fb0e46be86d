const samples = [
  Sample { taken: 10, ammonia: 21, bulkiness: 920, waste: 65 },
  Sample { taken: 34, ammonia: 48, bulkiness: 1610, waste: 130 },
]

test "each result is hidden until the very hour when it's due" {
  (assay, due, value) =
    each((Assay.ammonia, 58, 21), (Assay.bulkiness, 82, 920), (Assay.waste, 130, 65))
  expect reported(samples, assay, due - 1) == [] and awaited(samples, assay, due - 1) == [10, 34]
  expect reported(samples, assay, due) == [Point { taken: 10, value }]
  expect awaited(samples, assay, due) == [34]
}

test "a sample of the steady plant holds what its tank did" {
  sample = Sample(plant.steady, 0)
  expect F64(sample.ammonia).is_near(plant.steady.water.ammonia * 10.0, 0.5)
  expect F64(sample.waste).is_near(plant.steady.water.waste * 10.0, 0.5)
  expect 900 < sample.bulkiness < 950
}

expect [0, 7, 1505].map(show) == ["0.0", "0.7", "150.5"]
