test "redrawn clicks have a Poisson distribution's mean and variance" {
  mean = each(0.5, 7.5, 99.5, 100.5, 1e12)
  var rng = random.new(1), draws = List<F64>()
  for _ in 0..10_000 { draws.push(poisson(mean, edit rng)) }

  expect (draws.sum() / 10_000.0 - mean).abs() < 0.04 * mean.sqrt()
  expect (spread(draws, mean) / mean.sqrt() - 1.0).abs() < 0.04
}
