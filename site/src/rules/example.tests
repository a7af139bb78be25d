import ./reckoning { reckon }

// The expected figures were worked out apart from this program, in exact fractions.
test "the example's points and payouts" {
  pool = example_pool()
  lines = reckon(pool, pool.weights).lines
  expect lines.map(line => line.points)
    == [73.79, 84.38, 140.80, 140.80, 99.84, 49.04, 149.53, 61.81]
  expect lines.map(line => line.payout) == [
    481_977.47, 337_800.79, 919_669.71, 801_002.65, 652_129.43, 289_318.38, 976_691.85, 403_727.17,
  ]
}
