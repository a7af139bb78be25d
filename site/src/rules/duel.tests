import ./example { example_pool }
import ./reckoning { reckon }

test "the suggested pair is the closest chase" {
  pool = example_pool()
  lines = reckon(pool, pool.weights).lines
  (small, large) = closest_chase(lines) else panic("there are eight ships")
  expect small.name == "Arctic Tern" and large.name == "Niger Star"
  expect closest_chase(lines[2..4]) == some((lines[2].ship, lines[3].ship))
  expect closest_chase(lines[..1]) is none
}

test "the chart's points are the statement's" (price: FuelPrice) {
  var pool = example_pool()
  pool.fuel_price = price
  charted = points_at(pool.ships.values(), pool.basket(pool.weights), [price])
  expect charted[0] == reckon(pool, pool.weights).lines.map(line => line.points)
}
