import ./samples { crossing, deep_port, handy, shallow_route }
import ./voyages { Voyage }

// At $500 a tonne, the handy ship makes $20,000 a day on the shallow route and $35,000 on this one.
const rich_route = Route {
  voyage: Voyage { ..crossing, freight_rate: 30 },
  from: deep_port,
  to: deep_port,
}

const basket: List<Weighted> = [
  Weighted { route: shallow_route, weight: 30 },
  Weighted { route: rich_route, weight: 10 },
]

test "a rating is the weighted average of the daily profits" {
  expect rating(handy, basket, 500) == 23_750
  expect prospects(handy, basket).parts(500) == [15_000, 8750]
}

test "a voyage that a ship can't make keeps its weight, and earns nothing" {
  deep = Particulars { ..handy, draught: 12 }
  expect rating(deep, basket, 500) == 8750
  expect prospects(deep, basket).parts(500) == [0, 8750]
}

test "a loss counts as nothing" {
  // At $2,000 the shallow route loses $5,500 a day, and the other makes $9,500.
  expect rating(handy, basket, 2000) == 2375
}

test "with no weight on any voyage, a ship is rated at nothing" {
  expect rating(handy, [], 500) == 0
  expect rating(handy, [Weighted { route: rich_route, weight: 0 }], 500) == 0
}

test "the average ship has 100 points" {
  expect points([10_000, 20_000, 30_000]) == [50, 100, 150]
  expect points([1, 1, 7]) == [33.33, 33.33, 233.33]
  expect points([2, 7]) == [44.44, 155.56]
  expect points([0, 0]) == [0, 0]
  expect points([]).is_empty()
}

test "the richest voyage that can be entered doesn't overflow" {
  giant = Particulars { ..handy, capacity: 600_000, speed: 25 }
  voyage = Voyage {
    ..crossing,
    distance: 1,
    parcel: 600_000,
    freight_rate: 500,
    port_days: 1,
    dues: 0,
  }

  many = List.filled(1000, Weighted { route: Route { ..rich_route, voyage }, weight: 100 })
  best = rating(giant, many, 100)
  expect best == 299_999_500
  expect points(List.filled(1000, best)).all(one => one == 100)
}
