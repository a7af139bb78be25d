import ./samples { crossing, deep_port, handy, shallow_port, shallow_route }

test "a round trip worked out by hand" {
  // That's 16 days at sea on 20 tonnes, and 4 in port on 5.
  estimate = crossing.estimate(handy)
  expect estimate
    == Estimate { cargo: 30_000, sea_days: 16, days: 20, fuel: 340, freight: 600_000, dues: 30_000 }
  expect estimate.fuel_bill(500) == 170_000
  expect estimate.profit_line().at(500) == 20_000
  expect estimate.profit_line().at(2000) == -5500
}

test "a ship is paid for no more than the cargo on offer" {
  expect crossing.estimate(Particulars { ..handy, capacity: 90_000 }).freight == 1_000_000
}

test "days at sea go to the nearest hundredth" {
  expect days_to_sail(1000, 12.5) == 3.33
  expect days_to_sail(2000, 12.5) == 6.67
}

test "either port can bar a ship" {
  deep = Particulars { ..handy, draught: 12 }
  expect shallow_route.barrier(handy) is none
  expect shallow_route.barrier(deep) == some((shallow_port, Barrier.too_deep))
  backward = Route { ..shallow_route, from: shallow_port, to: deep_port }
  expect backward.barrier(deep) == some((shallow_port, Barrier.too_deep))
}

test "a day's profit matches the same sum in floating point" (
  voyage: Voyage,
  ship: Particulars,
  price: FuelPrice,
) {
  estimate = voyage.estimate(ship)
  sea_days = F64(estimate.sea_days.units) / 100.0
  port_days = F64(voyage.port_days.units) / 10.0
  expect (sea_days - F64(voyage.distance) / (F64(ship.speed.units) * 1.2)).abs() < 0.00501

  tonnes =
    (sea_days * F64(ship.fuel_at_sea.units) + port_days * F64(ship.fuel_in_port.units)) / 10.0
  freight = F64(min(ship.capacity, voyage.parcel) * voyage.freight_rate.units) / 100.0
  expected = (freight - F64(voyage.dues) - tonnes * F64(price)) / (sea_days + port_days)
  expect (F64(estimate.profit_line().at(price).units) / 1e6 - expected).abs() < 0.01
}
