import ./samples { crossing, deep_port, handy }
import ./voyages { Route, Voyage }

const thirsty = Particulars { ..handy, capacity: 40_000, fuel_at_sea: 40, fuel_in_port: 10 }

fn weighted(voyage: Voyage, weight: u8) -> Weighted {
  Weighted { route: Route { voyage, from: deep_port, to: deep_port }, weight }
}

test "a thrifty ship overtakes at the first dollar past where the lines meet" {
  // The large ship earns $200,000 more and burns 340 tonnes more, so they're level at $588.24.
  basket = [weighted(crossing, 1)]
  expect overtaking_prices(handy, thirsty, basket) == [589]
  expect overtaking_prices(thirsty, handy, basket).is_empty()
}

test "being level isn't being ahead" {
  // At $17 a tonne of cargo, they're level at exactly $500.
  expect overtaking_prices(handy, thirsty, [weighted(Voyage { ..crossing, freight_rate: 17 }, 1)])
    == [501]
  expect overtaking_prices(handy, handy, [weighted(crossing, 1)]).is_empty()
}

test "a ship that's ahead from the start never overtakes" {
  small_parcel = Voyage { ..crossing, parcel: 30_000 }
  expect overtaking_prices(handy, thirsty, [weighted(small_parcel, 1)]).is_empty()
}

test "a lead can be won, lost and won again" {
  // The small ship gains while the first voyage pays, and its lead fades once the large ship has
  // stopped sailing that one.
  basket = [
    weighted(Voyage { ..crossing, parcel: 30_000, freight_rate: 11, dues: 0 }, 75),
    weighted(Voyage { ..crossing, freight_rate: 51, dues: 0 }, 25),
  ]

  expect overtaking_prices(handy, thirsty, basket) == [376, 1501]
  expect overtaking_prices(thirsty, handy, basket) == [706]
}
