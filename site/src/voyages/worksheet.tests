// Checks a worksheet as an owner would, from nothing but the figures that it shows.
import test_tabs { css, open_tab }
import ../driving { store_pool }
import ../rules/samples { crossing, handy, small_pool }
import ../rules/ships { Particulars }
import ../rules/units { FuelPrice, Knots, Miles, PortDays, TonnesADay }
import ../rules/voyages { Voyage }

with test_tabs

fn figure(cell: Str) -> F64 {
  cell.replace("$", "").replace(",", "").to_float() else panic("that's a figure")
}

test "each sum on a worksheet follows from the figures beside it" (
  speed: Knots,
  fuel_at_sea: TonnesADay,
  fuel_in_port: TonnesADay,
  distance: Miles,
  port_days: PortDays,
  price: FuelPrice,
) {
  set_time_limit(120s)
  var pool = small_pool()
  for id in [2, 3] { pool.remove_ship(id) }
  particulars = Particulars { ..handy, speed, fuel_at_sea, fuel_in_port }
  pool.put_ship(Ship { ..pool.ships[1], particulars })
  pool.put_voyage(Voyage { ..crossing, distance, port_days })
  pool.fuel_price = price
  tab = open_tab("/voyages?voyage=1")
  store_pool(tab, pool)

  cells = tab.texts(css(".worksheet tbody tr:not([aria-hidden]) > :is(td, th)"))
  [cargo, days, fuel, freight, bill, dues, profit] =
    cells[1..].map(cell => figure(cell)) else panic("a row has seven figures")

  // Money is shown to the nearest dollar, and a trip lasts a day or more.
  expect freight == cargo * 20.0
  expect (bill - fuel * F64(price)).abs() < 0.501
  expect (profit - (freight - bill - dues) / days).abs() < 1.01
}
