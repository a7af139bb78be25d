// The pool's methods are proved to leave the rest of it alone. These check that each control makes
// the change that it should, and no other, by comparing all that the browser has saved.
import test_tabs { BrowserTab, open_tab, role }
import ./driving { expect_stored, fill_in, set_fuel_price, store_pool }
import ./rules/example { example_pool }
import ./rules/pool { Pool }
import ./rules/samples { day }
import ./rules/service { Period, Spell }
import ./rules/ships { Particulars, Port, Ship }
import ./rules/voyages { Voyage }

with test_tabs

// Nothing is as it is on a first visit, so a part that's reset shows.
fn used_pool() -> Pool {
  var pool = example_pool()
  pool.put_port(Port { id: 8, name: "Oulu", max_draught: 11, max_length: 200 })
  pool.put_spell(Spell { ..pool.spells[1], id: 4, reason: "Survey", last: day("2026-12-20") })
  pool.set_weight(0, 77)
  pool.benchmark_id = 3
  pool.fuel_price = 811
  pool.set_period(Period { first: day("2026-11-15"), last: day("2026-12-25") })
  pool.earnings = 1234.56
  pool
}

fn open_used(address: Str) -> BrowserTab {
  tab = open_tab(address)
  store_pool(tab, used_pool())
  tab
}

test "the weights, the fuel price and the benchmark each change alone" {
  var pool = used_pool()
  tab = open_used("/")
  tab.type("Weight of Baltic winter", "3")
  pool.set_weight(4, 3)
  expect_stored(tab, pool)

  set_fuel_price(tab, "900")
  pool.fuel_price = 900
  expect_stored(tab, pool)

  tab.type("Slide the fuel price", "901")
  pool.fuel_price = 901
  expect_stored(tab, pool)

  tab.click("Save these weights")
  tab.type("Name", "Pool agreement")
  tab.click("Replace")
  pool.save_weighting(1, "Pool agreement", pool.weights)
  expect_stored(tab, pool)

  tab.click("Long-haul boom")
  pool.weights = pool.weightings[2].weights
  expect_stored(tab, pool)

  tab.type("Compared with", "Long-haul boom")
  pool.benchmark_id = 2
  expect_stored(tab, pool)

  tab.click("Compare")
  tab.click("Remove Hard winter")
  pool.remove_weighting(3)
  expect_stored(tab, pool)
}

test "the earnings and each spell change alone" {
  var pool = used_pool()
  tab = open_used("/payouts")
  tab.click("Enter earnings")
  fill_in(tab, [("The pool’s net earnings", "99.01"), ("Last day", "2026-12-31")])
  tab.click("Save")
  pool.earnings = 99.01
  pool.set_period(Period { ..pool.period, last: day("2026-12-31") })
  expect_stored(tab, pool)

  tab.click("Edit Engine repairs of Sooty Tern")
  tab.type("Which ship", "Niger Star")
  tab.click("Save")
  pool.put_spell(Spell { ..pool.spells[2], ship: 6 })
  expect_stored(tab, pool)

  tab.click("Edit Survey of Aegean Titan")
  tab.click("Remove")
  pool.remove_spell(4)
  expect_stored(tab, pool)
}

test "a ship changes alone, and keeps her old ban when she gets another" {
  var pool = used_pool()
  tab = open_used("/fleet")
  tab.click("Edit Coral Orchid")
  tab.type("Ports that refuse her, whatever her size", "san")
  tab.click(role(:option, "Santos"))
  tab.click("Save")
  coral = copy pool.ships[5]
  pool.put_ship(Ship {
    ..coral,
    particulars: Particulars { ..coral.particulars, banned_from: [3, 5] },
  })

  expect_stored(tab, pool)

  tab.click("Edit Sooty Tern")
  tab.click("Remove")
  pool.remove_ship(3)
  expect_stored(tab, pool)
}

test "a port changes alone" {
  var pool = used_pool()
  tab = open_used("/ports")
  tab.click("Edit Porvoo")
  tab.type("Greatest length", "199")
  tab.click("Save")
  pool.put_port(Port { ..pool.ports[4], max_length: 199 })
  expect_stored(tab, pool)

  tab.click("Edit Oulu")
  tab.click("Remove")
  pool.remove_port(8)
  expect_stored(tab, pool)
}

test "a voyage changes alone, and keeps its weight" {
  var pool = used_pool()
  tab = open_used("/voyages?voyage=0")
  tab.click("Edit this voyage")
  tab.type("Discharge at", "Oulu")
  tab.click("Save")
  pool.put_voyage(Voyage { ..pool.voyages[0], discharge_port: 8 })
  expect_stored(tab, pool)

  tab.click("Edit this voyage")
  tab.click("Remove")
  pool.remove_voyage(0)
  expect_stored(tab, pool)
}
