// The expected figures were worked out apart from this program, in exact fractions.
import json
import test_tabs { BrowserTab, css, open_tab }
import ../driving { rows_in, set_fuel_price, store_pool, store_text }
import ../rules/example { example_pool }
import ../rules/pool { Pool }
import ../rules/rating { Weight, rating }
import ../rules/samples { seesaw_pool }
import ../rules/ships { Ship }

with test_tabs

fn verdict(tab: BrowserTab) -> List<Text> { tab.texts(css(".verdict > *")) }

fn readings(tab: BrowserTab) -> List<Text> { tab.texts(css(".key strong")) }

test "the thrifty ship is behind at a dollar under the price that's named, and ahead at it" {
  tab = open_tab("/compare")
  expect verdict(tab) == [
    "Arctic Tern overtakes Niger Star when fuel reaches $738 a tonne",
    "That’s $118 above today’s price, with the weights in use.",
  ]
  expect readings(tab) == ["140.80", "149.53"]
  set_fuel_price(tab, "737")
  expect readings(tab) == ["146.06", "146.14"]
  set_fuel_price(tab, "738")
  expect readings(tab) == ["146.11", "146.10"]
  set_fuel_price(tab, "900")
  expect verdict(tab)[1] == "That’s $162 below today’s price, with the weights in use."
}

test "each way that two ships can compare has its own sentence" {
  tab = open_tab("/compare")
  tab.type("Thrifty ship", "Niger Star")
  expect tab.value("Thirsty ship") == "2"
  expect verdict(tab)[0] == "Arctic Tern overtakes Niger Star when fuel reaches $738 a tonne"
  tab.type("Thrifty ship", "Sooty Tern")
  expect verdict(tab)[0] == "Sooty Tern and Arctic Tern are level at every price"
  tab.type("Thirsty ship", "Coral Orchid")
  expect verdict(tab)[0] == "Sooty Tern starts ahead of Coral Orchid, and is never overtaken"
  tab.type("Thrifty ship", "Coral Orchid")
  expect verdict(tab)[0] == "Coral Orchid never overtakes Sooty Tern"
}

test "the chart draws each ship's own points, and marks where they cross" {
  tab = open_tab("/compare")

  // The axis goes up to 300. The 27th corner is at $620, where the two have 140.80 and 149.53.
  expect tab.texts(css(".level")).last() == "300"
  for (line, corner) in [(".chaser", "27.37,53.07"), (".leader", "27.37,50.16")] {
    expect (tab.attribute(css(line), "points") else "").split(' ').list()[26] == corner
  }

  (plot, mark) = (tab.bounding_box(css(".plot")), tab.bounding_box(css(".pass")))
  expect (100.0 + (mark.x + mark.width / 2.0 - plot.x) / plot.width * 1900.0 - 738.0).abs() < 3.0
  expect (300.0 - (mark.y + mark.height / 2.0 - plot.y) / plot.height * 300.0 - 146.1).abs() < 1.5
}

test "pointing at the chart reads it, and leaves the pool's price alone" {
  tab = open_tab("/compare")
  tab.point_at(css(".plot"), tab.bounding_box(css(".plot")).width * 9.0 / 19.0, 50.0)
  expect tab.is_visible("Points at $1,000 a tonne") and readings(tab) == ["163.38", "134.89"]
  expect tab.value("Fuel, $ a tonne") == "620"
}

test "each weighting shows every owner's gain, and its own price for overtaking" {
  tab = open_tab("/compare")
  expect tab.texts(css(".weightings th"))[1..6] == [
    "Kallis Maritime",
    "Halvorsen Tank",
    "Lim Brothers",
    "Okafor Lines",
    "Arctic Tern overtakes",
  ]
  expect rows_in(tab, ".weightings") == [
    "Pool agreement | No change | No change | No change | No change | at $774 | Use",
    "Long-haul boom | +$553,815.15 | −$441,206.11 | +$104,386.54 | −$216,995.58 | at $1,063 | Use",
    "Hard winter | −$168,838.56 | +$296,396.86 | −$215,473.34 | +$87,915.04 | at $738 | In use",
  ]

  gulf = tab.bounding_box(css("tr:nth-child(2) .mix .voyage-0"))
  expect (gulf.width / tab.bounding_box(css("tr:nth-child(2) .mix")).width - 0.45).abs() < 0.01

  tab.click("Use Long-haul boom")
  expect verdict(tab)[0] == "Arctic Tern overtakes Niger Star when fuel reaches $1,063 a tonne"
}

test "each gain stays under its own owner, however the owners are ordered or named" {
  tab = open_tab("/compare")
  var pool = example_pool()
  ships = pool.ships.values()

  // Kallis's ships are entered again last, and two owners get names that a column might have.
  for ship in ships[..2] {
    spells = pool.spells_of(ship.id)
    pool.remove_ship(ship.id)
    pool.put_ship(ship)
    for spell in spells { pool.put_spell(spell) }
  }

  text = json.encode(pool).replace("Lim Brothers", "actions").replace("Okafor Lines", "A.P. “O”, 1")
  store_text(tab, text)
  expect tab.texts(css(".weightings th"))[1..5]
    == ["Halvorsen Tank", "actions", "A.P. “O”, 1", "Kallis Maritime"]
  expect rows_in(tab, ".weightings")[1]
    == "Long-haul boom | −$441,206.11 | +$104,386.54 | −$216,995.58 | +$553,815.15 | at $1,063 | Use"
}

test "a weighting can put the thrifty ship ahead from the start, or never" {
  tab = open_tab("/compare")
  tab.type("Thirsty ship", "Jade Orchid")
  expect overtaking_column(tab) == ["at $1,372", "Never", "Starts ahead"]
}

test "when the benchmark is removed, the next weighting takes its place" {
  tab = open_tab("/compare")
  tab.click("Remove Pool agreement")
  expect rows_in(tab, ".weightings")[1].starts_with("Hard winter | −$722,653.71 | +$737,602.97 |")
}

test "the screen moves on when another tab removes a ship that it's comparing" {
  tab = open_tab("/compare")
  tab.type("Thrifty ship", "Little Egret")
  other = open_tab("/fleet")
  other.click("Edit Little Egret")
  other.click("Remove")
  expect verdict(tab)[0] == "Arctic Tern overtakes Niger Star when fuel reaches $738 a tonne"
}

test "a lead that changes hands three times is told in order" {
  tab = open_tab("/compare")
  store_pool(tab, seesaw_pool())
  tab.reload()
  expect verdict(tab) == [
    "Auk overtakes Brute when fuel reaches $376 a tonne",
    "That’s $124 below today’s price, with the weights in use. Brute goes ahead at $706. Auk goes ahead at $1,501.",
  ]
  expect tab.texts(css(".pass")) == ["$376", "$706", "$1,501"]

  // A phone has no room for the second price beside the first.
  tab.resize(360, 800)
  expect tab.texts(css(".pass span")) == ["$376", "$1,501"] and tab.count(css(".pass")) == 3
}

test "a weighting whose voyages have all been removed is said to pay by days alone" {
  tab = open_tab("/compare")
  var pool = example_pool()
  for voyage in 0..4 { pool.remove_voyage(voyage) }
  store_pool(tab, pool)

  // Kallis's ships can make neither voyage that's left, and have 50 of the fleet's 229 days.
  expect rows_in(tab, ".weightings")[1].starts_with("Long-haul boom | +$1,061,641.37 |")
  warning = "With “Long-haul boom”, no ship in service has any points. Gains that involve it come from sharing by days in service alone."
  expect tab.texts(css(".alert")) == [warning]

  tab.type("Compared with", "Long-haul boom")
  tab.click("Points")
  expect tab.texts(css(".gain"))[0] == "−$1,061,641.37"
  expect tab.texts(css(".alert")) == [warning]
}

fn overtaking_column(tab: BrowserTab) -> List<Text> {
  rows_in(tab, ".weightings").map(row => "{row.split('|').list()[5].trim()}")
}

test "a ship that starts ahead still has the price at which she overtakes, or is overtaken" {
  tab = open_tab("/")
  tab.click("Pool agreement")
  tab.type("Weight of Gulf diesel", "50")
  tab.click("Save these weights")
  tab.type("Name", "Trial")
  tab.click("Save")
  tab.click("Compare")
  tab.type("Thrifty ship", "Niger Star")
  tab.type("Thirsty ship", "Aegean Atlas")
  expect overtaking_column(tab) == ["Starts ahead", "Never", "Starts ahead", "at $1,627"]
  tab.type("Thirsty ship", "Arctic Tern")
  expect overtaking_column(tab)[0] == "Starts ahead, overtaken at $774"
  expect overtaking_column(tab)[2] == "Starts ahead, overtaken at $738"
}

// Works out a row's words by rating both ships at every price.
fn expected_row(pool: Pool, thrifty: Ship, thirsty: Ship) -> Text {
  basket = pool.basket(pool.weights)
  var was_ahead = false, starts_ahead = false, overtaken_at: Int? = none
  for price in 100..=2000 {
    gap = rating(thrifty.particulars, basket, price) - rating(thirsty.particulars, basket, price)
    if price == 100 {
      starts_ahead = gap > 0
    } else if gap > 0 and not was_ahead {
      return "at ${price.with_commas()}"
    }

    if gap < 0 and overtaken_at is none { overtaken_at = price }
    was_ahead = gap > 0
  }

  if not starts_ahead { return "Never" }
  "Starts ahead{overtaken_at.map(price => ", overtaken at ${price.with_commas()}") else ""}"
}

type Hull = Int where 0 <= it <= 7

test "whatever the weights, a row agrees with the two ships' ratings at every price" (
  weights: [Weight; 6],
  thrifty: Hull,
  thirsty: Hull,
) {
  set_time_limit(120s)
  var pool = example_pool()
  for voyage, weight in weights { pool.set_weight(voyage, weight) }
  pool.save_weighting(1, "Pool agreement", pool.weights)
  tab = open_tab("/compare")
  store_pool(tab, pool)
  for (a, b) in [(thrifty, thirsty), (thirsty, thrifty), (6, 0), (0, 6)] {
    if a == b { continue }
    tab.type("Thrifty ship", pool.ships[a].name)
    tab.type("Thirsty ship", pool.ships[b].name)
    expect overtaking_column(tab)[0] == expected_row(pool, pool.ships[a], pool.ships[b])
  }
}
