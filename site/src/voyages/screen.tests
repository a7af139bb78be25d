// The expected figures were worked out apart from this program, in exact fractions.
import test_tabs { css, open_tab }
import ../driving { fill_in, rows_in, set_fuel_price }

with test_tabs

test "the overview has each daily profit, or what bars the ship" {
  tab = open_tab("/voyages")
  rows = rows_in(tab, ".overview")
  expect rows[0]
    == "Aegean Atlas | $48,813 | $36,719 | Too deep | Too deep | No ice class | Too deep | $12,830"
  expect rows[2]
    == "Arctic Tern | $9,872 | $21,134 | $23,397 | $28,285 | $31,927 | $27,456 | $24,483"
  expect rows[5]
    == "Coral Orchid | $13,161 | $25,604 | Refused | $27,119 | No ice class | Too deep | $8,527"
  expect tab.texts(css(".overview th"))[5] == "Baltic winter (30%)"
}

test "a worksheet shows the sums, with the best ship first and the barred ones last" {
  tab = open_tab("/voyages")
  tab.click("Irish Sea shuttle")
  expect tab.is_visible("Up to 26,000 t at $13.00 a tonne")
  expect tab.is_visible("680 miles each way, 3.5 days in port, fuel at $620")
  expect tab.texts(css(".call a")) == ["Rotterdam", "Dublin"]

  // 1,360 miles at 12.5 knots is 4.53 days on 11.5 tonnes, and then there are 3.5 on 2.5 tonnes.
  rows = rows_in(tab, ".worksheet")
  expect rows[0] == "Little Egret | 26,000 | 8.03 | 60.845 | $338,000 | $37,724 | $70,000 | $28,677"
  expect rows[1] == "Arctic Tern | 26,000 | 7.86 | 84.190 | $338,000 | $52,198 | $70,000 | $27,456"
  expect rows[3] == "Aegean Atlas | Dublin: too deep"

  // The second bar is 27,456 / 28,677 of the first.
  bar = css(".worksheet tbody tr:nth-child(2) .bar")
  expect (tab.attribute(bar, "style") else "").contains("0.957")
}

test "a worksheet's tonnes of fuel, at the price, come to its bill" {
  tab = open_tab("/voyages?voyage=0")

  // 36.78 days on 52 tonnes and 5 on 8 are 1,952.56 tonnes, which at $620 cost $1,210,587.20.
  expect rows_in(tab, ".worksheet")[0]
    == "Aegean Atlas | 90,000 | 41.78 | 1,952.560 | $3,870,000 | $1,210,587 | $620,000 | $48,813"
}

test "a loss is shown as one, though it counts as nothing" {
  tab = open_tab("/")
  set_fuel_price(tab, "2000")
  tab.click("Voyages")
  expect rows_in(tab, ".overview")[0]
    == "Aegean Atlas | -$15,680 | -$26,875 | Too deep | Too deep | No ice class | Too deep | $0"
}

test "a link to a voyage that has gone shows them all" {
  tab = open_tab("/voyages?voyage=99")
  expect tab.texts(css("[role=tab][aria-selected=true]")) == ["All voyages"]
}

test "a new voyage opens at its worksheet, and joins the basket" {
  tab = open_tab("/voyages")
  tab.click("Add a voyage")
  fill_in(tab, [
    ("Name", "Gulf run"),
    ("Load at", "Houston"),
    ("Distance, one way", "2400"),
    ("Time in both ports", "4"),
    ("Cargo on offer", "50000"),
    ("Freight rate", "20.50"),
    ("Port and canal dues", "30000"),
  ])

  tab.click("Save")
  expect tab.count(css("dialog .field-error")) == 1
  tab.type("Discharge at", "Dublin")
  tab.click("Save")
  expect rows_in(tab, ".worksheet")[2]
    == "Little Egret | 26,000 | 20.00 | 194.000 | $533,000 | $120,280 | $30,000 | $19,136"
  tab.click("Points")
  expect tab.texts(css(".share"))[6] == "9.1%"
}

test "an edit changes only what was typed" {
  tab = open_tab("/voyages?voyage=5")
  tab.click("Edit this voyage")
  tab.type("Freight rate", "14")
  tab.click("Save")
  expect tab.texts(css(".call a")) == ["Rotterdam", "Dublin"]
  expect rows_in(tab, ".worksheet")[0]
    == "Little Egret | 26,000 | 8.03 | 60.845 | $364,000 | $37,724 | $70,000 | $31,915"
}

test "a removed voyage leaves the basket, and the rest share its weight" {
  tab = open_tab("/voyages?voyage=4")
  tab.click("Edit this voyage")
  tab.click("Remove")
  expect tab.texts(css(".overview th"))[1] == "Gulf diesel (21.4%)"
}
