// Wherever the page shows money that was shared by days alone, it says so, and nowhere else.
import test_tabs { css, open_tab }
import ./driving { go_to, store_pool }
import ./rules/pool { Pool }
import ./rules/samples { small_pool, spell }
import ./rules/service { Spell }
import ./rules/units { Usd }

with test_tabs

// Which of the two voyages have any weight.
data Mix { crossing: Bool, long_haul: Bool }

// Ann's ships can make both voyages, and Bo's only the long haul.
data Season { is_ann_out: Bool, is_fuel_dear: Bool, is_crossing_removed: Bool }

// At $1,700 a tonne, the crossing loses money and the long haul doesn't.
fn is_by_days_alone(mix: Mix, season: Season) -> Bool {
  crossing_pays = not (season.is_ann_out or season.is_fuel_dear or season.is_crossing_removed)
  not mix.long_haul and not (mix.crossing and crossing_pays)
}

fn weigh(edit pool: Pool, mix: Mix) {
  pool.set_weight(1, if mix.crossing { 30 } else { 0 })
  pool.set_weight(2, if mix.long_haul { 70 } else { 0 })
}

// The weightings are named "Plan 0", "Plan 1" and so on.
fn pool_with(season: Season, saved: [Mix], in_use: Mix) -> Pool {
  var pool = small_pool()
  for id, mix in saved {
    weigh(edit pool, mix)
    pool.save_weighting(id, "Plan {id}", pool.weights)
  }

  weigh(edit pool, in_use)
  if season.is_fuel_dear { pool.fuel_price = 1700 }
  if season.is_crossing_removed { pool.remove_voyage(1) }
  if season.is_ann_out {
    for ship in [1, 3] {
      pool.put_spell(Spell { ..spell("2027-01-01", "2027-01-31"), id: ship, ship })
    }
  }

  pool
}

test "each screen warns of just the weights behind its figures that pay by days alone" (
  season: Season,
  saved: [Mix; 3],
  in_use: Mix,
) {
  set_time_limit(120s)
  var pool = pool_with(season, saved, in_use)
  pool.benchmark_id = 1
  tab = open_tab("/")
  store_pool(tab, pool)
  warnings = tab.texts(css(".alert")).join(" ")
  expect warnings.contains("so the earnings are shared by days") == is_by_days_alone(in_use, season)
  for id, mix in saved {
    expect warnings.contains("“Plan {id}”") == (id == 1 and is_by_days_alone(mix, season))
  }

  tab.click("Compare")
  for id, mix in saved {
    expect tab.texts(css(".alert")).any(text => text.contains("“Plan {id}”"))
      == is_by_days_alone(mix, season)
  }
}

test "just when the pool has lost, each screen says that days decide, and none blames the weights" {
  set_time_limit(120s)
  is_laid_up = each(false, true)
  var pool = pool_with(
    Season { is_ann_out: is_laid_up, is_fuel_dear: false, is_crossing_removed: false },
    [Mix { crossing: false, long_haul: each(false, true) }],
    Mix { crossing: each(false, true), long_haul: false },
  )

  if is_laid_up {
    pool.put_spell(Spell { ..spell("2027-01-01", "2027-01-31"), id: 2, ship: 2 })
  }

  tab = open_tab("/")
  for cents in [-1, 0, 1] {
    pool.earnings = Usd.units(cents)
    store_pool(tab, pool)
    for screen in ["Points", "Compare", "Payouts"] {
      go_to(tab, screen)
      expect tab.has_text(css("main"), "A loss is shared by days") == (cents < 0)
      if cents >= 0 { continue }
      for words in ["has any points", "Give some weight", "to see who gains", "by her points"] {
        expect not tab.has_text(css("main"), words)
      }
    }
  }
}
