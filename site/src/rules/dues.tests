import ./closing { closing_statement }
import ./pool { Pool }
import ./samples { close, day, handy, january, small_pool }
import ./ships { Ship }

fn listed(dues: Map<Text, Due>) -> List<Text> {
  dues.values().map(due => "{due.owner}: {due.share} + {due.adjustments} = {due.total()}")
}

// With these weights Ann's two ships share all the earnings, and Bo's has no points.
fn closed_with(period: Period, earnings: Usd) -> Pool {
  var pool = small_pool()
  pool.set_weight(2, 0)
  pool.set_period(period)
  pool.earnings = earnings
  close(edit pool)
  pool
}

test "an owner who has left is listed only while one of their ships has an adjustment" {
  var pool = closed_with(january, 620)
  pool.remove_ship(2)
  pool.earnings = 100
  pool.correct_earnings(january, 600)
  expect listed(dues_in([closing_statement(pool)])) == ["Ann: 100.00 + -20.00 = 80.00"]
  expect adjustments_in(closing_statement(pool)).map(one => "{one.entry.name}") == ["Auk", "Crake"]

  pool.correct_earnings(january, -93)
  expect listed(dues_in([closing_statement(pool)]))
    == ["Ann: 100.00 + -682.00 = -582.00", "Bo: 0.00 + -31.00 = -31.00"]
}

test "names that count as the same are one owner, under the latest spelling" {
  var pool = closed_with(january, 620)
  for id in 1..=3 { pool.remove_ship(id) }
  pool.put_ship(Ship { id: 4, name: "Dunlin", owner: "AN\u{ad}N", particulars: handy })
  pool.earnings = 100
  pool.correct_earnings(january, 600)
  expect listed(dues_in([closing_statement(pool)])) == ["AN\u{ad}N: 100.00 + -20.00 = 80.00"]
  close(edit pool)
  expect listed(dues_in_year(pool.closed, 2027))
    == ["AN\u{ad}N: 720.00 + -20.00 = 700.00", "Bo: 0.00 + 0.00 = 0.00"]
}

test "a statement counts toward the year that it ends in, and so do its adjustments" {
  november = Period { first: day("2026-11-01"), last: day("2026-11-30") }
  var pool = closed_with(november, 620)
  pool.set_period(Period { first: day("2026-12-01"), last: day("2027-01-01") })
  pool.earnings = 100
  pool.correct_earnings(november, 600)
  close(edit pool)
  pool.correct_earnings(november, 1000)

  expect years_of(pool.closed) == [2027, 2026] and years_of([]) == []
  expect listed(dues_in_year(pool.closed, 2026))[0] == "Ann: 620.00 + 0.00 = 620.00"
  expect listed(dues_in_year(pool.closed, 2027))[0] == "Ann: 100.00 + -20.00 = 80.00"
}
