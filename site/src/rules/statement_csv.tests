import ./closing { closing_statement }
import ./reckoning { reckon }
import ./samples { close, handy, small_pool, spell }
import ./ships { Particulars, Ship }
import ./units { Earnings, Name, Usd }

test "a loss stays a number, and a name can't run as a formula" {
  var pool = small_pool()
  pool.earnings = -300
  pool.put_ship(Ship { id: 2, name: "=1+1", owner: "Bo, Inc.", particulars: handy })
  rows = write(closing_statement(pool)).lines()
  expect rows.size == 4
  expect rows[2]
    == `"2027-01-01","2027-01-31","Bo, Inc.","'=1+1","100.00","31","-100.00","Days alone"`
}

test "the file has a row for each ship, and its payouts add up to the earnings" (
  fleet: List<(Name, Particulars)>,
  earnings: Earnings,
) {
  var pool = small_pool()
  pool.earnings = earnings
  for i, (owner, particulars) in fleet {
    pool.put_ship(Ship { id: 10 + i, name: "Ship {i}", owner, particulars })
  }

  reckoning = reckon(pool, pool.weights)
  rows = csv.rows(write(closing_statement(pool)), ',')[1..]
  expect rows.map(row => row[3..7].join(" "))
    == reckoning.lines.map(line => "{line.ship.name} {line.points} {line.days} {line.payout}")
  expect rows.sum(row => Usd.read(row[6]) else panic("that's a sum")) == earnings
}

test "a share's basis is points and days only if points decided" {
  (earnings, weight, basis) = each(
    (1, 50, "Points and days"),
    (0, 50, "Points and days"),
    (-1, 50, "Days alone"),
    (1, 0, "Days alone"),
  )

  var pool = small_pool()
  pool.earnings = Usd.units(earnings)
  for voyage in 1..=2 { pool.set_weight(voyage, weight) }
  expect csv.rows(write(closing_statement(pool)), ',').map(row => row[7])
    == ["Basis", basis, basis, basis]
}

test "adjustments that aren't zero follow the shares, oldest period first" {
  var pool = small_pool()
  pool.set_weight(2, 0)
  pool.earnings = 620
  close(edit pool)
  february = pool.period
  close(edit pool)
  pool.correct_earnings(february, 10)
  pool.put_spell(spell("2027-01-01", "2027-01-11"))
  pool.set_weight(2, 50)
  pool.remove_ship(3)
  expect csv.rows(write(closing_statement(pool)), ',')[1..].map(row => row.join(",")) == [
    "2027-03-01,2027-03-31,Ann,Auk,98.65,31,0.00,Points and days",
    "2027-03-01,2027-03-31,Bo,Brute,101.35,31,0.00,Points and days",
    "2027-01-01,2027-01-31,Ann,Auk,150.00,20,-66.86,Adjustment",
    "2027-01-01,2027-01-31,Ann,Crake,150.00,31,66.86,Adjustment",
    "2027-02-01,2027-02-28,Ann,Auk,150.00,28,5.00,Adjustment",
    "2027-02-01,2027-02-28,Ann,Crake,150.00,28,5.00,Adjustment",
  ]
}
