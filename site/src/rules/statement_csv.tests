import ./samples { handy, small_pool }
import ./ships { Particulars, Ship }
import ./statement { settle }
import ./units { Earnings, Name, Usd }

test "a loss stays a number, and a name can't run as a formula" {
  var pool = small_pool()
  pool.earnings = -300
  pool.put_ship(Ship { id: 2, name: "=1+1", owner: "Bo, Inc.", particulars: handy })
  rows = write(settle(pool, pool.weights), pool.period).lines()
  expect rows.size == 4
  expect rows[2] == `"2027-01-01","2027-01-31","Bo, Inc.","'=1+1","100.00","31","-100.00"`
}

test "the file has a row for each ship, and its payouts add up to the earnings" (
  fleet: List<(Name, Particulars)>,
  earnings: Earnings,
) {
  var pool = small_pool()
  pool.earnings = earnings
  for i, (owner, particulars) in fleet {
    pool.put_ship(Ship { id: 10 + i, name: "Ship {i}", owner, particulars })
  }

  statement = settle(pool, pool.weights)
  rows = csv.rows(write(statement, pool.period), ',')[1..]
  expect rows.map(row => row[3..].join(" "))
    == statement.lines.map(line => "{line.ship.name} {line.points} {line.days} {line.payout}")
  expect rows.sum(row => Usd.read(row[6]) else panic("that's a sum")) == earnings
}
