import ./samples { handy, small_pool }
import ./ships { Ship }
import ./statement { settle }

test "a loss stays a number, and a name can't run as a formula" {
  var pool = small_pool()
  pool.earnings = -300
  pool.put_ship(Ship { id: 2, name: "=1+1", owner: "Bo, Inc.", particulars: handy })
  rows = write(settle(pool, pool.weights), pool.period).lines()
  expect rows.size == 4
  expect rows[2] == `"2027-01-01","2027-01-31","Bo, Inc.","'=1+1","100.00","31","-100.00"`
}
