fn stake(points: Int, days: Size) -> Stake { Stake { points: Points.units(points * 100), days } }

fn payouts(earnings: Earnings, stakes: [Stake]) -> List<Usd> {
  share_out(earnings, stakes) else panic("some ship was in service")
}

test "money goes by points times days" {
  expect payouts(900, [stake(50, 30), stake(150, 20), stake(100, 0)]) == [300, 600, 0]
}

test "an odd cent goes to the ship that rounding cost the most, and never to an idle one" {
  expect payouts(1, [stake(100, 0), stake(100, 1), stake(100, 2)]) == [0, 0.33, 0.67]
  expect payouts(1, [stake(100, 5), stake(100, 5), stake(100, 5)]) == [0.34, 0.33, 0.33]
}

test "a loss is shared by days, whatever the points" {
  expect payouts(-1, [stake(100, 0), stake(100, 1), stake(100, 2)]) == [0, -0.33, -0.67]
  expect payouts(-1, [stake(0, 5), stake(100, 5), stake(200, 5)]) == [-0.34, -0.33, -0.33]
}

test "days alone decide when no ship in service has points" {
  expect payouts(400, [stake(0, 10), stake(0, 30), stake(300, 0)]) == [100, 300, 0]
}

test "nothing can be paid when no ship was in service" {
  expect share_out(400, [stake(100, 0)]) is none
  expect share_out(400, []) is none
}

// Few values, so that ships often tie for a cent.
type Few = Int where 0 <= it <= 4

test "the shares are those of Stet's own largest remainder method" (
  earnings: Earnings,
  fleet: List<(Few, Few)>,
) {
  stakes = fleet.map(((points, days)) => stake(points, days)) + [stake(1, 1)]
  weights =
    stakes.map(one => if earnings < 0 { Int(one.days) } else { one.points.units * one.days })
  expect share_out(earnings, stakes) == earnings.split_by_weights(weights)
}

test "the most that can be entered is shared among a thousand ships without overflow" {
  stakes = [stake(99_001, 366)] + List.filled(999, stake(1, 366))
  shares = payouts(1_000_000_000_000, stakes)
  expect shares[0] == 990_010_000_000 and shares[1..].all(share => share == 10_000_000)
  expect payouts(-1_000_000_000_000, stakes) == List<Usd>.filled(1000, -1_000_000_000)
}
