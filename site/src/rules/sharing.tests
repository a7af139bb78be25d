fn stake(points: Int, days: Size) -> Stake { Stake { points: Points.units(points * 100), days } }

fn payouts(earnings: Usd, stakes: [Stake]) -> List<Usd> {
  share_out(earnings, stakes) else panic("some ship was in service")
}

test "money goes by points times days" {
  expect payouts(900, [stake(50, 30), stake(150, 20), stake(100, 0)]) == [300, 600, 0]
}

test "an odd cent goes to the ship that rounding cost the most, and never to an idle one" {
  expect payouts(1, [stake(100, 0), stake(100, 1), stake(100, 2)]) == [0, 0.33, 0.67]
  expect payouts(1, [stake(100, 5), stake(100, 5), stake(100, 5)]) == [0.34, 0.33, 0.33]
}

test "a loss is shared in the same way" {
  expect payouts(-1, [stake(100, 0), stake(100, 1), stake(100, 2)]) == [0, -0.33, -0.67]
}

test "days alone decide when no ship in service has points" {
  expect payouts(400, [stake(0, 10), stake(0, 30), stake(300, 0)]) == [100, 300, 0]
}

test "nothing can be paid when no ship was in service" {
  expect share_out(400, [stake(100, 0)]) is none
  expect share_out(400, []) is none
}
