// Shares earnings by points and days in service, and a loss by days alone.
import ./cents { are_odd_cents_fair, split }
import ./rating { Points }
import ./units { Earnings, Usd }

// What one ship brings to the share-out.
pub data Stake { points: Points, days: Size } where points >= 0

// How the money is shared. `days_alone` is for earnings when no ship in service has points.
// `unpaid` is for a period in which no ship was in service, so that nobody can be paid or billed.
pub type Basis = points_and_days | days_alone | loss_by_days | unpaid

pub fn basis_for(earnings: Earnings, stakes: [Stake]) -> Basis {
  if stakes.all(stake => stake.days == 0) { return :unpaid }
  if do_points_count(earnings, stakes) { return :points_and_days }
  if earnings < 0 { :loss_by_days } else { :days_alone }
}

// Points have no say in a loss, or a ship would gain by being barred. Nor have they if no ship in
// service has any, since the money still has to be paid.
fn do_points_count(earnings: Earnings, stakes: [Stake]) -> Bool {
  earnings >= 0 and stakes.any(stake => stake.points > 0 and stake.days > 0)
}

pub spec fn weight_of(stake: Stake, earnings: Earnings, stakes: [Stake]) -> Int {
  if earnings < 0 { return stake.days }
  has_points = any one in stakes { one.points > 0 and one.days > 0 }
  if has_points { stake.points.units * stake.days } else { stake.days }
}

// Returns each stake's payout, or none if no ship was in service on any day. The cents that are
// left over from rounding go to the ships that it cost the most.
pub fn share_out(earnings: Earnings, stakes: [Stake]) -> List<Usd>? {
  claim (result is none) == every stake in stakes { stake.days == 0 }
  claim if result is some(payouts) {
    payouts.size == stakes.size and payouts.sum(payout => payout.units) == earnings.units
  }

  claim if result is some(payouts) {
    every i, stake in stakes {
      if stake.days == 0 { payouts[i] == 0 }
    }
  }

  // Each payout is less than a cent from its exact share.
  claim if result is some(payouts) {
    whole = stakes.sum(stake => weight_of(stake, earnings, stakes))
    every i, stake in stakes {
      (payouts[i].units * whole - earnings.units * weight_of(stake, earnings, stakes)).abs() < whole
    }
  }

  claim if result is some(payouts) {
    are_odd_cents_fair(
      payouts.map(payout => payout.units.abs()),
      earnings.units.abs(),
      stakes.map(stake => weight_of(stake, earnings, stakes)),
    )
  }

  claim if result is some(payouts) {
    every i, a in stakes {
      every j, b in stakes {
        if a.points >= b.points and a.days >= b.days {
          payouts[i].units.abs() >= payouts[j].units.abs() - (if i > j { 1 } else { 0 })
        }
      }
    }
  }

  if stakes.all(stake => stake.days == 0) { return none }
  uses_points = do_points_count(earnings, stakes)
  weights =
    stakes.map(stake => if uses_points { stake.points.units * stake.days } else { stake.days })

  // The odd cents of a loss are placed as those of a gain are.
  split(earnings.units.abs(), weights)
    .map(cents => Usd.units(if earnings < 0 { -cents } else { cents }))
}
