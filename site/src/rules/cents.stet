// Splits whole cents by weights. Stet's split_by_weights gives the same shares, but its claims
// don't say who gets an odd cent.

// How far a share is below its exact figure, in parts of a cent of which `whole` make one. It's
// negative if the share was rounded up.
pub spec fn shortfall(share: Int, total: Int, weight: Int, whole: Int) -> Int {
  total * weight - share * whole
}

// A share that was rounded up would have lost more by rounding down than any that wasn't, or would
// have lost the same and comes earlier.
pub spec fn are_odd_cents_fair(shares: [Int], total: Int, weights: [Int]) -> Bool {
  whole = weights.sum()
  shares.size == weights.size and every i, share in shares {
    every j, other in shares {
      is_up = shortfall(share, total, weights[i], whole) < 0
      lost = shortfall(share - 1, total, weights[i], whole)
      other_lost = shortfall(other, total, weights[j], whole)
      if is_up and other_lost >= 0 { lost > other_lost or (lost == other_lost and i < j) }
    }
  }
}

// Each share is rounded down, and the cents that are left go to those that lost the most by that.
pub fn split(total: Size, weights: [Int]) -> List<Int> {
  require weights.all(weight => weight >= 0) and weights.sum() > 0
  claim result.size == weights.size and result.sum() == total
  claim every i, weight in weights {
    result[i] >= 0 and shortfall(result[i], total, weight, weights.sum()).abs() < weights.sum()
  }

  claim are_odd_cents_fair(result, total, weights)
  claim every i, a in weights {
    every j, b in weights {
      if a >= b {
        result[i] >= result[j] - (if i > j { 1 } else { 0 })
      }
    }
  }

  whole = weights.sum()
  var shares = List<Int>(), short = List<Int>()
  for at, weight in weights {
    invariant shares.size == at and short.size == at
    invariant every i in 0..at {
      short[i] == shortfall(shares[i], total, weights[i], whole) and 0 <= short[i] < whole
    }

    invariant short.sum() == total * weights[..at].sum() - shares.sum() * whole

    exact = i128(total) * weight
    shares.push(Int(exact / whole))
    short.push(Int(exact % whole))
  }

  var left = total - shares.sum()
  while left > 0 {
    invariant shares.size == weights.size and short.size == weights.size
    invariant left >= 0 and left == total - shares.sum() and short.sum() == left * whole
    invariant every i, weight in weights {
      short[i] == shortfall(shares[i], total, weight, whole) and short[i].abs() < whole
    }

    invariant every i, a in short {
      every j, b in short { a + whole > b or (a + whole == b and i < j) }
    }

    next = first_greatest(short)
    prove short[next] > 0
    shares[next] += 1
    short[next] -= whole
    left -= 1
  }

  prove every i, a in weights {
    every j, b in weights {
      if a >= b {
        shares[i] >= shares[j] - (if i > j { 1 } else { 0 })
      }
    }
  } by {
    prove total * a >= total * b
    prove (shares[j] - shares[i]) * whole <= short[i] - short[j]
  }

  shares
}

fn first_greatest(numbers: [Int]) -> Int {
  require not numbers.is_empty()
  claim 0 <= result < numbers.size
  claim every i, number in numbers {
    number < numbers[result] or (number == numbers[result] and result <= i)
  }

  var best = 0
  for at, number in numbers {
    if number > numbers[best] { best = at }
  }

  best
}
