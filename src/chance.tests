test "groups that agree have no variance" {
  expect variance([5.0, 5.0, 5.0]) == 0.0 and variance([2.0, 5.0, 8.0]) == 18.0
}

// The true total is 100 in the first, and 16 in the second, and each is its own variance.
test "a shortfall is judged by the variance of the true total" {
  expect shortfall(4.0, 60.0, 1.0) == 40.0 and shortfall(4.0, 0.0, 1.0) == 16.0
  expect shortfall(3.0, 25.0, 0.0) == 15.0
}

test "factors reach any total that the groups span, and keep their mean" (
  counts: List<u16>,
  percent: u8,
) {
  totals = [0.0, 1000.0] + counts.map(count => F64(count))
  target = F64(totals.size * (1 + Int(percent) % 99) * 10)
  factors = factors_for(totals, target)
  expect (weighted_sum(totals, factors) - target).abs() < 0.01
  expect (factors.sum() - F64(totals.size)).abs() < 1e-6 and factors.all(factor => factor >= 0.0)
}

test "a total that's out of reach leaves the nearest groups" {
  expect factors_for([7.0, 7.0], each(0.0, 100.0)) == [1.0, 1.0]
  expect factors_for([7.0, 1e20], 0.0) == [2.0, 0.0]
}

test "the parts add up to the total, and each is its share" (weights: List<u8>, total: u16) {
  shares = [1.0] + weights.map(weight => F64(weight))
  parts = apportion(total, shares)
  expect parts.sum() == total
  for at, part in parts {
    expect (F64(part) - F64(total) * shares[at] / shares.sum()).abs() <= 1.0
    if shares[at] == 0.0 { expect part == 0 }
  }
}

test "there's nothing to share among weights of 0" { expect apportion(9, [0.0, 0.0]) == [0, 0] }
