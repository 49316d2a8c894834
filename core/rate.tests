test "rates that a float couldn't tell apart are ordered" {
  most = Int.max_value()
  lower = Rate { value: most, cycles: most - 1 }
  higher = Rate { value: most - 1, cycles: most - 2 }
  expect lower.is_below(higher) and not higher.is_below(lower)
}

test "equal fractions tie" {
  (half, two_quarters) = (Rate { value: 1, cycles: 2 }, Rate { value: 2, cycles: 4 })
  expect not half.is_below(two_quarters) and not two_quarters.is_below(half)
}

test "every real rate is below priceless" (rate: Rate) {
  expect rate.is_below(priceless) == (rate.cycles > 0)
  expect not priceless.is_below(rate)
}
