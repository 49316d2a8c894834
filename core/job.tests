test "a job's values may add up to the largest Int, and no further" {
  mandatory = Stage { cycles: 1, value: Int.max_value() - 1 }
  small = Stage { cycles: 1, value: 1 }
  expect has_countable_value(mandatory, [small])
  expect not has_countable_value(mandatory, [small, small])
}
