test "a row is searched as a list would be" (row: [u32; 8], pick: u8) {
  lane = Int(pick % 8)
  for k in 0..8 {
    expect (mask_below(row, row[lane]) >> k) & 1 == u64(Int(row[k] < row[lane]))
    expect (mask_above(row, row[lane]) >> k) & 1 == u64(Int(row[k] > row[lane]))
  }

  same = mask_equal(row, row[lane])
  expect lowest_lane(same) == row.find(row[lane]) and lowest_lane(from_lane(same, lane)) == lane
  expect highest_lane(same) == row.find_last_where(word => word == row[lane])
  expect first_at_most(row, row[lane]) == row.find_where(word => word <= row[lane])
  expect least_below(row, lane) == (row[..lane].min() else u32.max_value())
  expect least_from(row, lane) == (row[lane..].min() else u32.max_value())
  expect least(row) == min(least_below(row, lane), least_from(row, lane))
  expect least_except(row, lane) == min(least_below(row, lane), least_from(row, lane + 1))
}

test "a row's changes leave the other lanes alone" {
  var row: [u32; 4] = [10, 20, 30, 40]
  raise(edit row, 2, 5)
  lower(edit row, 1, 15)
  expect row == [0, 25, 30, 40]
  make_gap(edit row, 1)
  expect row == [0, 25, 25, 30]
}
