test "work with a gap after it is held by its own deadline" {
  expect Load.due(3, 10).then(Load.due(4, 50)) == Load { cycles: 7, latest_start: 7 }
}

test "a long piece pushes the one before it earlier" {
  expect Load.due(3, 10).then(Load.due(8, 12)) == Load { cycles: 11, latest_start: 1 }
}

test "no_load changes nothing on either side" (cycles: u32, deadline: Time) {
  load = Load.due(cycles, deadline)
  expect no_load.then(load) == load and load.then(no_load) == load
}
