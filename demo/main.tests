import system { FakeLog, FakeStdout }

test "Mill Lane yields to two urgent recordings, and Depot is refused" {
  var stdout = FakeStdout.new()
  with Console = edit stdout, Log = FakeLog.new() { main() }
  lines = stdout.out.utf8_lossy().lines().map(line => copy line)
  expect lines.has("20  Depot      refused: it needs 5 cycles, and there's room for 4")
  expect lines.has("33  Mill Lane  averaged: the leak is within 60 cm")
  expect lines.has("Mill Lane  ##.............##1......111222222.|")
}

test "Bridge Rd is withdrawn, and High St is moved so that it has time for its last stage" {
  var stdout = FakeStdout.new()
  with Console = edit stdout, Log = FakeLog.new() { main() }
  lines = stdout.out.utf8_lossy().lines().map(line => copy line)
  expect lines.has("45  Bridge Rd  spoiled by a lorry: withdrawn")
  expect lines.has("46  High St    the crew are held up: moved from 60 to 66")
  expect lines.has("62  High St    fitted: the leak is within 20 cm")
  expect lines.any(line => line.starts_with("Bridge Rd") and line.ends_with(" #######x"))
  expect lines.any(line => line.starts_with("High St") and line.ends_with("33333333....|"))
}
