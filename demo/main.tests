import system { FakeLog, FakeStdout }

test "Mill Lane yields to two urgent recordings, and Depot is refused" {
  var stdout = FakeStdout.new()
  with Console = edit stdout, Log = FakeLog.new() { main() }
  lines = stdout.out.utf8_lossy().lines().map(line => copy line)
  expect lines.has("20  Depot      refused: it needs 5 cycles, and there's room for 4")
  expect lines.has("33  Mill Lane  averaged: the leak is within 60 cm")
  expect lines.has("Mill Lane  ##.............##1......111222222.|")
}
