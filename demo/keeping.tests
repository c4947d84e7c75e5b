import system { FakeLog, FakeStdout }

test "keeping a total prints what happens to it" {
  var stdout = FakeStdout.new()
  code = with Console = edit stdout, Log = FakeLog.new() { main() }
  printed = stdout.out.utf8_lossy()
  expect code == 0
  expect printed.lines() == [
    "kept: true",
    "kept after two look-ups: true",
    "kept after the report: false",
    "kept again: true",
    "released: true",
  ]
}
