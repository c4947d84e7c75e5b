import system { FakeLog, FakeStdout }

test "the what-if prints what each change drops and calculates" {
  var stdout = FakeStdout.new()
  code = with Console = edit stdout, Log = FakeLog.new() { main() }
  printed = stdout.out.utf8_lossy()
  expect code == 0
  expect printed.lines() == [
    "dropped [], calculated [2, 3, 4]: 300",
    "dropped [2, 4], calculated [2, 4]: 480",
    "dropped [3, 4], calculated [3, 4]: 450",
    "dropped [2, 4], calculated [2, 4]: 370",
  ]
}
