import system { FakeLog, FakeStdout }

test "profit comes back the same, and the costly revenue is never dropped" {
  var stdout = FakeStdout.new()
  code = with Console = edit stdout, Log = FakeLog.new() { main() }
  printed = stdout.out.utf8_lossy()
  expect code == 0
  expect printed.count("profit: [400, 360, 360, 450]") == 2
  expect printed.contains("drop profit") and not printed.contains("drop revenue")
}
