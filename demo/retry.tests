import system { FakeLog, FakeStdout }

test "the proxy loses no request" {
  var stdout = FakeStdout.new()
  code = with Console = edit stdout, Log = FakeLog.new() { main() }
  expect code == 0
  expect stdout.out.utf8_lossy()
    == "Of 30,000 requests, 510 were saved by a retry, and 0 were lost.\n"
}
