import system { FakeLog, FakeStdout }

test "the demo rebuilds the server in each outage" {
  var stdout = FakeStdout.new()
  code = with Console = edit stdout, Log = FakeLog.new() { main() }
  expect code == 0

  verdicts = stdout.out.utf8_lossy().lines().filter(line => line.contains("identical")).join("\n")
  expect verdicts
    == [
      "  identical: 650,000 of 1,000,000 bytes fetched, 35.0% saved",
      "  identical: 800,000 of 1,000,000 bytes fetched, 20.0% saved",
      "  identical: 1,000,000 of 1,000,000 bytes fetched, 0.0% saved",
    ].join("\n")
}
