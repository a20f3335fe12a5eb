import system { FakeLog, FakeStdout }

test "raw files are soon kept apart from summaries, so nothing is copied" {
  set_time_limit(120s)
  var stdout = FakeStdout.new()
  code = with Console = edit stdout, Log = FakeLog.new() { main() }
  expect code == 0
  expect stdout.out.utf8_lossy().lines() == [
    "wrote 200010390 bytes, and copied 0",
    "raw/499 was hinted years, and placed with hours",
    "summary/499 was hinted years, and placed with years",
    "run 7: no anomalies",
  ]
}
