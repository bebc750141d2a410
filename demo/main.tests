import system { FakeLog, FakeStdout }

test "the demo prints its bands and longitudes" {
  var stdout = FakeStdout.new()
  code = with Console = edit stdout, Log = FakeLog.new() { main() }
  expect code == 0
  printed = stdout.out.utf8_lossy()
  expect printed.contains("Ages 0 to 15: 3508 ± 54\n")
  expect printed.contains("Ages 75 to 100: missing, 60% covered\nWithheld: 1375, outside: 0\n")
  expect printed.contains("Longitudes -60 to 60: 10.0\n")
}
