import system { FakeLog, FakeStdout }

test "the scratch hides every record without extra copies, and few with them" {
  var stdout = FakeStdout.new()
  code = with Console = edit stdout, Log = FakeLog.new() { main() }
  expect code == 0
  results = stdout.out.utf8_lossy().lines().filter(line => line.contains("After a scratch"))
  expect results == [
    "  After a scratch through /stock, 0 of 261 records can be read.",
    "  After a scratch through /stock, 243 of 261 records can be read.",
  ]
}
