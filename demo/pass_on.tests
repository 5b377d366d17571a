import system { FakeLog, FakeStdout }

test "the worker gets the file, and the router doesn't" {
  var stdout = FakeStdout.new()
  code = with Console = edit stdout, Log = FakeLog.new() { main() }
  expect code == 0
  expect stdout.out.utf8_lossy()
    == "the router holds only its 2 ends\nthe worker shows report.txt\n"
}
