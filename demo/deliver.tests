import system { FakeLog, FakeStdout }

test "the server reads the report, and only the client's handle to it stays open" {
  var stdout = FakeStdout.new()
  code = with Console = edit stdout, Log = FakeLog.new() { main() }
  expect code == 0
  expect stdout.out.utf8_lossy() == "handle 1 is report.txt\n1 resource is open\n"
}
