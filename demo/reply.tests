import system { FakeLog, FakeStdout }

test "the client gets its reply after the server has exited" {
  var stdout = FakeStdout.new()
  code = with Console = edit stdout, Log = FakeLog.new() { main() }
  expect code == 0
  expect stdout.out.utf8_lossy() == "1 request is waiting\nthe reply brings report.txt\n"
}
