import system { FakeLog, FakeStdout }

test "the printer gets a read-only document, and the preview is closed" {
  var stdout = FakeStdout.new()
  code = with Console = edit stdout, Log = FakeLog.new() { main() }
  expect code == 0
  expect stdout.out.utf8_lossy().trim_end() == """
    A busy spooler refuses the job: at offset 12, the process has reached its limit of handles
      editor   1=preview, 2=report.txt
      spooler  -
      printer  -
      open resources: 2
    Another spooler accepts it
      editor   2=report.txt
      spooler  1=report.txt (read-only), 2=preview
      printer  -
      open resources: 2
    The printer prints report.txt
      editor   2=report.txt
      spooler  -
      printer  1=report.txt (read-only)
      open resources: 1
    """
}
