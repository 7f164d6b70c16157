import system { FakeLog, FakeStdout }

test "the demo prints one weekly series and its moved session" {
  var stdout = FakeStdout.new()
  code = with Stdout = edit stdout, Log = FakeLog.new() { main() }
  text = stdout.out.utf8_lossy()
  expect code == 0 and text.count("BEGIN:VEVENT") == 2
  expect text.contains("\r\nRRULE:FREQ=WEEKLY;BYDAY=TU;COUNT=6\r\n")
}
