import system { FakeLog, FakeStdout }

test "the demo swaps two sweeps, explains why not the third, and draws a ring" {
  set_time_limit(120s)
  var stdout = FakeStdout.new()
  code = with Console = edit stdout, Log = FakeLog.new() { main() }
  text = stdout.out.utf8_lossy()
  expect code == 0
  expect text.count("Chose the order y, x") == 2 and text.count("Rejected the order y, x") == 1
  expect text.contains("|       :+++.                                      .##:                  |")
}
