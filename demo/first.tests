import system { FakeLog, FakeStdout }

test "README.md's first example prints what it shows" {
  var stdout = FakeStdout.new()
  code = with Console = edit stdout, Log = FakeLog.new() { main() }
  expect code == 0
  expect stdout.out.utf8_lossy() == "heater: 90 W\nwheel: 40 W\n"
}
