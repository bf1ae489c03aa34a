import system { FakeLog, FakeStdout }

test "the demo notices its one jump, and every interval holds the true time" {
  var stdout = FakeStdout.new()
  code = with Console = edit stdout, Log = FakeLog.new() { main() }
  output = stdout.out.utf8_lossy()
  expect code == 0
  expect output.count("jumped") == 1 and output.contains("600 s: a clock jumped")
  expect output.count("true time -") == 7 and not output.contains("+-")
}
