import system { FakeLog, FakeStdout }

test "the request with no deal doesn't inherit one" {
  var stdout = FakeStdout.new()
  code = with Console = edit stdout, Log = FakeLog.new() { main() }
  expect code == 0
  expect stdout.out.utf8_lossy().lines()[1..] == [
    "bid on r1 under deal spring-sale",
    "bid on r3 under deal spring-sale",
    "bid on r4 in the open auction",
  ]
}
