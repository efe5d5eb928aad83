import system { FakeEnv, FakeLog, FakeStdout }

test "fewer than one day is refused" with Console = FakeStdout.new(), Log = FakeLog.new() {
  days = each(0, -1, Int.min_value())
  code = with Env = FakeEnv { arguments: ["{days}"], trusts_arguments: true } { main() }
  expect code == 2 and Console.out.is_empty()
  expect Log.lines == ["the benchmark needs at least one day"]
}
