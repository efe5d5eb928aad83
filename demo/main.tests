import system { FakeLog, FakeStdout }

test "the shops' magazines grow in their rush, and are small again by the end of the day" {
  var stdout = FakeStdout.new()
  code = with Console = edit stdout, Log = FakeLog.new() { main() }
  expect code == 0
  shops = stdout.out.utf8_lossy().lines()[2..2 + hours].map(line => {
    line.split('|').get(2)?.words().first()?.to_int() else panic("each hour has a size for shops")
  })

  expect shops == [8, 8, 256, 128, 256, 128, 64, 32, 16, 8, 8, 8]
}
