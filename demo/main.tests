import system { FakeLog, FakeStdout }

test "the demo finds the cart's speed at each of its samples" {
  var stdout = FakeStdout.new()
  code = with Console = edit stdout, Log = FakeLog.new() { main() }
  expect code == 0

  text = stdout.out.utf8_lossy()
  rows = text.lines()[1..].map(line => line.words().map(word => word.to_float()))
  expect rows.size == 24
  for row in rows {
    expect row[2] is some(speed) and row[4] is some(slope) and slope.is_near(speed, 0.2)
  }
}
