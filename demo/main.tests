import system { FakeLog, FakeStdout }

test "the cart slows down and then stops" {
  var stdout = FakeStdout.new()
  code = with Console = edit stdout, Log = FakeLog.new() { main() }
  expect code == 0

  fast = "1090 mm in 1340 ms from 1500 mm/s with payload 150"
  slow = "160 mm in 520 ms from 500 mm/s with payload 150"
  expect stdout.out.utf8_lossy().trim() == """
    person at 5000 mm
      drive: at most 1500 mm/s
      nothing faster was measured than the stop of {fast}
    person at 3400 mm
      drive: at most 1228 mm/s
      a faster stop wouldn't fit, given the stop of {fast} for distance, and of {fast} for time
    person at 1650 mm
      drive: at most 284 mm/s
      a faster stop wouldn't fit, given the stop of {slow} for distance, and of {slow} for time
    person at 1000 mm
      drive: stop
      moving needs 1526 mm of separation, given the stop of {slow} for distance, and of {slow} for time
    """
}
