import system { FakeLog, FakeStdout }

test "the cart slows down and then stops" {
  var stdout = FakeStdout.new()
  code = with Console = edit stdout, Log = FakeLog.new() { main() }
  expect code == 0
  expect stdout.out.utf8_lossy().trim() == """
    person at 4000 mm
      drive: at most 1500 mm/s
      nothing faster was measured than the stop of 1090 mm from 1500 mm/s with payload 150
    person at 1400 mm
      drive: at most 1206 mm/s
      a faster stop wouldn't fit, given the stop of 1090 mm from 1500 mm/s with payload 150
    person at 650 mm
      drive: at most 340 mm/s
      a faster stop wouldn't fit, given the stop of 160 mm from 500 mm/s with payload 150
    person at 450 mm
      drive: stop
      moving needs 502 mm of separation, given the stop of 160 mm from 500 mm/s with payload 150
    """
}
