import ./tests/support/generated { SmallRun, SmallSpeed, SmallTable, Timing, rows_of, should_load }
import ./tests/support/helpers {
  empty_fast, empty_slow, example, example_rows, loaded_fast, loaded_slow, run, timed,
}
import ./tests/support/model { model_distance, model_time }

test "a table that could never give a cap is rejected" {
  expect Envelope.new([], tolerance: 0) fails :empty
  expect Envelope.new([run(500, 100), run(0, 0, payload: 80)], tolerance: 0) fails :never_moved(80)
  expect "{TableError.empty}" == "the table has no measurements"
  expect "{TableError.never_moved(80)}" == "payload 80 was only measured at 0 mm/s"
}

test "a rejected table names the payload that never moved, wherever its row is" {
  var rows: List<Measurement> = [run(0, 9), run(500, 100), run(500, 300, payload: 150)]
  rows.insert(each(0..=3), run(0, 0, payload: 80))
  expect Envelope.new(rows, tolerance: 0) fails :never_moved(80)
}

test "of several payloads that never moved, the longest stop is named, and then the larger" {
  rows: List<Measurement> = [run(0, 5, payload: 1), run(0, 5, payload: 2), run(0, 4, payload: 3)]
  expect Envelope.new(each(rows, rows.reversed()), tolerance: 0) fails :never_moved(2)
}

test "a table with its times in seconds doesn't load, in any order" {
  var rows = example_rows.map(row => Measurement { ..row, time: 1 })
  for at in 1..4 { rows.swap(at, each(0..=at)) }
  expect Envelope.new(rows, tolerance: each(0, 20, 1_000_000_000)) fails :impossible_row(
    timed(500, 160, 1, payload: 150)
  )
}

test "a table with a time that's too short for its stop doesn't load" {
  slip = timed(1000, 520, each(92, 0, 519), payload: 150)
  rows = [each(empty_slow, run(500, 110)), empty_fast, loaded_slow, slip]
  expect Envelope.new(rows, tolerance: 20) fails :impossible_row(slip)
}

test "the error for an impossible row says what's wrong" {
  expect "{TableError.impossible_row(timed(1000, 520, 92, payload: 150))}"
    == "the stop of 520 mm in 92 ms from 1000 mm/s with payload 150 is impossible, "
      + "since its distance is more than its speed times its time"
}

test "a payload that never moved is reported before an impossible row" {
  rows = example_rows[..3] + [timed(1000, 520, 92, payload: 150), timed(0, 0, 0, payload: 80)]
  expect Envelope.new(rows, tolerance: 20) fails :never_moved(80)
}

test "speed times time is rounded up, and a row at rest is never impossible" {
  expect Envelope.new([timed(3, 2, 334)], tolerance: 20) succeeds
  expect Envelope.new([timed(3, 2, 333)], tolerance: 20) fails :impossible_row(timed(3, 2, 333))
  expect Envelope.new(example_rows + [timed(0, 5, 0)], tolerance: 20) succeeds
}

test "of impossible rows, the slowest is named, then the larger payload, longer stop and time" {
  (named, other) = each(
    (timed(499, 100, 1), timed(500, 160, 2, payload: 150)),
    (timed(500, 100, 1, payload: 150), timed(500, 160, 2)),
    (timed(500, 161, 1), timed(500, 160, 2)),
    (timed(500, 160, 2), timed(500, 160, 1)),
  )
  rows = example_rows + each([named, other], [other, named])
  expect Envelope.new(rows, tolerance: 20) fails :impossible_row(named)
}

test "a row past the end of the table can be impossible too" {
  slip = timed(2000, 1180, 110)
  expect Envelope.new(example_rows + [slip], tolerance: 20) fails :impossible_row(slip)
}

test "the worst of repeated runs counts, in any order" {
  envelope =
    Envelope.new([run(1000, 580), run(500, 200), run(1000, 601), run(500, 190)], tolerance: 0)
  expect envelope.stopping_distance(0) == 0
  expect envelope.stopping_distance(500) == 200
  expect envelope.stopping_distance(750) == 401
  expect envelope.stopping_distance(1000) == 601
}

test "a lucky short stop doesn't make a dip" {
  envelope = Envelope.new([run(500, 300), run(1000, 250), run(1500, 800)], tolerance: 0)
  expect envelope.stopping_distance(1000) == 300
  expect envelope.stopping_distance(1250) == 550
  expect envelope.highest_at(:distance, 1000).run == run(500, 300)
}

test "a light load's short stop doesn't hide a heavy load's long one" {
  heavy = [run(500, 400, payload: 80), run(1500, 2000, payload: 80)]
  envelope = Envelope.new(heavy + [run(1000, 450), run(1500, 900)], tolerance: 0)
  expect envelope.stopping_distance(1000) == 1200
}

test "the envelope ends where the first payload's measurements do" {
  envelope = Envelope.new([run(2000, 900), run(1500, 800, payload: 80)], tolerance: 0)
  expect envelope.last == run(1500, 800, payload: 80)
  expect envelope.stopping_distance(1500) == 800
  expect envelope.stopping_distance(1501) is none
}

test "of several runs at the top speed, the envelope ends at the longest" {
  expect Envelope.new([run(1, 0), run(1, 1)], tolerance: 0).last == run(1, 1)
  expect Envelope.new([run(1, 1), run(1, 0, payload: 80)], tolerance: 0).last == run(1, 1)
}

test "of equally long stops at the top speed, the envelope ends at the larger payload" {
  light = run(500, 200, payload: -1)
  heavy = run(500, 200, payload: 80)
  expect Envelope.new(each([light, heavy], [heavy, light]), tolerance: 0).last == heavy
}

test "at the end of the table, a longer time only counts after the stop and the payload" {
  (winner, loser) = each(
    (run(500, 201), timed(500, 200, 900)),
    (run(500, 200, payload: 80), timed(500, 200, 900)),
    (timed(500, 200, 900), timed(500, 200, 899)),
    (timed(500, 200, 400), run(500, 200)),
    (timed(500, 0, 0), run(500, 0)),
  )
  expect Envelope.new(each([winner, loser], [loser, winner]), tolerance: 0).last == winner
}

test "a payload that was also measured faster doesn't end the envelope" {
  envelope = Envelope.new(
    [run(500, 900, payload: 80), run(600, 950, payload: 80), run(500, 100)],
    tolerance: 0,
  )
  expect envelope.last == run(500, 100)
}

test "a distance that was measured at rest counts at every speed" {
  envelope = Envelope.new([run(0, 30), run(100, 50)], tolerance: 0)
  expect envelope.stopping_distance(0) == 30
  expect envelope.stopping_distance(50) == 40
}

test "a tolerance doesn't chain from run to run" {
  envelope = Envelope.new([run(980, 400), run(990, 450), run(1000, 600)], tolerance: 10)
  expect envelope.stopping_distance(490) == 225
  expect envelope.stopping_distance(980) == 450
  expect envelope.stopping_distance(985) == 525
  expect envelope.stopping_distance(990) == 600
}

test "a tolerance doesn't reach another payload's runs" {
  heavy = [run(1000, 520, payload: 150), run(2000, 1500, payload: 150)]
  envelope = Envelope.new([run(990, 340), run(2000, 1400)] + heavy, tolerance: each(0, 10))
  expect envelope.stopping_distance(990) == 515
}

test "a tolerance only reaches down to 0 mm/s if that was measured" {
  moving = [run(10, 50), run(100, 200)]
  expect Envelope.new(moving, tolerance: 20).stopping_distance(0) == 0
  expect Envelope.new(moving, tolerance: 20).stopping_distance(1) == 5
  expect Envelope.new(moving + [run(0, 0)], tolerance: 20).stopping_distance(0) == 50
}

test "the stopping time is the highest curve, rounded up, as far as the table goes" {
  envelope = example()
  (speed, time) = each((0, 520), (1, 520), (500, 520), (501, 521), (750, 720), (1000, 920))
  expect envelope.stopping_time(speed) == time
  expect envelope.stopping_time(1001) is none
}

test "the stopping time doesn't start from 0, even if that was measured" {
  envelope =
    Envelope.new([timed(0, 0, 0), timed(500, 160, 520), timed(1000, 520, 920)], tolerance: 0)
  expect envelope.stopping_time(each(0, 1, 250)) == 520
}

test "a long time that was measured at rest counts at every speed" {
  envelope =
    Envelope.new([timed(0, 0, 700), timed(500, 160, 520), timed(1000, 520, 920)], tolerance: 0)
  expect envelope.stopping_time(each(0, 1, 500)) == 700
  expect envelope.stopping_time(750) == 810
}

test "each payload's time is level below its own slowest speed" {
  envelope = Envelope.new([timed(100, 10, 200), timed(1000, 340, 580), loaded_fast], tolerance: 0)
  expect envelope.stopping_time(1) == 920
}

test "a short time doesn't hide a long one from within the tolerance" {
  rows = [timed(500, 160, 500), timed(980, 500, 700), timed(1000, 500, 900)]
  expect Envelope.new(rows, tolerance: 20).stopping_time(980) == 900
  expect Envelope.new(rows, tolerance: 19).stopping_time(980) == 700
}

test "there's no stopping time if any row lacks one, even past the end of the table" {
  lacking = each(run(500, 160, payload: 150), run(0, 0), run(2000, 1180))
  envelope = Envelope.new(example_rows + [lacking], tolerance: 20)
  expect envelope.stopping_time(500) is none
  expect envelope.stopping_distance(500) == 160
}

test "possible rows load just when there are some, and every payload moved" (
  runs: List<SmallRun>,
  timing: Timing,
  tolerance: SmallSpeed,
) {
  if should_load(runs) {
    expect Envelope.new(rows_of(runs, timing), tolerance) succeeds
  } else {
    expect Envelope.new(rows_of(runs, timing), tolerance) fails :empty | :never_moved(_)
  }
}

test "the envelope matches a plain model at every speed" (small: SmallTable) {
  envelope = small.load()
  for speed in 0..=41 {
    expect envelope.stopping_distance(speed).map(mm => Int(mm))
      == model_distance(small.rows(), small.tolerance, speed)
    expect envelope.stopping_time(speed).map(ms => Int(ms))
      == model_time(small.rows(), small.tolerance, speed)
  }
}
