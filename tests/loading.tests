// Which tables are rejected, and where the others end.

import speedcap { Envelope, Measurement, TableError }
import ./support/generated { SmallRun, SmallSpeed, Timing, rows_of, should_load }
import ./support/helpers { empty_fast, empty_slow, example_rows, loaded_slow, run, timed }

test "a table that could never give a cap is rejected" {
  expect Envelope.new([], tolerance: 0) fails :empty
  expect Envelope.new([run(500, 100), run(0, 0, payload: 80)], tolerance: 0) fails :never_moved(80)
  expect "{TableError.empty}" == "the table has no measurements"
  expect "{TableError.never_moved(80)}" == "payload 80 was only measured at 0 mm/s"
}

test "a rejected table names the payload that never moved, wherever its row is" {
  var rows: List<Measurement> = [run(0, 9), run(500, 100), run(500, 300, payload: 150)]
  rows.insert(each(0..=3), run(0, 0, payload: 80))
  expect Envelope.new(rows, tolerance: 0) fails :never_moved(80)
}

test "of several payloads that never moved, the longest stop is named, and then the larger" {
  rows: List<Measurement> = [run(0, 5, payload: 1), run(0, 5, payload: 2), run(0, 4, payload: 3)]
  expect Envelope.new(each(rows, rows.reversed()), tolerance: 0) fails :never_moved(2)
}

test "a table with its times in seconds doesn't load, in any order" {
  var rows = example_rows.map(row => Measurement { ..row, time: 1 })
  for at in 1..4 { rows.swap(at, each(0..=at)) }
  expect Envelope.new(rows, tolerance: each(0, 20, 1_000_000_000)) fails :impossible_row(
    timed(500, 160, 1, payload: 150)
  )
}

test "a table with a time that's too short for its stop doesn't load" {
  slip = timed(1000, 520, each(92, 0, 519), payload: 150)
  rows = [each(empty_slow, run(500, 110)), empty_fast, loaded_slow, slip]
  expect Envelope.new(rows, tolerance: 20) fails :impossible_row(slip)
}

test "the error for an impossible row says what's wrong" {
  expect "{TableError.impossible_row(timed(1000, 520, 92, payload: 150))}"
    == "the stop of 520 mm in 92 ms from 1000 mm/s with payload 150 is impossible, "
      + "since its distance is more than its speed times its time"
}

test "a payload that never moved is reported before an impossible row" {
  rows = example_rows[..3] + [timed(1000, 520, 92, payload: 150), timed(0, 0, 0, payload: 80)]
  expect Envelope.new(rows, tolerance: 20) fails :never_moved(80)
}

test "speed times time is rounded up, and a row at rest is never impossible" {
  expect Envelope.new([timed(3, 2, 334)], tolerance: 20) succeeds
  expect Envelope.new([timed(3, 2, 333)], tolerance: 20) fails :impossible_row(timed(3, 2, 333))
  expect Envelope.new(example_rows + [timed(0, 5, 0)], tolerance: 20) succeeds
}

test "of impossible rows, the slowest is named, then the larger payload, longer stop and time" {
  (named, other) = each(
    (timed(499, 100, 1), timed(500, 160, 2, payload: 150)),
    (timed(500, 100, 1, payload: 150), timed(500, 160, 2)),
    (timed(500, 161, 1), timed(500, 160, 2)),
    (timed(500, 160, 2), timed(500, 160, 1)),
  )
  rows = example_rows + each([named, other], [other, named])
  expect Envelope.new(rows, tolerance: 20) fails :impossible_row(named)
}

test "a row past the end of the table can be impossible too" {
  slip = timed(2000, 1180, 110)
  expect Envelope.new(example_rows + [slip], tolerance: 20) fails :impossible_row(slip)
}

test "possible rows load just when there are some, and every payload moved" (
  runs: List<SmallRun>,
  timing: Timing,
  tolerance: SmallSpeed,
) {
  if should_load(runs) {
    expect Envelope.new(rows_of(runs, timing), tolerance) succeeds
  } else {
    expect Envelope.new(rows_of(runs, timing), tolerance) fails :empty | :never_moved(_)
  }
}

test "the envelope ends where the first payload's measurements do" {
  envelope = Envelope.new([run(2000, 900), run(1500, 800, payload: 80)], tolerance: 0)
  expect envelope.last == run(1500, 800, payload: 80)
  expect envelope.stopping_distance(1500) == 800
  expect envelope.stopping_distance(1501) is none
}

test "of several runs at the top speed, the envelope ends at the longest" {
  expect Envelope.new([run(1, 0), run(1, 1)], tolerance: 0).last == run(1, 1)
  expect Envelope.new([run(1, 1), run(1, 0, payload: 80)], tolerance: 0).last == run(1, 1)
}

test "of equally long stops at the top speed, the envelope ends at the larger payload" {
  light = run(500, 200, payload: -1)
  heavy = run(500, 200, payload: 80)
  expect Envelope.new(each([light, heavy], [heavy, light]), tolerance: 0).last == heavy
}

test "at the end of the table, a longer time only counts after the stop and the payload" {
  (winner, loser) = each(
    (run(500, 201), timed(500, 200, 900)),
    (run(500, 200, payload: 80), timed(500, 200, 900)),
    (timed(500, 200, 900), timed(500, 200, 899)),
    (timed(500, 200, 400), run(500, 200)),
    (timed(500, 0, 0), run(500, 0)),
  )
  expect Envelope.new(each([winner, loser], [loser, winner]), tolerance: 0).last == winner
}

test "a payload that was also measured faster doesn't end the envelope" {
  envelope = Envelope.new(
    [run(500, 900, payload: 80), run(600, 950, payload: 80), run(500, 100)],
    tolerance: 0,
  )
  expect envelope.last == run(500, 100)
}
