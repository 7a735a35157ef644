import ./tests/support/generated { SmallTable }
import ./tests/support/helpers { example, example_rows, loaded_fast, run, timed }
import ./tests/support/model { model_distance, model_time }

test "the worst of repeated runs counts, in any order" {
  envelope =
    Envelope.new([run(1000, 580), run(500, 200), run(1000, 601), run(500, 190)], tolerance: 0)
  expect envelope.stopping_distance(0) == 0
  expect envelope.stopping_distance(500) == 200
  expect envelope.stopping_distance(750) == 401
  expect envelope.stopping_distance(1000) == 601
}

test "a lucky short stop doesn't make a dip" {
  envelope = Envelope.new([run(500, 300), run(1000, 250), run(1500, 800)], tolerance: 0)
  expect envelope.stopping_distance(1000) == 300
  expect envelope.stopping_distance(1250) == 550
  expect envelope.highest_at(:distance, 1000).run == run(500, 300)
}

test "a light load's short stop doesn't hide a heavy load's long one" {
  heavy = [run(500, 400, payload: 80), run(1500, 2000, payload: 80)]
  envelope = Envelope.new(heavy + [run(1000, 450), run(1500, 900)], tolerance: 0)
  expect envelope.stopping_distance(1000) == 1200
}

test "a distance that was measured at rest counts at every speed" {
  envelope = Envelope.new([run(0, 30), run(100, 50)], tolerance: 0)
  expect envelope.stopping_distance(0) == 30
  expect envelope.stopping_distance(50) == 40
}

test "a tolerance doesn't chain from run to run" {
  envelope = Envelope.new([run(980, 400), run(990, 450), run(1000, 600)], tolerance: 10)
  expect envelope.stopping_distance(490) == 225
  expect envelope.stopping_distance(980) == 450
  expect envelope.stopping_distance(985) == 525
  expect envelope.stopping_distance(990) == 600
}

test "a tolerance doesn't reach another payload's runs" {
  heavy = [run(1000, 520, payload: 150), run(2000, 1500, payload: 150)]
  envelope = Envelope.new([run(990, 340), run(2000, 1400)] + heavy, tolerance: each(0, 10))
  expect envelope.stopping_distance(990) == 515
}

test "a tolerance only reaches down to 0 mm/s if that was measured" {
  moving = [run(10, 50), run(100, 200)]
  expect Envelope.new(moving, tolerance: 20).stopping_distance(0) == 0
  expect Envelope.new(moving, tolerance: 20).stopping_distance(1) == 5
  expect Envelope.new(moving + [run(0, 0)], tolerance: 20).stopping_distance(0) == 50
}

test "the stopping time is the highest curve, rounded up, as far as the table goes" {
  envelope = example()
  (speed, time) = each((0, 520), (1, 520), (500, 520), (501, 521), (750, 720), (1000, 920))
  expect envelope.stopping_time(speed) == time
  expect envelope.stopping_time(1001) is none
}

test "the stopping time doesn't start from 0, even if that was measured" {
  envelope =
    Envelope.new([timed(0, 0, 0), timed(500, 160, 520), timed(1000, 520, 920)], tolerance: 0)
  expect envelope.stopping_time(each(0, 1, 250)) == 520
}

test "a long time that was measured at rest counts at every speed" {
  envelope =
    Envelope.new([timed(0, 0, 700), timed(500, 160, 520), timed(1000, 520, 920)], tolerance: 0)
  expect envelope.stopping_time(each(0, 1, 500)) == 700
  expect envelope.stopping_time(750) == 810
}

test "each payload's time is level below its own slowest speed" {
  envelope = Envelope.new([timed(100, 10, 200), timed(1000, 340, 580), loaded_fast], tolerance: 0)
  expect envelope.stopping_time(1) == 920
}

test "a short time doesn't hide a long one from within the tolerance" {
  rows = [timed(500, 160, 500), timed(980, 500, 700), timed(1000, 500, 900)]
  expect Envelope.new(rows, tolerance: 20).stopping_time(980) == 900
  expect Envelope.new(rows, tolerance: 19).stopping_time(980) == 700
}

test "there's no stopping time if any row lacks one, even past the end of the table" {
  lacking = each(run(500, 160, payload: 150), run(0, 0), run(2000, 1180))
  envelope = Envelope.new(example_rows + [lacking], tolerance: 20)
  expect envelope.stopping_time(500) is none
  expect envelope.stopping_distance(500) == 160
}

test "the envelope matches a plain model at every speed" (small: SmallTable) {
  envelope = small.load()
  for speed in 0..=41 {
    expect envelope.stopping_distance(speed).map(mm => Int(mm))
      == model_distance(small.rows(), small.tolerance, speed)
    expect envelope.stopping_time(speed).map(ms => Int(ms))
      == model_time(small.rows(), small.tolerance, speed)
  }
}
