// What a tolerance does to a cap. For what it does to the curves, see envelope.tests.

import speedcap { Envelope, MillimetresPerSecond, Shortfall, fastest_allowed }
import ./support/generated { Scene, SmallSpeed, SmallTable }
import ./support/helpers {
  cap_of, example_rows, loaded_fast, naming, readme, run, shortfall_of, simple, speed_of, summary,
  timed,
}

// The last two rows are repeats, and the one that fell short of 1000 mm/s had the shorter stop.
fn repeats(slower: MillimetresPerSecond, tolerance: MillimetresPerSecond) -> Envelope {
  Envelope.new([run(500, 160), run(slower, 400), run(1000, 600)], tolerance)
}

test "a short stop doesn't hide a long one from within the tolerance" {
  envelope = repeats(999, tolerance: each(1, 20))
  expect summary(fastest_allowed(envelope, simple.standing_at(800)))
    == (794, :too_close(naming(run(1000, 600))))
  expect envelope.stopping_distance(999) == 600
}

test "at a tolerance of 0, only equal speeds are repeats" {
  envelope = repeats(999, tolerance: 0)
  expect envelope.stopping_distance(999) == 400
  expect speed_of(fastest_allowed(envelope, simple.standing_at(800))) == 999
}

test "a tolerance reaches just as far as it says" {
  expect repeats(980, tolerance: 20).stopping_distance(740) == 380
  expect speed_of(fastest_allowed(repeats(980, tolerance: 20), simple.standing_at(800))) == 784
  expect repeats(980, tolerance: 19).stopping_distance(740) == 280
  expect speed_of(fastest_allowed(repeats(980, tolerance: 19), simple.standing_at(800))) == 980
}

test "a tolerance applies to times as it does to distances" {
  rows = [timed(500, 160, 500), timed(980, 500, 700), timed(1000, 500, 900)]
  (tolerance, speed) = each((20, 840), (19, 981))
  expect summary(fastest_allowed(Envelope.new(rows, tolerance), simple.walking_at(2200)))
    == (speed, :too_close(naming(rows[1], for_time: rows[2])))
}

test "at the largest tolerance, every stop counts at its payload's slowest speed" {
  envelope = Envelope.new(example_rows, tolerance: 1_000_000_000)
  expect envelope.stopping_distance(250) == 260 and envelope.stopping_distance(500) == 520
  expect envelope.stopping_time(0) == 920 and envelope.stopping_time(1000) == 920
  expect shortfall_of(fastest_allowed(envelope, readme.walking_at(2000)))
    == Shortfall { blocked_by: naming(loaded_fast, for_time: loaded_fast), needed_separation: 2167 }
  expect speed_of(fastest_allowed(envelope, readme.walking_at(2167))) == 1
}

test "a tolerance doesn't move the end of the table" {
  envelope = repeats(999, tolerance: 20)
  expect summary(fastest_allowed(envelope, simple.standing_at(5000)))
    == (1000, :end_of_table(run(1000, 600)))
  expect envelope.stopping_distance(1001) is none
}

test "a row that counts at a slower speed is named as it was recorded" {
  envelope = Envelope.new([run(500, 100), run(510, 160), run(1000, 520)], tolerance: 10)
  expect shortfall_of(fastest_allowed(envelope, simple.standing_at(300)))
    == Shortfall { blocked_by: naming(run(510, 160)), needed_separation: 302 }
  expect summary(fastest_allowed(envelope, simple.standing_at(302)))
    == (3, :too_close(naming(run(510, 160))))
}

test "of two rows that a tolerance puts on the same line, the one recorded as slower is named" {
  slower = run(505, 200)
  rows = [run(500, 100), slower, run(500, 100, payload: 80), run(510, 200, payload: 80)]
  envelope = Envelope.new(rows, tolerance: 10)
  expect shortfall_of(fastest_allowed(envelope, simple.standing_at(300))).blocked_by
    == naming(slower)
  expect cap_of(fastest_allowed(envelope, simple.standing_at(400))).limit()
    == :too_close(naming(slower))
}

test "a larger tolerance never yields a higher cap" (
  small: SmallTable,
  scene: Scene,
  walking: u8,
  extra: SmallSpeed,
) {
  narrow = small.load()
  wide = Envelope.new(small.rows(), small.tolerance + extra)
  expect wide.last == narrow.last

  conditions = scene.conditions_for(small, each(0, Int(walking)))
  expect speed_of(fastest_allowed(wide, conditions))
    <= speed_of(fastest_allowed(narrow, conditions))
}
