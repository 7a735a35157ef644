// Which rows an answer names, whatever their order, and how it shows them.

import speedcap { Conditions, Envelope, Shortfall, fastest_allowed }
import ./support/generated { Scene, SmallTable }
import ./support/helpers {
  cap_of, cart, empty_slow, example_rows, loaded_fast, loaded_slow, naming, readme, refusal_of, run,
  shortfall_of, simple, summary, timed,
}
import ./support/model { model_distance }

test "a cap names the measurement that blocked a faster speed" {
  expect cap_of(fastest_allowed(cart(), simple.standing_at(400))).limit()
    == :too_close(naming(run(500, 200, payload: 80)))
  expect cap_of(fastest_allowed(cart(), simple.standing_at(550))).limit()
    == :too_close(naming(run(1000, 600, payload: 80)))
  expect cap_of(fastest_allowed(cart(), simple.standing_at(400))).conditions()
    == Conditions { separation: 400, reaction_ms: 100, margin: 300, approach_speed: 0 }
}

test "a refusal names the worst measurement, though at 1 mm/s they all round to 1 mm" {
  light = run(100, 5)
  heavy = run(500, 400, payload: 80)
  envelope = Envelope.new(each([light, heavy], [heavy, light]), tolerance: 0)
  expect shortfall_of(fastest_allowed(envelope, simple.standing_at(300))).blocked_by
    == naming(heavy)
}

test "where the envelope is still 0, a refusal names the slowest measurement" {
  envelope = Envelope.new([run(900, 300), run(10, 0)], tolerance: 0)
  expect shortfall_of(fastest_allowed(envelope, simple.standing_at(300))).blocked_by
    == naming(run(10, 0))
}

test "of two rows on the same line, the larger payload is named" {
  light = run(500, 200, payload: -1)
  heavy = run(500, 200, payload: 80)
  envelope = Envelope.new(each([light, heavy], [heavy, light]), tolerance: 0)
  expect shortfall_of(fastest_allowed(envelope, simple.standing_at(300))).blocked_by
    == naming(heavy)
  expect cap_of(fastest_allowed(envelope, simple.standing_at(400))).limit()
    == :too_close(naming(heavy))
}

test "of two rows on the same line, the slower is named, whatever its payload" {
  slow = run(500, 200)
  fast = run(1000, 400, payload: 80)
  envelope = Envelope.new(each([slow, fast], [fast, slow]), tolerance: 0)
  expect shortfall_of(fastest_allowed(envelope, simple.standing_at(300))).blocked_by == naming(slow)
  expect cap_of(fastest_allowed(envelope, simple.standing_at(400))).limit()
    == :too_close(naming(slow))
}

test "of two rows that differ only in time, the longer is named, and no time is shortest" {
  (long, short) =
    each((timed(1000, 600, 900), timed(1000, 600, 700)), (timed(1000, 600, 600), run(1000, 600)))
  envelope = Envelope.new(each([long, short], [short, long]), tolerance: 0)
  expect summary(fastest_allowed(envelope, simple.standing_at(800)))
    == (713, :too_close(naming(long)))
  expect summary(fastest_allowed(envelope, simple.standing_at(5000))) == (1000, :end_of_table(long))
  expect shortfall_of(fastest_allowed(envelope, simple.standing_at(300))).blocked_by == naming(long)
}

test "no time is even shorter than 0 ms" {
  (long, short) = (timed(1000, 0, 0), run(1000, 0))
  envelope = Envelope.new(each([long, short], [short, long]), tolerance: 0)
  expect summary(fastest_allowed(envelope, simple.standing_at(350)))
    == (500, :too_close(naming(long)))
  expect summary(fastest_allowed(envelope, simple.standing_at(5000))) == (1000, :end_of_table(long))
  expect shortfall_of(fastest_allowed(envelope, simple.standing_at(300))).blocked_by == naming(long)
}

test "the longest stop and the longest time needn't come from one row or payload" {
  far = timed(1000, 600, 700)
  long = timed(1000, 500, 1000, payload: 150)
  envelope = Envelope.new([far, long], tolerance: 0)
  expect summary(fastest_allowed(envelope, simple.walking_at(2410)))
    == (500, :too_close(naming(far, for_time: long)))

  both = "the stop of 600 mm in 700 ms from 1000 mm/s with payload 0 for distance, "
    + "and of 500 mm in 1000 ms from 1000 mm/s with payload 150 for time"
  expect fastest_allowed(envelope, simple.walking_at(2410)) is :granted(cap)
    and "{cap.limit()}" == "a faster stop wouldn't fit, given {both}"
  expect fastest_allowed(envelope, simple.walking_at(0)) is :refused(refusal)
    and "{refusal}" == "moving needs 2062 mm of separation, given {both}"
}

test "a row past the end of the table can block a speed" {
  beyond = timed(2000, 3000, 2000)
  envelope = Envelope.new([empty_slow, beyond, loaded_slow, loaded_fast], tolerance: 20)
  expect summary(fastest_allowed(envelope, readme.walking_at(2000)))
    == (591, :too_close(naming(beyond, for_time: loaded_fast)))
  expect envelope.stopping_distance(1000) == 1074
  expect envelope.stopping_distance(1001) is none
}

test "of equal times, the slower row is named, then the larger payload and the longer stop" {
  (named, other) = each(
    (timed(0, 0, 520), timed(500, 160, 520, payload: 150)),
    (timed(500, 100, 520, payload: 150), timed(500, 160, 520)),
    (timed(500, 161, 520), timed(500, 160, 520)),
  )

  // The last row keeps payload 0 from having been measured only at rest.
  envelope = Envelope.new(each([named, other], [other, named]) + [timed(500, 1, 1)], tolerance: 0)
  expect shortfall_of(fastest_allowed(envelope, simple.walking_at(0))).blocked_by.for_time == named
}

test "the row for time is chosen before rounding" {
  // At 101 mm/s both lines round up to 501 ms.
  steep = timed(1000, 300, 1000)
  rows = [
    timed(100, 0, 500),
    steep,
    timed(100, 0, 500, payload: 80),
    timed(900, 0, 600, payload: 80),
  ]
  expect summary(fastest_allowed(Envelope.new(rows, tolerance: 0), simple.walking_at(1270)))
    == (100, :too_close(naming(steep, for_time: steep)))
}

test "of the rows that lack a time, the slowest is named, then the larger payload and longer stop" {
  (named, other) = each(
    (run(0, 0), run(500, 160, payload: 150)),
    (run(500, 100, payload: 150), run(500, 160)),
    (run(500, 161), run(500, 160)),
  )
  envelope = Envelope.new(example_rows + each([named, other], [other, named]), tolerance: 20)
  expect refusal_of(fastest_allowed(envelope, readme.walking_at(5000))) == :missing_time(named)
}

test "of the lowest and the highest payload, every kind of answer names the highest" {
  highest = run(500, 200, payload: Int.max_value())
  lowest = run(500, 200, payload: Int.min_value())
  envelope = Envelope.new(each([lowest, highest], [highest, lowest]), tolerance: 20)
  expect shortfall_of(fastest_allowed(envelope, readme.standing_at(0)))
    == Shortfall { blocked_by: naming(highest), needed_separation: 502 }
  expect summary(fastest_allowed(envelope, readme.standing_at(5000)))
    == (500, :end_of_table(highest))
  expect refusal_of(fastest_allowed(envelope, readme.walking_at(5000, approach_speed: 1)))
    == :missing_time(highest)
}

test "rows that are given twice change no answer, and are given back as they were loaded" {
  rows = example_rows.reversed() + example_rows
  envelope = Envelope.new(rows, tolerance: 20)
  expect summary(fastest_allowed(envelope, readme.walking_at(2000)))
    == (620, :too_close(naming(loaded_fast, for_time: loaded_fast)))
  expect envelope.measurements == rows
}

test "a row is shown with its time, if it has one" {
  expect "{loaded_slow}" == "160 mm in 520 ms from 500 mm/s with payload 150"
  expect "{run(500, 160, payload: 150)}" == "160 mm from 500 mm/s with payload 150"
}

test "the named measurement sets the envelope at the speed that was blocked" (
  small: SmallTable,
  scene: Scene,
) {
  conditions = scene.conditions_for(small, approach_speed: 0)
  (named, speed) = match fastest_allowed(small.load(), conditions) {
    :refused(:too_close(shortfall)) => (shortfall.blocked_by.for_distance, 1)
    :refused(other) => panic("a person who stands still can only be too close, but {other}")
    :granted(cap) => {
      :too_close(rows) = cap.limit() else return
      (rows.for_distance, cap.speed() + 1)
    }
  }

  // That row and its payload's slower rows are enough to draw the envelope there.
  alone = small.rows()
    .filter(each => each == named or (each.payload == named.payload and each.speed < named.speed))
  expect model_distance(alone, small.tolerance, min(speed, named.speed))
    == model_distance(small.rows(), small.tolerance, speed)
}

test "the order of the rows changes no answer" (small: SmallTable, scene: Scene, walking: u8) {
  forward = small.load()
  backward = Envelope.new(small.rows().reversed(), small.tolerance)
  expect forward.last == backward.last

  conditions = scene.conditions_for(small, each(0, Int(walking)))
  answer = fastest_allowed(forward, conditions)
  again = fastest_allowed(backward, conditions)
  match answer {
    :granted(_) => expect summary(again) == summary(answer)
    :refused(refusal) => expect again is :refused(other) and other == refusal
  }
}
