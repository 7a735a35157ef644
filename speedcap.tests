import random
import ./tests/support/generated { Scene, SmallSpeed, SmallTable }
import ./tests/support/helpers {
  cap_of, cart, empty_fast, empty_slow, example, example_rows, loaded_fast, loaded_slow, naming,
  readme, refusal_of, run, shortfall_of, simple, speed_of, summary, timed,
}
import ./tests/support/model { model_distance, model_passes }

test "a cap may use up the room exactly, but not a fraction of a millimetre more" {
  // 50 mm to react, 200 to stop and 300 of margin.
  expect speed_of(fastest_allowed(cart(), simple.standing_at(550))) == 500
  expect speed_of(fastest_allowed(cart(), simple.standing_at(549))) == 497
  expect speed_of(fastest_allowed(cart(), simple.standing_at(551))) == 500
  expect speed_of(fastest_allowed(cart(), simple.standing_at(552))) == 501
}

test "a cap names the measurement that blocked a faster speed" {
  expect cap_of(fastest_allowed(cart(), simple.standing_at(400))).limit()
    == :too_close(naming(run(500, 200, payload: 80)))
  expect cap_of(fastest_allowed(cart(), simple.standing_at(550))).limit()
    == :too_close(naming(run(1000, 600, payload: 80)))
  expect cap_of(fastest_allowed(cart(), simple.standing_at(400))).conditions()
    == Conditions { separation: 400, reaction_ms: 100, margin: 300, approach_speed: 0 }
}

test "no separation allows a speed that some payload wasn't measured at" {
  envelope = Envelope.new([run(2000, 900), run(1500, 800, payload: 80)], tolerance: 0)
  cap = cap_of(fastest_allowed(envelope, simple.standing_at(each(1250, 100_000, Int.max_value()))))
  expect cap.speed() == 1500 and cap.limit() == :end_of_table(run(1500, 800, payload: 80))
}

test "a person who is too close gets a refusal that says what's needed" {
  separation = each(Int.min_value(), -1, 0, 299, 300, 301)
  shortfall = shortfall_of(fastest_allowed(cart(), simple.standing_at(separation)))
  expect shortfall
    == Shortfall { blocked_by: naming(run(500, 200, payload: 80)), needed_separation: 302 }
  expect "{Refusal.too_close(shortfall)}"
    == "moving needs 302 mm of separation, given the stop of 200 mm from 500 mm/s with payload 80"
  expect speed_of(fastest_allowed(cart(), simple.standing_at(302))) == 2
}

test "a refusal names the worst measurement, though at 1 mm/s they all round to 1 mm" {
  light = run(100, 5)
  heavy = run(500, 400, payload: 80)
  envelope = Envelope.new(each([light, heavy], [heavy, light]), tolerance: 0)
  expect shortfall_of(fastest_allowed(envelope, simple.standing_at(300))).blocked_by
    == naming(heavy)
}

test "where the envelope is still 0, a refusal names the slowest measurement" {
  envelope = Envelope.new([run(900, 300), run(10, 0)], tolerance: 0)
  expect shortfall_of(fastest_allowed(envelope, simple.standing_at(300))).blocked_by
    == naming(run(10, 0))
}

test "of two rows on the same line, the larger payload is named" {
  light = run(500, 200, payload: -1)
  heavy = run(500, 200, payload: 80)
  envelope = Envelope.new(each([light, heavy], [heavy, light]), tolerance: 0)
  expect shortfall_of(fastest_allowed(envelope, simple.standing_at(300))).blocked_by
    == naming(heavy)
  expect cap_of(fastest_allowed(envelope, simple.standing_at(400))).limit()
    == :too_close(naming(heavy))
}

test "of two rows on the same line, the slower is named, whatever its payload" {
  slow = run(500, 200)
  fast = run(1000, 400, payload: 80)
  envelope = Envelope.new(each([slow, fast], [fast, slow]), tolerance: 0)
  expect shortfall_of(fastest_allowed(envelope, simple.standing_at(300))).blocked_by == naming(slow)
  expect cap_of(fastest_allowed(envelope, simple.standing_at(400))).limit()
    == :too_close(naming(slow))
}

test "of two rows that differ only in time, the longer is named, and no time is shortest" {
  (long, short) =
    each((timed(1000, 600, 900), timed(1000, 600, 700)), (timed(1000, 600, 600), run(1000, 600)))
  envelope = Envelope.new(each([long, short], [short, long]), tolerance: 0)
  expect summary(fastest_allowed(envelope, simple.standing_at(800)))
    == (713, :too_close(naming(long)))
  expect summary(fastest_allowed(envelope, simple.standing_at(5000))) == (1000, :end_of_table(long))
  expect shortfall_of(fastest_allowed(envelope, simple.standing_at(300))).blocked_by == naming(long)
}

test "no time is even shorter than 0 ms" {
  (long, short) = (timed(1000, 0, 0), run(1000, 0))
  envelope = Envelope.new(each([long, short], [short, long]), tolerance: 0)
  expect summary(fastest_allowed(envelope, simple.standing_at(350)))
    == (500, :too_close(naming(long)))
  expect summary(fastest_allowed(envelope, simple.standing_at(5000))) == (1000, :end_of_table(long))
  expect shortfall_of(fastest_allowed(envelope, simple.standing_at(300))).blocked_by == naming(long)
}

test "a row is shown with its time, if it has one" {
  expect "{loaded_slow}" == "160 mm in 520 ms from 500 mm/s with payload 150"
  expect "{run(500, 160, payload: 150)}" == "160 mm from 500 mm/s with payload 150"
}

// The last two rows are repeats, and the one that fell short of 1000 mm/s had the shorter stop.
fn repeats(slower: MillimetresPerSecond, tolerance: MillimetresPerSecond) -> Envelope {
  Envelope.new([run(500, 160), run(slower, 400), run(1000, 600)], tolerance)
}

test "a short stop doesn't hide a long one from within the tolerance" {
  envelope = repeats(999, tolerance: each(1, 20))
  expect summary(fastest_allowed(envelope, simple.standing_at(800)))
    == (794, :too_close(naming(run(1000, 600))))
  expect envelope.stopping_distance(999) == 600
}

test "at a tolerance of 0, only equal speeds are repeats" {
  envelope = repeats(999, tolerance: 0)
  expect envelope.stopping_distance(999) == 400
  expect speed_of(fastest_allowed(envelope, simple.standing_at(800))) == 999
}

test "a tolerance reaches just as far as it says" {
  expect repeats(980, tolerance: 20).stopping_distance(740) == 380
  expect speed_of(fastest_allowed(repeats(980, tolerance: 20), simple.standing_at(800))) == 784
  expect repeats(980, tolerance: 19).stopping_distance(740) == 280
  expect speed_of(fastest_allowed(repeats(980, tolerance: 19), simple.standing_at(800))) == 980
}

test "a tolerance doesn't move the end of the table" {
  envelope = repeats(999, tolerance: 20)
  expect summary(fastest_allowed(envelope, simple.standing_at(5000)))
    == (1000, :end_of_table(run(1000, 600)))
  expect envelope.stopping_distance(1001) is none
}

test "a row that counts at a slower speed is named as it was recorded" {
  envelope = Envelope.new([run(500, 100), run(510, 160), run(1000, 520)], tolerance: 10)
  expect shortfall_of(fastest_allowed(envelope, simple.standing_at(300)))
    == Shortfall { blocked_by: naming(run(510, 160)), needed_separation: 302 }
  expect summary(fastest_allowed(envelope, simple.standing_at(302)))
    == (3, :too_close(naming(run(510, 160))))
}

test "of two rows that a tolerance puts on the same line, the one recorded as slower is named" {
  slower = run(505, 200)
  rows = [run(500, 100), slower, run(500, 100, payload: 80), run(510, 200, payload: 80)]
  envelope = Envelope.new(rows, tolerance: 10)
  expect shortfall_of(fastest_allowed(envelope, simple.standing_at(300))).blocked_by
    == naming(slower)
  expect cap_of(fastest_allowed(envelope, simple.standing_at(400))).limit()
    == :too_close(naming(slower))
}

test "a cap leaves room for the person's walk while the machine reacts and stops" {
  expect summary(fastest_allowed(example(), readme.walking_at(2000)))
    == (620, :too_close(naming(loaded_fast, for_time: loaded_fast)))
  expect speed_of(fastest_allowed(example(), readme.walking_at(2000, approach_speed: 2000))) == 500
  expect speed_of(fastest_allowed(example(), readme.walking_at(2803))) == 998
  expect summary(fastest_allowed(example(), readme.walking_at(2804)))
    == (1000, :end_of_table(loaded_fast))
}

test "a refusal's needed separation counts the walk too" {
  blocked_by = naming(loaded_slow, for_time: loaded_slow)
  expect shortfall_of(fastest_allowed(example(), readme.walking_at(each(1000, 1525))))
    == Shortfall { blocked_by, needed_separation: 1526 }
  expect speed_of(fastest_allowed(example(), readme.walking_at(1526))) == 3
  expect summary(fastest_allowed(example(), readme.standing_at(1000)))
    == (833, :too_close(naming(loaded_fast)))
}

test "the longest stop and the longest time needn't come from one row or payload" {
  far = timed(1000, 600, 700)
  long = timed(1000, 500, 1000, payload: 150)
  envelope = Envelope.new([far, long], tolerance: 0)
  expect summary(fastest_allowed(envelope, simple.walking_at(2410)))
    == (500, :too_close(naming(far, for_time: long)))

  both = "the stop of 600 mm in 700 ms from 1000 mm/s with payload 0 for distance, "
    + "and of 500 mm in 1000 ms from 1000 mm/s with payload 150 for time"
  expect fastest_allowed(envelope, simple.walking_at(2410)) is :granted(cap)
    and "{cap.limit()}" == "a faster stop wouldn't fit, given {both}"
  expect fastest_allowed(envelope, simple.walking_at(0)) is :refused(refusal)
    and "{refusal}" == "moving needs 2062 mm of separation, given {both}"
}

test "a tolerance applies to times as it does to distances" {
  rows = [timed(500, 160, 500), timed(980, 500, 700), timed(1000, 500, 900)]
  (tolerance, speed) = each((20, 840), (19, 981))
  expect summary(fastest_allowed(Envelope.new(rows, tolerance), simple.walking_at(2200)))
    == (speed, :too_close(naming(rows[1], for_time: rows[2])))
}

test "of equal times, the slower row is named, then the larger payload and the longer stop" {
  (named, other) = each(
    (timed(0, 0, 520), timed(500, 160, 520, payload: 150)),
    (timed(500, 100, 520, payload: 150), timed(500, 160, 520)),
    (timed(500, 161, 520), timed(500, 160, 520)),
  )

  // The last row keeps payload 0 from having been measured only at rest.
  envelope = Envelope.new(each([named, other], [other, named]) + [timed(500, 1, 1)], tolerance: 0)
  expect shortfall_of(fastest_allowed(envelope, simple.walking_at(0))).blocked_by.for_time == named
}

test "the row for time is chosen before rounding" {
  // At 101 mm/s both lines round up to 501 ms.
  steep = timed(1000, 300, 1000)
  rows = [
    timed(100, 0, 500),
    steep,
    timed(100, 0, 500, payload: 80),
    timed(900, 0, 600, payload: 80),
  ]
  expect summary(fastest_allowed(Envelope.new(rows, tolerance: 0), simple.walking_at(1270)))
    == (100, :too_close(naming(steep, for_time: steep)))
}

test "the fractions of the reaction distance and of the walk are added before they're rounded" {
  // 0.1 mm to react, 1 to stop and 0.5 of walking.
  envelope = Envelope.new([timed(1, 1, 400), timed(1000, 1000, 1000)], tolerance: 0)
  conditions = Conditions { separation: 2, reaction_ms: 100, margin: 0, approach_speed: 1 }
  expect speed_of(fastest_allowed(envelope, conditions)) == 1
}

test "a table that lacks a time only gives caps for a person who stands still" {
  lacking = run(500, 160, payload: 150)
  envelope = Envelope.new([empty_slow, run(1000, 340), lacking, loaded_fast], tolerance: 20)
  expect envelope.stopping_time(500) is none
  expect speed_of(fastest_allowed(envelope, readme.standing_at(1000))) == 833

  conditions = readme.walking_at(each(0, 1_000_000, Int.max_value()), approach_speed: 1)
  refusal = refusal_of(fastest_allowed(envelope, conditions))
  expect refusal == :missing_time(lacking)
  expect "{refusal}" == "moving near an approaching person needs a time for the stop of {lacking}"
}

test "of the rows that lack a time, the slowest is named, then the larger payload and longer stop" {
  (named, other) = each(
    (run(0, 0), run(500, 160, payload: 150)),
    (run(500, 100, payload: 150), run(500, 160)),
    (run(500, 161), run(500, 160)),
  )
  envelope = Envelope.new(example_rows + each([named, other], [other, named]), tolerance: 20)
  expect refusal_of(fastest_allowed(envelope, readme.walking_at(5000))) == :missing_time(named)
}

test "an approach speed out of range gets a refusal that gives it, even if a time is missing" {
  approach_speed = each(-200, -1, 1_000_000_001, Int.min_value(), Int.max_value())
  var rows = copy example_rows
  if each(false, true) { rows[2].time = none }
  envelope = Envelope.new(rows, tolerance: 20)
  refusal = refusal_of(fastest_allowed(envelope, readme.walking_at(2000, approach_speed)))
  expect refusal == :approach_out_of_range(approach_speed)
  expect "{refusal}"
    == "the approach speed of {approach_speed} mm/s is outside the range from 0 to 1000000000"
}

test "both ends of the approach speed's range get the usual answers" {
  expect summary(fastest_allowed(example(), readme.standing_at(2000)))
    == (1000, :end_of_table(loaded_fast))
  fastest = readme.walking_at(2000, approach_speed: 1_000_000_000)
  expect shortfall_of(fastest_allowed(example(), fastest)).needed_separation == 640_000_502
}

test "a slip that leaves its row possible still raises the cap" {
  rows = example_rows[..3] + [timed(1000, 520, 520, payload: 150)]
  expect speed_of(fastest_allowed(Envelope.new(rows, tolerance: 20), readme.walking_at(2000)))
    == 804
}

test "a table with no times gives a cap for a person who stands still" {
  envelope = Envelope.new(example_rows.map(row => Measurement { ..row, time: none }), tolerance: 20)
  expect speed_of(fastest_allowed(envelope, readme.standing_at(1000))) == 833
}

fn held_at_620() -> SpeedCap { cap_of(fastest_allowed(example(), readme.walking_at(2000))) }

// The ordinary limit of the example's caps from 500 to 999 mm/s.
fn usual_limit() -> Limit { :too_close(naming(loaded_fast, for_time: loaded_fast)) }

test "the steady check gives the ordinary answer if no cap is held, or the speeds are equal" {
  expect summary(steady_allowed(example(), readme.walking_at(2000), held: none, band: 30))
    == (620, usual_limit())
  expect summary(steady_allowed(example(), readme.walking_at(2001), held_at_620(), band: 30))
    == (620, usual_limit())
}

test "the held speed is kept through a rise of up to the band" {
  held = held_at_620()
  expect summary(steady_allowed(example(), readme.walking_at(2064), held, band: 30))
    == (620, :kept_steady(650))
  expect summary(steady_allowed(example(), readme.walking_at(2065), held, band: 30))
    == (651, usual_limit())
  expect summary(steady_allowed(example(), readme.walking_at(2040), held, band: 0))
    == (638, usual_limit())
}

test "a kept cap reports the new conditions, and says what the ordinary check would grant" {
  kept = cap_of(steady_allowed(example(), readme.walking_at(2064), held_at_620(), band: 30))
  expect kept.conditions() == readme.walking_at(2064)
  expect "{kept.limit()}" == "kept steady, where the ordinary check would grant 650 mm/s"
}

// README.md's control loop. It asks at each separation in turn, holding the answer before it.
fn follow(separations: [Int], band: MillimetresPerSecond) -> List<(Int, Limit)> {
  var held: SpeedCap? = none, answers = List<(Int, Limit)>()
  for separation in separations {
    answer = steady_allowed(example(), readme.walking_at(separation), held, band)
    answers.push(summary(answer))
    held = if answer is :granted(cap) { cap } else { none }
  }

  answers
}

test "the band is measured from the held speed, so a slow drift gets through" {
  expect follow([2000, 2040, 2060, 2080, 2120, 2160], band: 30) == [
    (620, usual_limit()),
    (620, :kept_steady(638)),
    (620, :kept_steady(648)),
    (657, usual_limit()),
    (657, :kept_steady(676)),
    (695, usual_limit()),
  ]
}

test "README.md's control loop gets its caps, and its advice on a band adds up" {
  expect follow([2000, 2040, 2060, 2080, 2070], band: 30).map(answer => answer.0)
    == [620, 620, 620, 657, 652]
  speeds = [1975, 2025, 1625, 1675].map(
    separation => cap_of(fastest_allowed(example(), readme.walking_at(separation))).speed()
  )
  expect speeds[0] == 608 and speeds[1] == 631 and speeds[3] - speeds[2] == 113
}

test "with a band as wide as the jitter, the cap only falls, and settles on the closest reading" {
  var rng = random.new(1)
  readings = List.filled_by(1000, _ => 1975 + rng.below(51))
  expect follow(readings, band: 0).map(answer => answer.0).max() == 631

  speeds = follow(readings, band: each(23, 30)).map(answer => answer.0)
  expect speeds.reversed().is_sorted() and speeds.last() == 608
}

test "a fall gets through at once, even within the band, since the held speed no longer passes" {
  (separation, speed) = each((1998, 619), (1935, 590), (1800, 526), (1526, 3))
  conditions = readme.walking_at(separation)
  answer = steady_allowed(example(), conditions, held_at_620(), band: each(30, 1_000_000_000))
  expect speed_of(answer) == speed
    and summary(answer) == summary(fastest_allowed(example(), conditions))
}

test "no band hides a refusal" {
  (held, band) = (held_at_620(), 1_000_000_000)
  blocked_by = naming(loaded_slow, for_time: loaded_slow)
  expect shortfall_of(steady_allowed(example(), readme.walking_at(1000), held, band))
    == Shortfall { blocked_by, needed_separation: 1526 }

  lacking = run(500, 160, payload: 150)
  envelope = Envelope.new([empty_slow, empty_fast, lacking, loaded_fast], tolerance: 20)
  expect refusal_of(steady_allowed(envelope, readme.walking_at(2000), held, band))
    == :missing_time(lacking)
}

test "no band hides an approach speed out of range, and nor does a missing time" {
  conditions = readme.walking_at(2000, approach_speed: each(-200, 1_000_000_001))
  var rows = copy example_rows
  if each(false, true) { rows[2].time = none }
  envelope = Envelope.new(rows, tolerance: 20)
  expect refusal_of(steady_allowed(envelope, conditions, held_at_620(), band: 1_000_000_000))
    == :approach_out_of_range(conditions.approach_speed)
}

test "the held cap may come from other conditions" {
  held = held_at_620()
  kept = steady_allowed(example(), readme.standing_at(1000), held, band: 213)
  expect summary(kept) == (620, :kept_steady(833))
  expect cap_of(kept).conditions() == readme.standing_at(1000)
  expect summary(steady_allowed(example(), readme.standing_at(1000), held, band: 212))
    == (833, :too_close(naming(loaded_fast)))
}

test "a cap from another table is only kept at a speed that this table allows" {
  slower = cap_of(fastest_allowed(cart(), simple.standing_at(550)))
  expect summary(steady_allowed(example(), readme.walking_at(1800), slower, band: 30))
    == (500, :kept_steady(526))

  // Nothing in the example was measured above 1000 mm/s.
  other = Envelope.new([run(1010, 1)], tolerance: 0)
  faster = cap_of(fastest_allowed(other, simple.standing_at(5000)))
  expect summary(steady_allowed(example(), readme.walking_at(5000), faster, band: 30))
    == (1000, :end_of_table(loaded_fast))
}

test "a speed is kept just below the end of the table too" {
  held = cap_of(fastest_allowed(example(), readme.walking_at(2803)))
  expect summary(steady_allowed(example(), readme.walking_at(2804), held, band: 30))
    == (998, :kept_steady(1000))
  expect summary(steady_allowed(example(), readme.walking_at(2804), held, band: 1))
    == (1000, :end_of_table(loaded_fast))
}

test "the largest values don't overflow" {
  most = 1_000_000_000
  envelope = Envelope.new([run(most, most)], tolerance: each(0, most))
  conditions = Conditions {
    separation: Int.max_value(),
    reaction_ms: most,
    margin: most,
    approach_speed: 0,
  }

  expect fastest_allowed(envelope, conditions) is :granted(cap) and cap.speed() == most
}

test "the largest walk doesn't overflow" {
  most = 1_000_000_000
  envelope = Envelope.new([timed(most, most, most)], tolerance: each(0, most))
  conditions = Conditions { separation: 0, reaction_ms: most, margin: most, approach_speed: most }
  expect fastest_allowed(envelope, conditions) is :refused(:too_close(shortfall))
    and shortfall.needed_separation == 2_000_001_001_000_001
  expect speed_of(fastest_allowed(envelope, Conditions {
    ..conditions,
    separation: Int.max_value(),
  })) == most
}

test "the answer matches a model that tries every speed" (
  small: SmallTable,
  scene: Scene,
  walking: u8,
) {
  conditions = scene.conditions_for(small, each(0, Int(walking), -Int(walking)))
  var expected = 0
  for speed in 1..=41 {
    if model_passes(small.rows(), small.tolerance, conditions, speed) { expected = speed }
  }

  match fastest_allowed(small.load(), conditions) {
    :granted(cap) => expect expected > 0 and cap.speed() == expected
    :refused(_) => expect expected == 0
  }
}

test "the steady check matches a model, at every held speed and every band" (
  small: SmallTable,
  scene: Scene,
  walking: u8,
) {
  envelope = small.load()
  conditions = scene.conditions_for(small, each(0, Int(walking)))
  ordinary = fastest_allowed(envelope, conditions)
  for speed in 1..=41 {
    // The held cap comes from another table, which may be faster than this one.
    elsewhere = Envelope.new([run(speed, 0)], tolerance: 0)
    held = cap_of(fastest_allowed(elsewhere, simple.standing_at(5000)))
    is_safe = model_passes(small.rows(), small.tolerance, conditions, speed)
    for band in 0..=41 {
      answer = steady_allowed(envelope, conditions, held, band)
      match ordinary {
        :refused(refusal) => expect answer is :refused(other) and other == refusal
        :granted(cap) => {
          // This is the ticket's rule, for a held speed that still passes.
          is_kept = is_safe and 0 < (cap.speed() - speed).abs() <= band
          expect summary(answer)
            == if is_kept { (speed, :kept_steady(cap.speed())) } else { summary(ordinary) }
          expect cap_of(answer).conditions() == conditions
        }
      }
    }
  }
}

test "the named measurement sets the envelope at the speed that was blocked" (
  small: SmallTable,
  scene: Scene,
) {
  conditions = scene.conditions_for(small, approach_speed: 0)
  (named, speed) = match fastest_allowed(small.load(), conditions) {
    :refused(:too_close(shortfall)) => (shortfall.blocked_by.for_distance, 1)
    :refused(other) => panic("a person who stands still can only be too close, but {other}")
    :granted(cap) => {
      :too_close(rows) = cap.limit() else return
      (rows.for_distance, cap.speed() + 1)
    }
  }

  // That row and its payload's slower rows are enough to draw the envelope there.
  alone = small.rows()
    .filter(each => each == named or (each.payload == named.payload and each.speed < named.speed))
  expect model_distance(alone, small.tolerance, min(speed, named.speed))
    == model_distance(small.rows(), small.tolerance, speed)
}

test "the order of the rows changes no answer" (small: SmallTable, scene: Scene, walking: u8) {
  forward = small.load()
  backward = Envelope.new(small.rows().reversed(), small.tolerance)
  expect forward.last == backward.last

  conditions = scene.conditions_for(small, each(0, Int(walking)))
  answer = fastest_allowed(forward, conditions)
  again = fastest_allowed(backward, conditions)
  match answer {
    :granted(_) => expect summary(again) == summary(answer)
    :refused(refusal) => expect again is :refused(other) and other == refusal
  }
}

test "a larger tolerance never yields a higher cap" (
  small: SmallTable,
  scene: Scene,
  walking: u8,
  extra: SmallSpeed,
) {
  narrow = small.load()
  wide = Envelope.new(small.rows(), small.tolerance + extra)
  expect wide.last == narrow.last

  conditions = scene.conditions_for(small, each(0, Int(walking)))
  expect speed_of(fastest_allowed(wide, conditions))
    <= speed_of(fastest_allowed(narrow, conditions))
}

test "a faster person never yields a higher cap" (
  small: SmallTable,
  scene: Scene,
  walking: u8,
  extra: u8,
) {
  envelope = small.load()
  slower = scene.conditions_for(small, each(0, Int(walking)))
  faster = Conditions { ..slower, approach_speed: slower.approach_speed + extra }
  expect speed_of(fastest_allowed(envelope, faster)) <= speed_of(fastest_allowed(envelope, slower))
}

// A machine whose brakes take 80 ms to bite, and then slow it steadily, less so with more load.
fn real_stop(speed: Int, payload: Int) -> Int {
  deceleration = 2000 - 4 * payload
  (2 * deceleration * speed * 80 + 1000 * speed * speed).ceil_div(2000 * deceleration)
}

data Trial { speed: Int, payload: Int } where 1 <= speed <= 3000 and 0 <= payload <= 2
type Trials = List<Trial> where not it.is_empty()

test "a machine that brakes steadily stops in time, at speeds that nobody measured" (
  trials: Trials,
  tolerance: u8,
  separation: u16,
) {
  measurements = trials.map(
    trial => run(trial.speed, real_stop(trial.speed, 150 * trial.payload), 150 * trial.payload)
  )
  envelope = Envelope.new(measurements, tolerance)
  :granted(cap) = fastest_allowed(envelope, simple.standing_at(separation)) else return
  for each in measurements {
    // In exact arithmetic, with both sides multiplied by 2000 times the deceleration.
    deceleration = 2000 - 4 * each.payload
    travelled = 2 * deceleration * cap.speed() * (100 + 80) + 1000 * cap.speed() * cap.speed()
    expect travelled <= 2000 * deceleration * (Int(separation) - 300)
  }
}

// The same machine's time to stop.
fn real_time(speed: Int, payload: Int) -> Int { 80 + (1000 * speed).ceil_div(2000 - 4 * payload) }

test "a machine that brakes steadily has stopped before a walking person reaches the margin" (
  trials: Trials,
  tolerance: u8,
  separation: u16,
  pace: u8,
) {
  measurements = trials.map(trial => {
    payload = 150 * trial.payload
    timed(trial.speed, real_stop(trial.speed, payload), real_time(trial.speed, payload), payload)
  })

  envelope = Envelope.new(measurements, tolerance)
  approach_speed = 10 * Int(pace)
  room = Int(separation) / 8
  :granted(cap) =
    fastest_allowed(envelope, simple.walking_at(300 + room, approach_speed)) else return
  for each in measurements {
    // In exact arithmetic, with both sides multiplied by 2000 times the deceleration.
    deceleration = 2000 - 4 * each.payload
    before_braking = 2 * deceleration * (cap.speed() + approach_speed) * (100 + 80)
    while_braking = 1000 * cap.speed() * cap.speed() + 2000 * approach_speed * cap.speed()
    expect before_braking + while_braking <= 2000 * deceleration * room
  }
}
