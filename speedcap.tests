import random
import ./tests/support/generated { Scene, SmallSpeed, SmallTable }
import ./tests/support/helpers { example_rows, run, timed }
import ./tests/support/model { model_distance, model_passes }

fn cart() -> Envelope {
  Envelope.new(
    [run(500, 150), run(1000, 400), run(500, 200, payload: 80), run(1000, 600, payload: 80)],
    tolerance: 0,
  )
}

fn ask(envelope: Envelope, separation: Int, approach_speed: Int = 0) -> Answer {
  fastest_allowed(envelope, Conditions {
    separation,
    reaction_ms: 100,
    margin: 300,
    approach_speed,
  })
}

fn cap_at(envelope: Envelope, separation: Int) -> SpeedCap {
  :granted(cap) = ask(envelope, separation) else panic("expected a cap")
  cap
}

fn shortfall_at(envelope: Envelope, separation: Int) -> Shortfall {
  :refused(:too_close(shortfall)) = ask(envelope, separation) else panic("expected a refusal")
  shortfall
}

fn naming(for_distance: Measurement, for_time: Measurement? = none) -> BlockingRows {
  BlockingRows { for_distance, for_time }
}

test "a cap may use up the room exactly, but not a fraction of a millimetre more" {
  // 50 mm to react, 200 to stop and 300 of margin.
  expect cap_at(cart(), 550).speed() == 500
  expect cap_at(cart(), 549).speed() == 497
  expect cap_at(cart(), 551).speed() == 500
  expect cap_at(cart(), 552).speed() == 501
}

test "a cap names the measurement that blocked a faster speed" {
  expect cap_at(cart(), 400).limit() == :too_close(naming(run(500, 200, payload: 80)))
  expect cap_at(cart(), 550).limit() == :too_close(naming(run(1000, 600, payload: 80)))
  expect cap_at(cart(), 400).conditions()
    == Conditions { separation: 400, reaction_ms: 100, margin: 300, approach_speed: 0 }
}

test "no separation allows a speed that some payload wasn't measured at" {
  envelope = Envelope.new([run(2000, 900), run(1500, 800, payload: 80)], tolerance: 0)
  cap = cap_at(envelope, each(1250, 100_000, Int.max_value()))
  expect cap.speed() == 1500 and cap.limit() == :end_of_table(run(1500, 800, payload: 80))
}

test "a person who is too close gets a refusal that says what's needed" {
  shortfall = shortfall_at(cart(), each(Int.min_value(), -1, 0, 299, 300, 301))
  expect shortfall
    == Shortfall { blocked_by: naming(run(500, 200, payload: 80)), needed_separation: 302 }
  expect "{Refusal.too_close(shortfall)}"
    == "moving needs 302 mm of separation, given the stop of 200 mm from 500 mm/s with payload 80"
  expect cap_at(cart(), 302).speed() == 2
}

test "a refusal names the worst measurement, though at 1 mm/s they all round to 1 mm" {
  light = run(100, 5)
  heavy = run(500, 400, payload: 80)
  envelope = Envelope.new(each([light, heavy], [heavy, light]), tolerance: 0)
  expect shortfall_at(envelope, 300).blocked_by == naming(heavy)
}

test "where the envelope is still 0, a refusal names the slowest measurement" {
  shortfall = shortfall_at(Envelope.new([run(900, 300), run(10, 0)], tolerance: 0), 300)
  expect shortfall.blocked_by == naming(run(10, 0))
}

test "of two rows on the same line, the larger payload is named" {
  light = run(500, 200, payload: -1)
  heavy = run(500, 200, payload: 80)
  envelope = Envelope.new(each([light, heavy], [heavy, light]), tolerance: 0)
  expect shortfall_at(envelope, 300).blocked_by == naming(heavy)
  expect cap_at(envelope, 400).limit() == :too_close(naming(heavy))
}

test "of two rows on the same line, the slower is named, whatever its payload" {
  slow = run(500, 200)
  fast = run(1000, 400, payload: 80)
  envelope = Envelope.new(each([slow, fast], [fast, slow]), tolerance: 0)
  expect shortfall_at(envelope, 300).blocked_by == naming(slow)
  expect cap_at(envelope, 400).limit() == :too_close(naming(slow))
}

test "of two rows that differ only in time, the longer is named, and no time is shortest" {
  (long, short) =
    each((timed(1000, 600, 900), timed(1000, 600, 700)), (timed(1000, 600, 600), run(1000, 600)))
  envelope = Envelope.new(each([long, short], [short, long]), tolerance: 0)
  expect summary(ask(envelope, 800)) == (713, :too_close(naming(long)))
  expect summary(ask(envelope, 5000)) == (1000, :end_of_table(long))
  expect shortfall_at(envelope, 300).blocked_by == naming(long)
}

test "no time is even shorter than 0 ms" {
  (long, short) = (timed(1000, 0, 0), run(1000, 0))
  envelope = Envelope.new(each([long, short], [short, long]), tolerance: 0)
  expect summary(ask(envelope, 350)) == (500, :too_close(naming(long)))
  expect summary(ask(envelope, 5000)) == (1000, :end_of_table(long))
  expect shortfall_at(envelope, 300).blocked_by == naming(long)
}

test "a row is shown with its time, if it has one" {
  expect "{timed(500, 160, 520, payload: 150)}" == "160 mm in 520 ms from 500 mm/s with payload 150"
  expect "{run(500, 160, payload: 150)}" == "160 mm from 500 mm/s with payload 150"
}

// The last two rows are repeats, and the one that fell short of 1000 mm/s had the shorter stop.
fn repeats(slower: MillimetresPerSecond, tolerance: MillimetresPerSecond) -> Envelope {
  Envelope.new([run(500, 160), run(slower, 400), run(1000, 600)], tolerance)
}

test "a short stop doesn't hide a long one from within the tolerance" {
  envelope = repeats(999, tolerance: each(1, 20))
  expect summary(ask(envelope, 800)) == (794, :too_close(naming(run(1000, 600))))
  expect envelope.stopping_distance(999) == 600
}

test "at a tolerance of 0, only equal speeds are repeats" {
  envelope = repeats(999, tolerance: 0)
  expect envelope.stopping_distance(999) == 400
  expect cap_at(envelope, 800).speed() == 999
}

test "a tolerance reaches just as far as it says" {
  expect repeats(980, tolerance: 20).stopping_distance(740) == 380
  expect cap_at(repeats(980, tolerance: 20), 800).speed() == 784
  expect repeats(980, tolerance: 19).stopping_distance(740) == 280
  expect cap_at(repeats(980, tolerance: 19), 800).speed() == 980
}

test "a tolerance doesn't move the end of the table" {
  envelope = repeats(999, tolerance: 20)
  expect summary(ask(envelope, 5000)) == (1000, :end_of_table(run(1000, 600)))
  expect envelope.stopping_distance(1001) is none
}

test "a row that counts at a slower speed is named as it was recorded" {
  envelope = Envelope.new([run(500, 100), run(510, 160), run(1000, 520)], tolerance: 10)
  expect shortfall_at(envelope, 300)
    == Shortfall { blocked_by: naming(run(510, 160)), needed_separation: 302 }
  expect summary(ask(envelope, 302)) == (3, :too_close(naming(run(510, 160))))
}

test "of two rows that a tolerance puts on the same line, the one recorded as slower is named" {
  slower = run(505, 200)
  rows = [run(500, 100), slower, run(500, 100, payload: 80), run(510, 200, payload: 80)]
  envelope = Envelope.new(rows, tolerance: 10)
  expect shortfall_at(envelope, 300).blocked_by == naming(slower)
  expect cap_at(envelope, 400).limit() == :too_close(naming(slower))
}

fn ask_example(separation: Int, approach_speed: Int, rows: [Measurement] = example_rows) -> Answer {
  fastest_allowed(Envelope.new(rows, tolerance: 20), example_conditions(separation, approach_speed))
}

fn example_conditions(separation: Int, approach_speed: Int = 1600) -> Conditions {
  Conditions { separation, reaction_ms: 120, margin: 500, approach_speed }
}

test "a cap leaves room for the person's walk while the machine reacts and stops" {
  heavy = timed(1000, 520, 920, payload: 150)
  expect summary(ask_example(2000, 1600)) == (620, :too_close(naming(heavy, for_time: heavy)))
  expect speed_of(ask_example(2000, 2000)) == 500
  expect speed_of(ask_example(2803, 1600)) == 998
  expect summary(ask_example(2804, 1600)) == (1000, :end_of_table(heavy))
}

test "a refusal's needed separation counts the walk too" {
  slow = timed(500, 160, 520, payload: 150)
  blocked_by = naming(slow, for_time: slow)
  expect ask_example(each(1000, 1525), 1600) is :refused(refusal)
    and refusal == :too_close(Shortfall { blocked_by, needed_separation: 1526 })
  expect speed_of(ask_example(1526, 1600)) == 3
  expect summary(ask_example(1000, 0))
    == (833, :too_close(naming(timed(1000, 520, 920, payload: 150))))
}

test "the longest stop and the longest time needn't come from one row or payload" {
  far = timed(1000, 600, 700)
  long = timed(1000, 500, 1000, payload: 150)
  envelope = Envelope.new([far, long], tolerance: 0)
  expect summary(ask(envelope, 2410, 1600)) == (500, :too_close(naming(far, for_time: long)))

  both = "the stop of 600 mm in 700 ms from 1000 mm/s with payload 0 for distance, "
    + "and of 500 mm in 1000 ms from 1000 mm/s with payload 150 for time"
  expect ask(envelope, 2410, 1600) is :granted(cap)
    and "{cap.limit()}" == "a faster stop wouldn't fit, given {both}"
  expect ask(envelope, 0, 1600) is :refused(refusal)
    and "{refusal}" == "moving needs 2062 mm of separation, given {both}"
}

test "a tolerance applies to times as it does to distances" {
  rows = [timed(500, 160, 500), timed(980, 500, 700), timed(1000, 500, 900)]
  (tolerance, speed) = each((20, 840), (19, 981))
  expect summary(ask(Envelope.new(rows, tolerance), 2200, 1600))
    == (speed, :too_close(naming(rows[1], for_time: rows[2])))
}

test "of equal times, the slower row is named, then the larger payload and the longer stop" {
  (named, other) = each(
    (timed(0, 0, 520), timed(500, 160, 520, payload: 150)),
    (timed(500, 100, 520, payload: 150), timed(500, 160, 520)),
    (timed(500, 161, 520), timed(500, 160, 520)),
  )

  // The last row keeps payload 0 from having been measured only at rest.
  envelope = Envelope.new(each([named, other], [other, named]) + [timed(500, 1, 1)], tolerance: 0)
  expect ask(envelope, 0, 1600) is :refused(:too_close(shortfall))
    and shortfall.blocked_by.for_time == named
}

test "the row for time is chosen before rounding" {
  // At 101 mm/s both lines round up to 501 ms.
  steep = timed(1000, 300, 1000)
  rows = [
    timed(100, 0, 500),
    steep,
    timed(100, 0, 500, payload: 80),
    timed(900, 0, 600, payload: 80),
  ]
  expect summary(ask(Envelope.new(rows, tolerance: 0), 1270, 1600))
    == (100, :too_close(naming(steep, for_time: steep)))
}

test "the fractions of the reaction distance and of the walk are added before they're rounded" {
  // 0.1 mm to react, 1 to stop and 0.5 of walking.
  envelope = Envelope.new([timed(1, 1, 400), timed(1000, 1000, 1000)], tolerance: 0)
  conditions = Conditions { separation: 2, reaction_ms: 100, margin: 0, approach_speed: 1 }
  expect speed_of(fastest_allowed(envelope, conditions)) == 1
}

test "a table that lacks a time only gives caps for a person who stands still" {
  lacking = run(500, 160, payload: 150)
  rows = [example_rows[0], run(1000, 340), lacking, example_rows[3]]
  expect Envelope.new(rows, tolerance: 20).stopping_time(500) is none
  expect speed_of(ask_example(1000, 0, rows)) == 833

  :refused(refusal) =
    ask_example(each(0, 1_000_000, Int.max_value()), 1, rows) else panic("expected a refusal")
  expect refusal == :missing_time(lacking)
  expect "{refusal}" == "moving near an approaching person needs a time for the stop of {lacking}"
}

test "of the rows that lack a time, the slowest is named, then the larger payload and longer stop" {
  (named, other) = each(
    (run(0, 0), run(500, 160, payload: 150)),
    (run(500, 100, payload: 150), run(500, 160)),
    (run(500, 161), run(500, 160)),
  )
  rows = example_rows + each([named, other], [other, named])
  expect ask_example(5000, 1600, rows) is :refused(:missing_time(lacking)) and lacking == named
}

test "an approach speed out of range gets a refusal that gives it, even if a time is missing" {
  approach_speed = each(-200, -1, 1_000_000_001, Int.min_value(), Int.max_value())
  var rows = copy example_rows
  if each(false, true) { rows[2].time = none }
  :refused(refusal) = ask_example(2000, approach_speed, rows) else panic("expected a refusal")
  expect refusal == :approach_out_of_range(approach_speed)
  expect "{refusal}"
    == "the approach speed of {approach_speed} mm/s is outside the range from 0 to 1000000000"
}

test "both ends of the approach speed's range get the usual answers" {
  expect summary(ask_example(2000, 0)) == (1000, :end_of_table(example_rows[3]))
  expect ask_example(2000, 1_000_000_000) is :refused(:too_close(shortfall))
    and shortfall.needed_separation == 640_000_502
}

test "a slip that leaves its row possible still raises the cap" {
  rows = example_rows[..3] + [timed(1000, 520, 520, payload: 150)]
  expect speed_of(ask_example(2000, 1600, rows)) == 804
}

test "README.md's example gets its cap" { expect speed_of(ask_example(2000, 1600)) == 620 }

test "a table with no times gives a cap for a person who stands still" {
  heavy = [run(500, 160, payload: 150), run(1000, 520, payload: 150)]
  envelope = Envelope.new([run(500, 110), run(1000, 340)] + heavy, tolerance: 20)
  conditions = Conditions { separation: 1000, reaction_ms: 120, margin: 500, approach_speed: 0 }
  expect fastest_allowed(envelope, conditions) is :granted(cap) and cap.speed() == 833
}

fn ask_steady(
  separation: Int,
  held: SpeedCap?,
  band: MillimetresPerSecond = 30,
  approach_speed: Int = 1600,
  rows: [Measurement] = example_rows,
) -> Answer {
  conditions = example_conditions(separation, approach_speed)
  steady_allowed(Envelope.new(rows, tolerance: 20), conditions, held, band)
}

fn cap_of(answer: Answer) -> SpeedCap {
  :granted(cap) = answer else panic("expected a cap")
  cap
}

fn example_cap(separation: Int) -> SpeedCap { cap_of(ask_example(separation, 1600)) }

// The ordinary limit of the example's caps from 500 to 999 mm/s.
fn heavy_limit() -> Limit {
  heavy = timed(1000, 520, 920, payload: 150)
  :too_close(naming(heavy, for_time: heavy))
}

test "the steady check gives the ordinary answer if no cap is held, or the speeds are equal" {
  expect summary(ask_steady(2000, held: none)) == (620, heavy_limit())
  expect summary(ask_steady(2001, example_cap(2000))) == (620, heavy_limit())
}

test "the held speed is kept through a rise of up to the band" {
  held = example_cap(2000)
  expect summary(ask_steady(2064, held)) == (620, :kept_steady(650))
  expect summary(ask_steady(2065, held)) == (651, heavy_limit())
  expect summary(ask_steady(2040, held, band: 0)) == (638, heavy_limit())
}

test "a kept cap reports the new conditions, and says what the ordinary check would grant" {
  kept = cap_of(ask_steady(2064, example_cap(2000)))
  expect kept.conditions() == example_conditions(2064)
  expect "{kept.limit()}" == "kept steady, where the ordinary check would grant 650 mm/s"
}

// Asks at each separation in turn, holding the answer before it.
fn follow(separations: [Int], band: MillimetresPerSecond = 30) -> List<(Int, Limit)> {
  var held: SpeedCap? = none, answers = List<(Int, Limit)>()
  for separation in separations {
    answer = ask_steady(separation, held, band)
    answers.push(summary(answer))
    held = if answer is :granted(cap) { cap } else { none }
  }

  answers
}

test "the band is measured from the held speed, so a slow drift gets through" {
  expect follow([2000, 2040, 2060, 2080, 2120, 2160]) == [
    (620, heavy_limit()),
    (620, :kept_steady(638)),
    (620, :kept_steady(648)),
    (657, heavy_limit()),
    (657, :kept_steady(676)),
    (695, heavy_limit()),
  ]
}

test "README.md's control loop gets its caps, and its advice on a band adds up" {
  expect follow([2000, 2040, 2060, 2080, 2070]).map(answer => answer.0) == [620, 620, 620, 657, 652]
  expect example_cap(2025).speed() == 631 and example_cap(1975).speed() == 608
  expect example_cap(1675).speed() - example_cap(1625).speed() == 113
}

test "with a band as wide as the jitter, the cap only falls, and settles on the closest reading" {
  var rng = random.new(1)
  readings = List.filled_by(1000, _ => 1975 + rng.below(51))
  expect follow(readings, band: 0).map(answer => answer.0).max() == 631

  speeds = follow(readings, band: each(23, 30)).map(answer => answer.0)
  expect speeds.reversed().is_sorted() and speeds.last() == 608
}

test "a fall gets through at once, even within the band, since the held speed no longer passes" {
  (separation, speed) = each((1998, 619), (1935, 590), (1800, 526), (1526, 3))
  answer = ask_steady(separation, example_cap(2000), band: each(30, 1_000_000_000))
  expect speed_of(answer) == speed and summary(answer) == summary(ask_example(separation, 1600))
}

test "no band hides a refusal" {
  held = example_cap(2000)
  slow = timed(500, 160, 520, payload: 150)
  blocked_by = naming(slow, for_time: slow)
  expect ask_steady(1000, held, band: 1_000_000_000) is :refused(refusal)
    and refusal == :too_close(Shortfall { blocked_by, needed_separation: 1526 })

  lacking = run(500, 160, payload: 150)
  rows = [example_rows[0], example_rows[1], lacking, example_rows[3]]
  expect ask_steady(2000, held, band: 1_000_000_000, rows: rows) is :refused(:missing_time(named))
    and named == lacking
}

test "no band hides an approach speed out of range, and nor does a missing time" {
  approach_speed = each(-200, 1_000_000_001)
  var rows = copy example_rows
  if each(false, true) { rows[2].time = none }
  expect ask_steady(2000, example_cap(2000), band: 1_000_000_000, approach_speed, rows)
      is :refused(refusal)
    and refusal == :approach_out_of_range(approach_speed)
}

test "the held cap may come from other conditions" {
  held = example_cap(2000)
  kept = ask_steady(1000, held, band: 213, approach_speed: 0)
  expect summary(kept) == (620, :kept_steady(833))
  expect cap_of(kept).conditions() == example_conditions(1000, approach_speed: 0)
  expect summary(ask_steady(1000, held, band: 212, approach_speed: 0))
    == (833, :too_close(naming(timed(1000, 520, 920, payload: 150))))
}

test "a cap from another table is only kept at a speed that this table allows" {
  expect summary(ask_steady(1800, cap_at(cart(), 550))) == (500, :kept_steady(526))

  // Nothing in the example was measured above 1000 mm/s.
  faster = cap_at(Envelope.new([run(1010, 1)], tolerance: 0), 5000)
  expect summary(ask_steady(5000, faster)) == (1000, :end_of_table(example_rows[3]))
}

test "a speed is kept just below the end of the table too" {
  held = example_cap(2803)
  expect summary(ask_steady(2804, held)) == (998, :kept_steady(1000))
  expect summary(ask_steady(2804, held, band: 1)) == (1000, :end_of_table(example_rows[3]))
}

test "the largest values don't overflow" {
  most = 1_000_000_000
  envelope = Envelope.new([run(most, most)], tolerance: each(0, most))
  conditions = Conditions {
    separation: Int.max_value(),
    reaction_ms: most,
    margin: most,
    approach_speed: 0,
  }

  expect fastest_allowed(envelope, conditions) is :granted(cap) and cap.speed() == most
}

test "the largest walk doesn't overflow" {
  most = 1_000_000_000
  envelope = Envelope.new([timed(most, most, most)], tolerance: each(0, most))
  conditions = Conditions { separation: 0, reaction_ms: most, margin: most, approach_speed: most }
  expect fastest_allowed(envelope, conditions) is :refused(:too_close(shortfall))
    and shortfall.needed_separation == 2_000_001_001_000_001
  expect speed_of(fastest_allowed(envelope, Conditions {
    ..conditions,
    separation: Int.max_value(),
  })) == most
}

test "the answer matches a model that tries every speed" (
  small: SmallTable,
  scene: Scene,
  walking: u8,
) {
  conditions = scene.conditions_for(small, each(0, Int(walking), -Int(walking)))
  var expected = 0
  for speed in 1..=41 {
    if model_passes(small.rows(), small.tolerance, conditions, speed) { expected = speed }
  }

  match fastest_allowed(small.load(), conditions) {
    :granted(cap) => expect expected > 0 and cap.speed() == expected
    :refused(_) => expect expected == 0
  }
}

test "the steady check matches a model, at every held speed and every band" (
  small: SmallTable,
  scene: Scene,
  walking: u8,
) {
  envelope = small.load()
  conditions = scene.conditions_for(small, each(0, Int(walking)))
  ordinary = fastest_allowed(envelope, conditions)
  for speed in 1..=41 {
    // The held cap comes from another table, which may be faster than this one.
    held = cap_at(Envelope.new([run(speed, 0)], tolerance: 0), 5000)
    is_safe = model_passes(small.rows(), small.tolerance, conditions, speed)
    for band in 0..=41 {
      answer = steady_allowed(envelope, conditions, held, band)
      match ordinary {
        :refused(refusal) => expect answer is :refused(other) and other == refusal
        :granted(cap) => {
          // This is the ticket's rule, for a held speed that still passes.
          is_kept = is_safe and 0 < (cap.speed() - speed).abs() <= band
          expect summary(answer)
            == if is_kept { (speed, :kept_steady(cap.speed())) } else { summary(ordinary) }
          expect cap_of(answer).conditions() == conditions
        }
      }
    }
  }
}

test "the named measurement sets the envelope at the speed that was blocked" (
  small: SmallTable,
  scene: Scene,
) {
  conditions = scene.conditions_for(small, approach_speed: 0)
  (named, speed) = match fastest_allowed(small.load(), conditions) {
    :refused(:too_close(shortfall)) => (shortfall.blocked_by.for_distance, 1)
    :refused(other) => panic("a person who stands still can only be too close, but {other}")
    :granted(cap) => {
      :too_close(rows) = cap.limit() else return
      (rows.for_distance, cap.speed() + 1)
    }
  }

  // That row and its payload's slower rows are enough to draw the envelope there.
  alone = small.rows()
    .filter(each => each == named or (each.payload == named.payload and each.speed < named.speed))
  expect model_distance(alone, small.tolerance, min(speed, named.speed))
    == model_distance(small.rows(), small.tolerance, speed)
}

test "the order of the rows changes no answer" (small: SmallTable, scene: Scene, walking: u8) {
  forward = small.load()
  backward = Envelope.new(small.rows().reversed(), small.tolerance)
  expect forward.last == backward.last

  conditions = scene.conditions_for(small, each(0, Int(walking)))
  answer = fastest_allowed(forward, conditions)
  again = fastest_allowed(backward, conditions)
  match answer {
    :granted(_) => expect summary(again) == summary(answer)
    :refused(refusal) => expect again is :refused(other) and other == refusal
  }
}

test "a larger tolerance never yields a higher cap" (
  small: SmallTable,
  scene: Scene,
  walking: u8,
  extra: SmallSpeed,
) {
  narrow = small.load()
  wide = Envelope.new(small.rows(), small.tolerance + extra)
  expect wide.last == narrow.last

  conditions = scene.conditions_for(small, each(0, Int(walking)))
  expect speed_of(fastest_allowed(wide, conditions))
    <= speed_of(fastest_allowed(narrow, conditions))
}

test "a faster person never yields a higher cap" (
  small: SmallTable,
  scene: Scene,
  walking: u8,
  extra: u8,
) {
  envelope = small.load()
  slower = scene.conditions_for(small, each(0, Int(walking)))
  faster = Conditions { ..slower, approach_speed: slower.approach_speed + extra }
  expect speed_of(fastest_allowed(envelope, faster)) <= speed_of(fastest_allowed(envelope, slower))
}

fn speed_of(answer: Answer) -> Int {
  if answer is :granted(cap) { cap.speed() } else { 0 }
}

// Caps are sealed, so they can't be compared themselves.
fn summary(answer: Answer) -> (Int, Limit) {
  match answer {
    :granted(cap) => (cap.speed(), cap.limit())
    :refused(:too_close(shortfall)) => (0, :too_close(shortfall.blocked_by))
    :refused(other) => panic("expected a cap or a shortfall, but {other}")
  }
}

// A machine whose brakes take 80 ms to bite, and then slow it steadily, less so with more load.
fn real_stop(speed: Int, payload: Int) -> Int {
  deceleration = 2000 - 4 * payload
  (2 * deceleration * speed * 80 + 1000 * speed * speed).ceil_div(2000 * deceleration)
}

data Trial { speed: Int, payload: Int } where 1 <= speed <= 3000 and 0 <= payload <= 2
type Trials = List<Trial> where not it.is_empty()

test "a machine that brakes steadily stops in time, at speeds that nobody measured" (
  trials: Trials,
  tolerance: u8,
  separation: u16,
) {
  measurements = trials.map(
    trial => run(trial.speed, real_stop(trial.speed, 150 * trial.payload), 150 * trial.payload)
  )
  envelope = Envelope.new(measurements, tolerance)
  :granted(cap) = ask(envelope, separation) else return
  for each in measurements {
    // In exact arithmetic, with both sides multiplied by 2000 times the deceleration.
    deceleration = 2000 - 4 * each.payload
    travelled = 2 * deceleration * cap.speed() * (100 + 80) + 1000 * cap.speed() * cap.speed()
    expect travelled <= 2000 * deceleration * (Int(separation) - 300)
  }
}

// The same machine's time to stop.
fn real_time(speed: Int, payload: Int) -> Int { 80 + (1000 * speed).ceil_div(2000 - 4 * payload) }

test "a machine that brakes steadily has stopped before a walking person reaches the margin" (
  trials: Trials,
  tolerance: u8,
  separation: u16,
  pace: u8,
) {
  measurements = trials.map(trial => {
    payload = 150 * trial.payload
    timed(trial.speed, real_stop(trial.speed, payload), real_time(trial.speed, payload), payload)
  })

  envelope = Envelope.new(measurements, tolerance)
  approach_speed = 10 * Int(pace)
  room = Int(separation) / 8
  :granted(cap) = ask(envelope, 300 + room, approach_speed) else return
  for each in measurements {
    // In exact arithmetic, with both sides multiplied by 2000 times the deceleration.
    deceleration = 2000 - 4 * each.payload
    before_braking = 2 * deceleration * (cap.speed() + approach_speed) * (100 + 80)
    while_braking = 1000 * cap.speed() * cap.speed() + 2000 * approach_speed * cap.speed()
    expect before_braking + while_braking <= 2000 * deceleration * room
  }
}
