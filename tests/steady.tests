// When the steady check keeps the held speed.

import random
import speedcap {
  Envelope, Limit, MillimetresPerSecond, Shortfall, SpeedCap, fastest_allowed, steady_allowed,
}
import ./support/generated { Scene, SmallTable }
import ./support/helpers {
  cap_of, cart, empty_fast, empty_slow, example, example_rows, loaded_fast, loaded_slow, naming,
  readme, refusal_of, run, shortfall_of, simple, speed_of, summary,
}
import ./support/model { model_passes }

fn held_at_620() -> SpeedCap { cap_of(fastest_allowed(example(), readme.walking_at(2000))) }

// The ordinary limit of the example's caps from 500 to 999 mm/s.
fn usual_limit() -> Limit { :too_close(naming(loaded_fast, for_time: loaded_fast)) }

// README.md's control loop. It asks at each separation in turn, holding the answer before it.
fn follow(separations: [Int], band: MillimetresPerSecond) -> List<(Int, Limit)> {
  var held: SpeedCap? = none, answers = List<(Int, Limit)>()
  for separation in separations {
    answer = steady_allowed(example(), readme.walking_at(separation), held, band)
    answers.push(summary(answer))
    held = if answer is :granted(cap) { cap } else { none }
  }

  answers
}

test "the steady check gives the ordinary answer if no cap is held, or the speeds are equal" {
  expect summary(steady_allowed(example(), readme.walking_at(2000), held: none, band: 30))
    == (620, usual_limit())
  expect summary(steady_allowed(example(), readme.walking_at(2001), held_at_620(), band: 30))
    == (620, usual_limit())
}

test "the held speed is kept through a rise of up to the band" {
  held = held_at_620()
  expect summary(steady_allowed(example(), readme.walking_at(2064), held, band: 30))
    == (620, :kept_steady(650))
  expect summary(steady_allowed(example(), readme.walking_at(2065), held, band: 30))
    == (651, usual_limit())
  expect summary(steady_allowed(example(), readme.walking_at(2040), held, band: 0))
    == (638, usual_limit())
}

test "a speed is kept just below the end of the table too" {
  held = cap_of(fastest_allowed(example(), readme.walking_at(2803)))
  expect summary(steady_allowed(example(), readme.walking_at(2804), held, band: 30))
    == (998, :kept_steady(1000))
  expect summary(steady_allowed(example(), readme.walking_at(2804), held, band: 1))
    == (1000, :end_of_table(loaded_fast))
}

test "a wide enough band keeps a crawl, with nobody near" {
  held = cap_of(fastest_allowed(example(), readme.walking_at(1526)))
  expect summary(steady_allowed(example(), readme.walking_at(9000), held, band: 997))
    == (3, :kept_steady(1000))
  expect summary(steady_allowed(example(), readme.walking_at(9000), held, band: 996))
    == (1000, :end_of_table(loaded_fast))
}

test "a kept cap reports the new conditions, and says what the ordinary check would grant" {
  kept = cap_of(steady_allowed(example(), readme.walking_at(2064), held_at_620(), band: 30))
  expect kept.conditions() == readme.walking_at(2064)
  expect "{kept.limit()}" == "kept steady, where the ordinary check would grant 650 mm/s"
}

test "the band is measured from the held speed, so a slow drift gets through" {
  expect follow([2000, 2040, 2060, 2080, 2120, 2160], band: 30) == [
    (620, usual_limit()),
    (620, :kept_steady(638)),
    (620, :kept_steady(648)),
    (657, usual_limit()),
    (657, :kept_steady(676)),
    (695, usual_limit()),
  ]
}

test "a fall gets through at once, even within the band, since the held speed no longer passes" {
  (separation, speed) = each((1998, 619), (1935, 590), (1800, 526), (1526, 3))
  conditions = readme.walking_at(separation)
  answer = steady_allowed(example(), conditions, held_at_620(), band: each(30, 1_000_000_000))
  expect speed_of(answer) == speed
    and summary(answer) == summary(fastest_allowed(example(), conditions))
}

test "no band hides a refusal" {
  (held, band) = (held_at_620(), 1_000_000_000)
  blocked_by = naming(loaded_slow, for_time: loaded_slow)
  expect shortfall_of(steady_allowed(example(), readme.walking_at(1000), held, band))
    == Shortfall { blocked_by, needed_separation: 1526 }

  lacking = run(500, 160, payload: 150)
  envelope = Envelope.new([empty_slow, empty_fast, lacking, loaded_fast], tolerance: 20)
  expect refusal_of(steady_allowed(envelope, readme.walking_at(2000), held, band))
    == :missing_time(lacking)
}

test "no band hides an approach speed out of range, and nor does a missing time" {
  conditions = readme.walking_at(2000, approach_speed: each(-200, 1_000_000_001))
  var rows = copy example_rows
  if each(false, true) { rows[2].time = none }
  envelope = Envelope.new(rows, tolerance: 20)
  expect refusal_of(steady_allowed(envelope, conditions, held_at_620(), band: 1_000_000_000))
    == :approach_out_of_range(conditions.approach_speed)
}

test "the held cap may come from other conditions" {
  held = held_at_620()
  kept = steady_allowed(example(), readme.standing_at(1000), held, band: 213)
  expect summary(kept) == (620, :kept_steady(833))
  expect cap_of(kept).conditions() == readme.standing_at(1000)
  expect summary(steady_allowed(example(), readme.standing_at(1000), held, band: 212))
    == (833, :too_close(naming(loaded_fast)))
}

test "a cap from another table is only kept at a speed that this table allows" {
  slower = cap_of(fastest_allowed(cart(), simple.standing_at(550)))
  expect summary(steady_allowed(example(), readme.walking_at(1800), slower, band: 30))
    == (500, :kept_steady(526))

  // Nothing in the example was measured above 1000 mm/s.
  other = Envelope.new([run(1010, 1)], tolerance: 0)
  faster = cap_of(fastest_allowed(other, simple.standing_at(5000)))
  expect summary(steady_allowed(example(), readme.walking_at(5000), faster, band: 30))
    == (1000, :end_of_table(loaded_fast))
}

test "README.md's control loop gets its caps, and its advice on a band adds up" {
  expect follow([2000, 2040, 2060, 2080, 2070], band: 30).map(answer => answer.0)
    == [620, 620, 620, 657, 652]
  speeds = [1975, 2025, 1625, 1675].map(
    separation => cap_of(fastest_allowed(example(), readme.walking_at(separation))).speed()
  )
  expect speeds[0] == 608 and speeds[1] == 631 and speeds[3] - speeds[2] == 113
}

test "with a band as wide as the jitter, the cap only falls, and settles on the closest reading" {
  var rng = random.new(1)
  readings = List.filled_by(1000, _ => 1975 + rng.below(51))
  expect follow(readings, band: 0).map(answer => answer.0).max() == 631

  speeds = follow(readings, band: each(23, 30)).map(answer => answer.0)
  expect speeds.reversed().is_sorted() and speeds.last() == 608
}

test "the steady check matches a model, at every held speed and every band" (
  small: SmallTable,
  scene: Scene,
  walking: u8,
) {
  envelope = small.load()
  conditions = scene.conditions_for(small, each(0, Int(walking)))
  ordinary = fastest_allowed(envelope, conditions)
  for speed in 1..=41 {
    // The held cap comes from another table, which may be faster than this one.
    elsewhere = Envelope.new([run(speed, 0)], tolerance: 0)
    held = cap_of(fastest_allowed(elsewhere, simple.standing_at(5000)))

    // No speed above the ordinary cap passes, which is why only a rise can be held back.
    expect model_passes(small.rows(), small.tolerance, conditions, speed)
      == (speed <= speed_of(ordinary))
    for band in 0..=41 {
      answer = steady_allowed(envelope, conditions, held, band)
      match ordinary {
        :refused(refusal) => expect answer is :refused(other) and other == refusal
        :granted(cap) => {
          is_kept = 0 < cap.speed() - speed <= band
          expect summary(answer)
            == if is_kept { (speed, :kept_steady(cap.speed())) } else { summary(ordinary) }
          expect cap_of(answer).conditions() == conditions
        }
      }
    }
  }
}
