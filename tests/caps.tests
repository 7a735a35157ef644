// How fast a cap the ordinary check grants.

import speedcap { Conditions, Envelope, Measurement, fastest_allowed }
import ./support/generated { Scene, SmallTable }
import ./support/helpers {
  Settings, cap_of, cart, example, example_rows, loaded_fast, naming, readme, run, shortfall_of,
  simple, speed_of, summary, timed,
}
import ./support/model { model_passes }

test "a cap may use up the room exactly, but not a fraction of a millimetre more" {
  // 50 mm to react, 200 to stop and 300 of margin.
  expect speed_of(fastest_allowed(cart(), simple.standing_at(550))) == 500
  expect speed_of(fastest_allowed(cart(), simple.standing_at(549))) == 497
  expect speed_of(fastest_allowed(cart(), simple.standing_at(551))) == 500
  expect speed_of(fastest_allowed(cart(), simple.standing_at(552))) == 501
}

test "a cap leaves room for the person's walk while the machine reacts and stops" {
  expect summary(fastest_allowed(example(), readme.walking_at(2000)))
    == (620, :too_close(naming(loaded_fast, for_time: loaded_fast)))
  expect speed_of(fastest_allowed(example(), readme.walking_at(2000, approach_speed: 2000))) == 500
  expect speed_of(fastest_allowed(example(), readme.walking_at(2803))) == 998
  expect summary(fastest_allowed(example(), readme.walking_at(2804)))
    == (1000, :end_of_table(loaded_fast))
}

test "the fractions of the reaction distance and of the walk are added before they're rounded" {
  // 0.1 mm to react, 1 to stop and 0.5 of walking.
  envelope = Envelope.new([timed(1, 1, 400), timed(1000, 1000, 1000)], tolerance: 0)
  conditions = Conditions { separation: 2, reaction_ms: 100, margin: 0, approach_speed: 1 }
  expect speed_of(fastest_allowed(envelope, conditions)) == 1
}

test "no separation allows a speed that some payload wasn't measured at" {
  envelope = Envelope.new([run(2000, 900), run(1500, 800, payload: 80)], tolerance: 0)
  cap = cap_of(fastest_allowed(envelope, simple.standing_at(each(1250, 100_000, Int.max_value()))))
  expect cap.speed() == 1500 and cap.limit() == :end_of_table(run(1500, 800, payload: 80))
}

test "a table with no times gives a cap for a person who stands still" {
  envelope = Envelope.new(example_rows.map(row => Measurement { ..row, time: none }), tolerance: 20)
  expect speed_of(fastest_allowed(envelope, readme.standing_at(1000))) == 833
}

test "a slip that leaves its row possible still raises the cap" {
  rows = example_rows[..3] + [timed(1000, 520, 520, payload: 150)]
  expect speed_of(fastest_allowed(Envelope.new(rows, tolerance: 20), readme.walking_at(2000)))
    == 804
}

test "a machine that reacts and stops at once only needs the margin, however fast the person" {
  envelope = Envelope.new([timed(1000, 0, 0)], tolerance: 20)
  instant = Settings { reaction_ms: 0, margin: 500 }
  approach_speed = 1_000_000_000
  expect summary(fastest_allowed(envelope, instant.walking_at(500, approach_speed)))
    == (1000, :end_of_table(timed(1000, 0, 0)))
  expect shortfall_of(
    fastest_allowed(envelope, instant.walking_at(499, approach_speed))
  ).needed_separation == 500
}

test "the longest stop that's possible from 1 mm/s gets a cap just when it fits" {
  longest = timed(1, 1_000_000, 1_000_000_000)
  envelope = Envelope.new([longest], tolerance: 20)
  bare = Settings { reaction_ms: 0, margin: 0 }
  expect summary(fastest_allowed(envelope, bare.standing_at(1_000_000)))
    == (1, :end_of_table(longest))
  expect shortfall_of(fastest_allowed(envelope, bare.standing_at(999_999))).needed_separation
    == 1_000_000

  longer = timed(1, 1_000_001, 1_000_000_000)
  expect Envelope.new([longer], tolerance: 20) fails :impossible_row(longer)
}

test "the largest values don't overflow" {
  most = 1_000_000_000
  envelope = Envelope.new([run(most, most)], tolerance: each(0, most))
  conditions = Conditions {
    separation: Int.max_value(),
    reaction_ms: most,
    margin: most,
    approach_speed: 0,
  }

  expect fastest_allowed(envelope, conditions) is :granted(cap) and cap.speed() == most
}

test "the largest walk doesn't overflow" {
  most = 1_000_000_000
  envelope = Envelope.new([timed(most, most, most)], tolerance: each(0, most))
  conditions = Conditions { separation: 0, reaction_ms: most, margin: most, approach_speed: most }
  expect fastest_allowed(envelope, conditions) is :refused(:too_close(shortfall))
    and shortfall.needed_separation == 2_000_001_001_000_001
  expect speed_of(fastest_allowed(envelope, Conditions {
    ..conditions,
    separation: Int.max_value(),
  })) == most
}

test "the answer matches a model that tries every speed" (
  small: SmallTable,
  scene: Scene,
  walking: u8,
) {
  conditions = scene.conditions_for(small, each(0, Int(walking), -Int(walking)))
  var expected = 0
  for speed in 1..=41 {
    if model_passes(small.rows(), small.tolerance, conditions, speed) { expected = speed }
  }

  match fastest_allowed(small.load(), conditions) {
    :granted(cap) => expect expected > 0 and cap.speed() == expected
    :refused(_) => expect expected == 0
  }
}

test "a faster person never yields a higher cap" (
  small: SmallTable,
  scene: Scene,
  walking: u8,
  extra: u8,
) {
  envelope = small.load()
  slower = scene.conditions_for(small, each(0, Int(walking)))
  faster = Conditions { ..slower, approach_speed: slower.approach_speed + extra }
  expect speed_of(fastest_allowed(envelope, faster)) <= speed_of(fastest_allowed(envelope, slower))
}
