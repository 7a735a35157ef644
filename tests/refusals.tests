// Each kind of refusal: too close, a missing time, and an approach speed out of range.

import speedcap { Envelope, Refusal, Shortfall, fastest_allowed }
import ./support/helpers {
  Settings, cart, empty_slow, example, example_rows, loaded_fast, loaded_slow, naming, readme,
  refusal_of, run, shortfall_of, simple, speed_of, summary,
}

test "a person who is too close gets a refusal that says what's needed" {
  separation = each(Int.min_value(), -1, 0, 299, 300, 301)
  shortfall = shortfall_of(fastest_allowed(cart(), simple.standing_at(separation)))
  expect shortfall
    == Shortfall { blocked_by: naming(run(500, 200, payload: 80)), needed_separation: 302 }
  expect "{Refusal.too_close(shortfall)}"
    == "moving needs 302 mm of separation, given the stop of 200 mm from 500 mm/s with payload 80"
  expect speed_of(fastest_allowed(cart(), simple.standing_at(302))) == 2
}

test "a refusal's needed separation counts the walk too" {
  blocked_by = naming(loaded_slow, for_time: loaded_slow)
  expect shortfall_of(fastest_allowed(example(), readme.walking_at(each(1000, 1525))))
    == Shortfall { blocked_by, needed_separation: 1526 }
  expect speed_of(fastest_allowed(example(), readme.walking_at(1526))) == 3
  expect summary(fastest_allowed(example(), readme.standing_at(1000)))
    == (833, :too_close(naming(loaded_fast)))
}

test "a longer reaction time needs more separation, however close the person is" {
  slow = Settings { reaction_ms: 220, margin: 500 }
  expect speed_of(fastest_allowed(example(), slow.walking_at(2000))) == 520
  expect speed_of(fastest_allowed(example(), slow.walking_at(1686))) == 3
  expect shortfall_of(fastest_allowed(example(), slow.walking_at(each(1685, -1, Int.min_value()))))
    == Shortfall { blocked_by: naming(loaded_slow, for_time: loaded_slow), needed_separation: 1686 }
}

test "a table that lacks a time only gives caps for a person who stands still" {
  lacking = run(500, 160, payload: 150)
  envelope = Envelope.new([empty_slow, run(1000, 340), lacking, loaded_fast], tolerance: 20)
  expect envelope.stopping_time(500) is none
  expect speed_of(fastest_allowed(envelope, readme.standing_at(1000))) == 833

  conditions = readme.walking_at(each(0, 1_000_000, Int.max_value()), approach_speed: 1)
  refusal = refusal_of(fastest_allowed(envelope, conditions))
  expect refusal == :missing_time(lacking)
  expect "{refusal}" == "moving near an approaching person needs a time for the stop of {lacking}"
}

test "an approach speed out of range gets a refusal that gives it, even if a time is missing" {
  approach_speed = each(-200, -1, 1_000_000_001, Int.min_value(), Int.max_value())
  var rows = copy example_rows
  if each(false, true) { rows[2].time = none }
  envelope = Envelope.new(rows, tolerance: 20)
  refusal = refusal_of(fastest_allowed(envelope, readme.walking_at(2000, approach_speed)))
  expect refusal == :approach_out_of_range(approach_speed)
  expect "{refusal}"
    == "the approach speed of {approach_speed} mm/s is outside the range from 0 to 1000000000"
}

test "both ends of the approach speed's range get the usual answers" {
  expect summary(fastest_allowed(example(), readme.standing_at(2000)))
    == (1000, :end_of_table(loaded_fast))
  fastest = readme.walking_at(2000, approach_speed: 1_000_000_000)
  expect shortfall_of(fastest_allowed(example(), fastest)).needed_separation == 640_000_502
}
