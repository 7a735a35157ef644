import ./helpers { SmallRun, model_distance, run, table_of }

fn cart() -> Envelope {
  Envelope.new([
    run(500, 150),
    run(1000, 400),
    run(500, 200, payload: 80),
    run(1000, 600, payload: 80),
  ])
}

fn ask(envelope: Envelope, separation: Int) -> Answer {
  fastest_allowed(envelope, Conditions { separation, reaction_ms: 100, margin: 300 })
}

fn cap_at(envelope: Envelope, separation: Int) -> SpeedCap {
  :granted(cap) = ask(envelope, separation) else panic("expected a cap")
  cap
}

fn refusal_at(envelope: Envelope, separation: Int) -> Refusal {
  :refused(refusal) = ask(envelope, separation) else panic("expected a refusal")
  refusal
}

test "a cap may use up the room exactly, but not a fraction of a millimetre more" {
  // 50 mm to react, 200 to stop and 300 of margin.
  expect cap_at(cart(), 550).speed() == 500
  expect cap_at(cart(), 549).speed() == 497
  expect cap_at(cart(), 551).speed() == 500
  expect cap_at(cart(), 552).speed() == 501
}

test "a cap names the measurement that blocked a faster speed" {
  expect cap_at(cart(), 400).limit() == :too_close(run(500, 200, payload: 80))
  expect cap_at(cart(), 550).limit() == :too_close(run(1000, 600, payload: 80))
  expect cap_at(cart(), 400).conditions()
    == Conditions { separation: 400, reaction_ms: 100, margin: 300 }
}

test "no separation allows a speed that some payload wasn't measured at" {
  envelope = Envelope.new([run(2000, 900), run(1500, 800, payload: 80)])
  cap = cap_at(envelope, each(1250, 100_000, Int.max_value()))
  expect cap.speed() == 1500 and cap.limit() == :end_of_table(run(1500, 800, payload: 80))
}

test "a person who is too close gets a refusal that says what's needed" {
  refusal = refusal_at(cart(), each(Int.min_value(), -1, 0, 299, 300, 301))
  expect refusal == Refusal { blocked_by: run(500, 200, payload: 80), needed_separation: 302 }
  expect "{refusal}"
    == "moving needs 302 mm of separation, given the stop of 200 mm from 500 mm/s with payload 80"
  expect cap_at(cart(), 302).speed() == 2
}

test "a refusal names the worst measurement, though at 1 mm/s they all round to 1 mm" {
  light = run(100, 5)
  heavy = run(500, 400, payload: 80)
  expect refusal_at(Envelope.new(each([light, heavy], [heavy, light])), 300).blocked_by == heavy
}

test "where the envelope is still 0, a refusal names the slowest measurement" {
  refusal = refusal_at(Envelope.new([run(900, 300), run(10, 0)]), 300)
  expect refusal.blocked_by == run(10, 0)
}

test "the largest values don't overflow" {
  most = 1_000_000_000
  envelope = Envelope.new([run(most, most)])
  conditions = Conditions { separation: Int.max_value(), reaction_ms: most, margin: most }
  expect fastest_allowed(envelope, conditions) is :granted(cap) and cap.speed() == most
}

data SmallConditions { separation: Int, reaction_ms: Int, margin: Int }
  where -5 <= separation <= 300 and 0 <= reaction_ms <= 2500 and 0 <= margin <= 20

test "the answer matches a model that tries every speed" (
  runs: List<SmallRun>,
  small: SmallConditions,
) {
  SmallConditions { separation, reaction_ms, margin } = small
  measurements = table_of(runs)
  envelope = Envelope.new(measurements) catch _ { return }

  var expected = 0
  for speed in 1..=41 {
    distance = model_distance(measurements, speed) else continue
    if speed * reaction_ms <= 1000 * (separation - margin - distance) { expected = speed }
  }

  match fastest_allowed(envelope, Conditions { separation, reaction_ms, margin }) {
    :granted(cap) => expect expected > 0 and cap.speed() == expected
    :refused(_) => expect expected == 0
  }
}
