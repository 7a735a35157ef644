// What the tests share: rows, two tables, conditions, and ways to read an answer.

import speedcap {
  Answer, BlockingRows, Conditions, Envelope, Limit, Measurement, Millimetres, MillimetresPerSecond,
  Milliseconds, Refusal, Shortfall, SpeedCap,
}

pub fn run(speed: MillimetresPerSecond, distance: Millimetres, payload: Int = 0) -> Measurement {
  Measurement { speed, payload, distance }
}

pub fn timed(
  speed: MillimetresPerSecond,
  distance: Millimetres,
  time: Milliseconds,
  payload: Int = 0,
) -> Measurement {
  Measurement { speed, payload, distance, time }
}

// The table of README.md's example.
pub const empty_slow = timed(500, 110, 340)
pub const empty_fast = timed(1000, 340, 580)
pub const loaded_slow = timed(500, 160, 520, payload: 150)
pub const loaded_fast = timed(1000, 520, 920, payload: 150)
pub const example_rows: List<Measurement> = [empty_slow, empty_fast, loaded_slow, loaded_fast]

pub fn example() -> Envelope { Envelope.new(example_rows, tolerance: 20) }

// A table with no times.
pub fn cart() -> Envelope {
  Envelope.new(
    [run(500, 150), run(1000, 400), run(500, 200, payload: 80), run(1000, 600, payload: 80)],
    tolerance: 0,
  )
}

// The conditions that don't change from one reading to the next.
pub data Settings { reaction_ms: Milliseconds, margin: Millimetres }

pub const simple = Settings { reaction_ms: 100, margin: 300 }
pub const readme = Settings { reaction_ms: 120, margin: 500 }

pub fn Settings.standing_at(self, separation: Int) -> Conditions {
  @walking_at(separation, approach_speed: 0)
}

pub fn Settings.walking_at(self, separation: Int, approach_speed: Int = 1600) -> Conditions {
  Conditions { separation, reaction_ms: @reaction_ms, margin: @margin, approach_speed }
}

pub fn cap_of(answer: Answer) -> SpeedCap {
  :granted(cap) = answer else panic("expected a cap")
  cap
}

pub fn refusal_of(answer: Answer) -> Refusal {
  :refused(refusal) = answer else panic("expected a refusal")
  refusal
}

pub fn shortfall_of(answer: Answer) -> Shortfall {
  :too_close(shortfall) = refusal_of(answer) else panic("expected a person who is too close")
  shortfall
}

// A refusal counts as a speed of 0, here and in `summary`.
pub fn speed_of(answer: Answer) -> Int {
  if answer is :granted(cap) { cap.speed() } else { 0 }
}

// Caps are sealed, so they can't be compared themselves.
pub fn summary(answer: Answer) -> (Int, Limit) {
  match answer {
    :granted(cap) => (cap.speed(), cap.limit())
    :refused(_) => (0, :too_close(shortfall_of(answer).blocked_by))
  }
}

pub fn naming(for_distance: Measurement, for_time: Measurement? = none) -> BlockingRows {
  BlockingRows { for_distance, for_time }
}
