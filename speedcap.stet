// Speed caps for mobile robots that share a floor with people, from measured stops.
//
// Load a table with `Envelope.new`, and pass it to `fastest_allowed` with each sensor reading.
// If the readings jitter, use `steady_allowed` instead. A refusal is a stop command, and so is a
// cap below the machine's present speed: brake fully, to standstill.

pub module

// A panic or a hang in a control loop would leave the drive at its last speed.
must not panic
must terminate
must be proved

import ./envelope as envelopes
import ./measurement

pub type Envelope = envelopes.Envelope
pub type TableError = measurement.TableError
pub type Measurement = measurement.Measurement
pub type Millimetres = measurement.Millimetres
pub type MillimetresPerSecond = measurement.MillimetresPerSecond
pub type Milliseconds = measurement.Milliseconds

pub data Conditions {
  // Millimetres to the nearest person. It's any Int, so that no reading can panic the caller.
  separation: Int,
  // The longest time between two readings, plus the longest from a reading being taken to the stop
  // command.
  reaction_ms: Milliseconds,
  margin: Millimetres,
  // How fast the person may come closer, in mm/s. It's a reading too, so it's any Int, and one
  // that's out of range gets a refusal. It has no default, so that it isn't skipped, but Go and C
  // fill in 0 if it's left out.
  approach_speed: Int,
}

// A refusal is a case and not a failure, since a failure could pass out of a control loop unseen.
pub type Answer = granted(SpeedCap) | refused(Refusal)

// Why the machine has to stand still.
pub type Refusal =
  // Not even 1 mm/s passes the check.
  | too_close(Shortfall)
  // The person is moving and this row has no stopping time, so no separation would do.
  | missing_time(Measurement)
  // This approach speed is below 0 or above 1,000,000,000 mm/s.
  | approach_out_of_range(Int)

pub data Shortfall {
  blocked_by: BlockingRows,
  // The least separation, in millimetres, at which a cap would be granted.
  needed_separation: Int,
}

Refusal is Shown {
  fn text(self) -> Text {
    match self {
      :too_close(Shortfall { blocked_by, needed_separation }) =>
        "moving needs {needed_separation} mm of separation, given {blocked_by}"
      :missing_time(run) => "moving near an approaching person needs a time for the stop of {run}"
      :approach_out_of_range(speed) =>
        "the approach speed of {speed} mm/s is outside the range from 0 to {measurement.max_value}"
    }
  }
}

// The measurements that set the stop at the first speed that didn't pass. They may be the same row.
pub data BlockingRows {
  for_distance: Measurement,
  // It's none at an approach speed of 0, where the stopping time doesn't count.
  for_time: Measurement?,
}

BlockingRows is Shown {
  fn text(self) -> Text {
    run = @for_time else return "the stop of {@for_distance}"
    "the stop of {@for_distance} for distance, and of {run} for time"
  }
}

// Why a cap isn't 1 mm/s higher.
pub type Limit =
  // That speed's stop wouldn't fit.
  | too_close(BlockingRows)
  // This is the fastest run that was measured with its payload.
  | end_of_table(Measurement)
  // `steady_allowed` kept the held speed, where `fastest_allowed` would have granted this one.
  | kept_steady(MillimetresPerSecond)

Limit is Shown {
  fn text(self) -> Text {
    match self {
      :too_close(rows) => "a faster stop wouldn't fit, given {rows}"
      :end_of_table(run) => "nothing faster was measured than the stop of {run}"
      :kept_steady(ordinary) => "kept steady, where the ordinary check would grant {ordinary} mm/s"
    }
  }
}

// A cap may be passed to any port, such as a drive's. Without `from host`, no port can supply one.
sealed Checked to host

type Grant { speed: MillimetresPerSecond, conditions: Conditions, limit: Limit }

// A speed that passed the separation check. Only `fastest_allowed` and `steady_allowed` make one.
// It leaves no room to slow down to it, so a machine that's faster has to stop.
pub type SpeedCap {
  grant: Checked<Grant>,
  // What it was checked against. Only proofs can read this, and it isn't stored.
  envelope: ProofOnly<Envelope>,
}
  // Every function that makes or changes a cap has to prove this, including any that's added later.
  claim @speed() > 0 and passes(@envelope, @conditions(), @speed())

pub fn SpeedCap.speed(self) -> MillimetresPerSecond { reveal @grant.speed }

// What the cap was checked against, so a drive can insist on its own margin and approach speed.
pub fn SpeedCap.conditions(self) -> Conditions { reveal @grant.conditions }

pub fn SpeedCap.limit(self) -> Limit { reveal @grant.limit }

// The separation check. It takes time linear in the table's rows, times the log of its top speed.
pub fn fastest_allowed(envelope: Envelope, conditions: Conditions) -> Answer {
  claim if result is :granted(cap) {
    cap.speed() > 0 and passes(envelope, conditions, cap.speed()) and cap.conditions() == conditions
  }

  claim if result is :granted(cap) { identical(cap.envelope, envelope) }

  // Nothing faster passes, where a refusal counts as a speed of 0.
  claim every speed: MillimetresPerSecond {
    if speed > result.allowed_speed() { not passes(envelope, conditions, speed) }
  }

  claim never allocates

  if MillimetresPerSecond.of(conditions.approach_speed) is none {
    return :refused(:approach_out_of_range(conditions.approach_speed))
  }

  if conditions.approach_speed > 0 and envelope.untimed is some(run) {
    return :refused(:missing_time(run))
  }

  speed = search(envelope, conditions)
  if speed == 0 {
    return :refused(:too_close(Shortfall {
      blocked_by: blocking_rows(envelope, conditions, 1),
      needed_separation: separation_for(envelope, conditions, 1),
    }))
  }

  limit: Limit = if speed == envelope.last.speed {
    :end_of_table(envelope.last)
  } else {
    :too_close(blocking_rows(envelope, conditions, speed + 1))
  }

  :granted(SpeedCap {
    grant: Checked(Grant { speed, conditions, limit }),
    envelope: proof_only(envelope),
  })
}

// The steady check. It gives the ordinary answer, but keeps the held cap's speed if the ordinary
// cap is above that by no more than the band. The held cap may come from any earlier check.
pub fn steady_allowed(
  envelope: Envelope,
  conditions: Conditions,
  held: SpeedCap?,
  band: MillimetresPerSecond,
) -> Answer {
  claim if result is :granted(cap) {
    cap.conditions() == conditions and identical(cap.envelope, envelope)
  }

  claim never allocates

  ordinary = fastest_allowed(envelope, conditions)
  :granted(fastest) = ordinary else return ordinary
  speed = held?.speed() else return ordinary

  // A fall is never held back, however small, since no speed above the ordinary cap passes.
  if not (speed < fastest.speed() <= speed + band) { return ordinary }

  // The held cap was checked against something else. Its speed passes here because it's slower.
  proof slower_passes_too(envelope, conditions, speed, fastest.speed())
  :granted(SpeedCap {
    grant: Checked(Grant { speed, conditions, limit: :kept_steady(fastest.speed()) }),
    envelope: proof_only(envelope),
  })
}

// Finds the fastest speed that passes by halving, or returns 0 if no speed above 0 does.
fn search(envelope: Envelope, conditions: Conditions) -> MillimetresPerSecond {
  proved require travel_is_known(envelope, conditions)

  claim result <= envelope.last.speed
  claim result == 0 or passes(envelope, conditions, result)
  claim every speed: MillimetresPerSecond {
    if speed > result { not passes(envelope, conditions, speed) }
  }

  var low: MillimetresPerSecond = 0, high = envelope.last.speed
  while low < high {
    decreases high - low

    middle = (low + high + 1) / 2
    if separation_for(envelope, conditions, middle) <= conditions.separation {
      low = middle
    } else {
      prove every speed: MillimetresPerSecond {
        if speed >= middle { not passes(envelope, conditions, speed) }
      } by {
        slower_passes_too(envelope, conditions, middle, speed)
      }

      high = middle - 1
    }
  }

  low
}

// Returns the least separation at which a speed passes.
fn separation_for(envelope: Envelope, conditions: Conditions, speed: MillimetresPerSecond) -> Int {
  proved require speed <= envelope.last.speed and travel_is_known(envelope, conditions)

  // The reaction distance and the person's travel are added exactly, and then rounded up once.
  var micrometres = speed * conditions.reaction_ms
  if conditions.approach_speed > 0 {
    stopping_time = envelope.highest_at(:time, speed).amount_at(speed)
    micrometres += conditions.approach_speed * (conditions.reaction_ms + stopping_time)
  }

  stopping_distance = envelope.highest_at(:distance, speed).amount_at(speed)
  micrometres.ceil_div(1000) + stopping_distance + conditions.margin
}

fn blocking_rows(
  envelope: Envelope,
  conditions: Conditions,
  speed: MillimetresPerSecond,
) -> BlockingRows {
  proved require travel_is_known(envelope, conditions)

  BlockingRows {
    for_distance: envelope.highest_at(:distance, speed).run,
    for_time: if conditions.approach_speed > 0 {
      envelope.highest_at(:time, speed).run
    } else {
      none
    },
  }
}

spec fn travel_is_known(envelope: Envelope, conditions: Conditions) -> Bool {
  conditions.approach_speed == 0
    or (0 < conditions.approach_speed <= measurement.max_value and envelope.knows(:time))
}

// The separation rule. It's in micrometres, where the reaction distance and the person's travel
// are exact.
pub spec fn passes(
  envelope: Envelope,
  conditions: Conditions,
  speed: MillimetresPerSecond,
) -> Bool {
  envelope.stopping_distance(speed) is some(distance)
    and persons_travel(envelope, conditions, speed) is some(travel)
    and speed * conditions.reaction_ms + 1000 * distance + travel
      <= 1000 * (conditions.separation - conditions.margin)
}

// How many micrometres the person covers while the machine reacts and stops, if that's known.
internal spec fn persons_travel(
  envelope: Envelope,
  conditions: Conditions,
  speed: MillimetresPerSecond,
) -> Int? {
  if not (0 <= conditions.approach_speed <= measurement.max_value) { return none }
  if conditions.approach_speed == 0 { return 0 }
  time = envelope.stopping_time(speed) else return none
  conditions.approach_speed * (conditions.reaction_ms + time)
}

// A cap is an upper limit, so the drive may run at any speed below it.
pub proof fn slower_passes_too(
  envelope: Envelope,
  conditions: Conditions,
  slower: MillimetresPerSecond,
  faster: MillimetresPerSecond,
) {
  claim if slower <= faster and passes(envelope, conditions, faster) {
    passes(envelope, conditions, slower)
  }

  if slower <= faster {
    envelopes.envelope_never_falls(:distance, envelope, slower, faster)
    envelopes.envelope_never_falls(:time, envelope, slower, faster)
  }
}

pub spec fn Answer.allowed_speed(self) -> Int {
  match self {
    :granted(cap) => cap.speed()
    :refused(_) => 0
  }
}
